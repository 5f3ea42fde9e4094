// Checks that without a tolerance, each kind of search needs memory that grows with only the square
// of the number of points. Four hundred are allowed 200 MB, so 200 may take a quarter of that.

import gaps { Track }
import io
import ./support/scripts { measure, modulus, peak_memory, scattered }

const point_count = 200
const max_bytes = 50_000_000

// Takes enough steps to place every point, or stops at a layout, which is as deep as a search goes.
fn search(track: Track, missing: Int) {
  distances = measure(scattered(point_count), track)
  var layouts = gaps.layouts(distances[missing..], track, point_count: point_count)
  for _ in 0..600 {
    if layouts.step() is not none { return }
  }
}

fn main() -> u8 {
  for track in [Track.line, Track.circle(modulus)] {
    for missing in [0, 1, 3, 20] {
      search(track, missing)
      peak = peak_memory() else {
        io.save("{Env.get("SKIP_FILE") else panic("stet sets it")}", "this system has no /proc")
        return 0
      }

      Console.print("{missing} missing on a {track}: {peak / 1_000_000} MB so far")
      if peak > max_bytes { return 1 }
    }
  }

  0
}
