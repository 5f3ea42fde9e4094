// Checks that without a tolerance, each kind of search needs memory that grows with only the square
// of the number of points. The ticket allows 200 MB for 400 points, so 200 may take a quarter of
// it.

import gaps { Track }
import io

const point_count = 200
const max_bytes = 50_000_000
const modulus = 2_147_483_647

// Takes enough steps to place every point, or stops at a layout, which is as deep as a search goes.
fn search(track: Track, missing: Int) {
  var points: List<Int> = [16_807], distances = List<Int>()
  while points.size < point_count {
    point = points[points.size - 1] * 16_807 % modulus
    for other in points { distances.push(track.distance((point - other).abs())) }
    points.push(point)
  }

  distances.sort()
  var layouts = gaps.layouts(distances[missing..], track, point_count: point_count)
  for _ in 0..600 {
    if layouts.step() is not none { return }
  }
}

// Returns the most bytes that this process has held, if the system says.
fn peak_memory() -> Int? {
  status = io.read_text("/proc/self/status") catch _ { return none }
  line = try status.lines().first_where(each => each.starts_with("VmHWM:"))
  1024 * try (try line.words().get(1)).to_int()
}

fn main() -> u8 {
  for track in [Track.line, Track.circle(modulus)] {
    for missing in [0, 1, 3, 20] {
      search(track, missing)
      peak = peak_memory() else {
        io.save("{Env.get("SKIP_FILE") else panic("stet sets it")}", "this system has no /proc")
        return 0
      }

      Console.print("{missing} missing on a {track}: {peak / 1_000_000} MB so far")
      if peak > max_bytes { return 1 }
    }
  }

  0
}
