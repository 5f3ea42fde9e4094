// Rebuilds 400 exact points without their shortest distance, in under 200 MB. It takes a minute or
// two, so the gate leaves it out. Run it with
// `stet build slow/four_hundred.stet -o tmp/four_hundred && tmp/four_hundred`.

import gaps
import ../test/support/scripts { measure, peak_memory, scattered }

fn main() -> u8 {
  points = scattered(400)
  distances = measure(points, :line)
  start = Clock.monotonic()
  :only(layout) = gaps.rebuild(distances[1..], point_count: 400) else panic("just one layout fits")
  peak = peak_memory() else panic("this system has no /proc")
  Console.print("without {distances[0]}: {Clock.monotonic() - start} and {peak / 1_000_000} MB")

  moved = points.map(at => at - points[0])
  mirrored = points.reversed().map(at => points[399] - at)
  if (layout.points == moved or layout.points == mirrored) and peak < 200_000_000 { 0 } else { 1 }
}
