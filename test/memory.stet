// Checks that memory grows with the square of the number of exact points, with distances missing.

import gaps
import io

// Rebuilds the ticket's points without their shortest distance.
fn rebuild(count: Int) {
  var points: List<Int> = [16_807]
  while points.size < count {
    points.push(points[points.size - 1] * 16_807 % 2_147_483_647)
  }

  points.sort()
  var distances = List<Int>()
  for i, to in points {
    for from in points[..i] { distances.push(to - from) }
  }

  distances.sort()
  :only(layout) = gaps.rebuild(distances[1..], point_count: count) else panic("one layout fits")
  moved = points.map(at => at - points[0])
  mirrored = points.reversed().map(at => points[count - 1] - at)
  if layout.points != moved and layout.points != mirrored { panic("it's the wrong layout") }
}

// Returns the most bytes that this process has held, where the system says.
fn peak_memory() -> Int? {
  status = io.read_text("/proc/self/status") catch _ { return none }
  line = try status.lines().first_where(each => each.starts_with("VmHWM:"))
  1024 * try (try line.words().get(1)).to_int()
}

fn main() -> u8 {
  rebuild(200)
  peak = peak_memory() else {
    io.save("{Env.get("SKIP_FILE") else panic("stet sets it")}", "this system has no /proc")
    return 0
  }

  // Four hundred points may take 200 MB, so half as many may take a quarter of that.
  Console.print("200 points took {peak / 1_000_000} MB")
  if peak < 50_000_000 { 0 } else { 1 }
}
