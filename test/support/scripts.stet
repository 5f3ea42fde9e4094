// What the scripts that measure memory share.

import gaps { Track }
import io

pub const modulus = 2_147_483_647

// Returns the first powers of 16807, which are scattered below `modulus`.
pub fn scattered(count: Int) -> List<Int> {
  var points: List<Int> = [16_807]
  while points.size < count { points.push(points[points.size - 1] * 16_807 % modulus) }
  points.sorted()
}

// The points have to ascend, and so do the distances.
pub fn measure(points: [Int], track: Track) -> List<Int> {
  var distances = List<Int>()
  for i, to in points {
    for from in points[..i] {
      distances.push(
        if track is :circle(around) { min(to - from, around + from - to) } else { to - from }
      )
    }
  }

  distances.sorted()
}

// Returns the most bytes that this process has held, if the system says.
pub fn peak_memory() -> Int? {
  status = io.read_text("/proc/self/status") catch _ { return none }
  line = try status.lines().first_where(each => each.starts_with("VmHWM:"))
  1024 * try (try line.words().get(1)).to_int()
}
