// What the caller measured, checked once so that the searches can rely on it.

import ./track { Track }

// The searches add up a few lengths at a time, and the sum has to fit in an Int.
pub const max_length = 1_000_000_000_000_000_000

pub type InvalidInput =
  | distance_out_of_range(Int)
  | tolerance_out_of_range(Int)
  | circumference_out_of_range(Int)
  | wrong_distance_count(Int)
  | point_count_out_of_range(Int)

InvalidInput is Shown {
  fn text(self) -> Text {
    match self {
      :distance_out_of_range(n) => "a distance must be from 0 to 10^18, not {n}"
      :tolerance_out_of_range(n) => "the tolerance must be from 0 to 10^18, not {n}"
      :circumference_out_of_range(n) => "the circumference must be from 1 to 10^18, not {n}"
      :wrong_distance_count(n) => "n points have n(n - 1)/2 distances, which is never {n}"
      :point_count_out_of_range(n) => "a design must have from 1 to 10^9 points, not {n}"
    }
  }
}

pub type Measurements {
  pub readonly distances: List<Int>,
  pub readonly track: Track,
  pub readonly tolerance: Int,
  pub readonly point_count: Int,
}
  claim @point_count >= 1 and is_pair_count(@distances.size, @point_count)
  claim is_in_range(@distances, @track, @tolerance)

pub fn Measurements.new(distances: [Int], track: Track, tolerance: Int) -> Measurements {
  claim succeeds == is_valid_input(distances, track, tolerance)
  claim if succeeds { result.is_exactly(distances, track, tolerance) }

  if distances.first_where(distance => not (0 <= distance <= max_length)) is some(distance) {
    fail InvalidInput.distance_out_of_range(distance)
  }

  if not (0 <= tolerance <= max_length) { fail InvalidInput.tolerance_out_of_range(tolerance) }
  if track is :circle(circumference) and not (1 <= circumference <= max_length) {
    fail InvalidInput.circumference_out_of_range(circumference)
  }

  point_count = (2 * distances.size).isqrt() + 1
  if pair_count(point_count) != distances.size {
    fail InvalidInput.wrong_distance_count(distances.size)
  }

  prove is_pair_count(distances.size, point_count)
  Measurements { distances, track, tolerance, point_count }
}

pub fn pair_count(point_count: Int) -> Int { point_count * (point_count - 1) / 2 }

pub spec fn Measurements.is_exactly(self, distances: [Int], track: Track, tolerance: Int) -> Bool {
  @distances == distances and @track == track and @tolerance == tolerance
}

pub spec fn is_valid_input(distances: [Int], track: Track, tolerance: Int) -> Bool {
  is_in_range(distances, track, tolerance)
    and any count in 1..distances.size + 2 { is_pair_count(distances.size, count) }
}

// The limit is written out, so that a change to `max_length` has to be made here too.
spec fn is_in_range(distances: [Int], track: Track, tolerance: Int) -> Bool {
  most = 1_000_000_000_000_000_000
  if track is :circle(circumference) and not (1 <= circumference <= most) { return false }
  0 <= tolerance <= most and every distance in distances { 0 <= distance <= most }
}

pub spec fn is_pair_count(pairs: Int, points: Int) -> Bool { 2 * pairs == points * (points - 1) }
