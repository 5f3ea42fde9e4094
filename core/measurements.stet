// What the caller measured, checked once so that the searches can rely on it.

import ./track { Track }

// The searches add up a few lengths at a time, and the sum has to fit in an Int.
pub const max_length = 1_000_000_000_000_000_000

pub type InvalidInput =
  | distance_out_of_range(Int)
  | tolerance_out_of_range(Int)
  | circumference_out_of_range(Int)
  | wrong_distance_count(Int)
  | point_count_out_of_range(Int)
  | too_few_points(Int)
  | too_many_distances(Counts)
  | too_many_missing(Counts)

// How many points the caller stated, and how many distances they gave.
pub data Counts { points: Int, distances: Int }

InvalidInput is Shown {
  fn text(self) -> Text {
    match self {
      :distance_out_of_range(n) => "a distance must be from 0 to 10^18, not {n}"
      :tolerance_out_of_range(n) => "the tolerance must be from 0 to 10^18, not {n}"
      :circumference_out_of_range(n) => "the circumference must be from 1 to 10^18, not {n}"
      :wrong_distance_count(n) => "n points have n(n - 1)/2 distances, which is never {n}"
      :point_count_out_of_range(n) => "a design must have from 1 to 10^9 points, not {n}"
      :too_few_points(n) => "the point count must be at least 1, not {n}"
      :too_many_distances(counts) =>
        "more distances than pairs: {counts.distances} given for a point count of {counts.points}"
      :too_many_missing(counts) =>
        "too many distances are missing: {counts.distances} given for a point count of "
          + "{counts.points}, and at most {counts.points - 2} may be missing"
    }
  }
}

pub type Measurements {
  pub readonly distances: List<Int>,
  pub readonly track: Track,
  pub readonly tolerance: Int,
  pub readonly stated_count: ProofOnly<Int?>,
  pub readonly point_count: Int,
  pub readonly missing: Int,  // How many pairs have no distance.
}
  claim @point_count >= 1 and is_pair_count(@distances.size + @missing, @point_count)
  claim @missing == 0 or 1 <= @missing <= @point_count - 2
  claim if @stated_count is some(count) { @point_count == count } else { @missing == 0 }
  claim is_in_range(@distances, @track, @tolerance)

// Unless a count of points is stated, there has to be a distance for every pair.
pub fn Measurements.new(
  distances: [Int],
  track: Track,
  tolerance: Int,
  stated_count: Int? = none,
) -> Measurements {
  claim succeeds == is_valid_input(distances, track, tolerance, stated_count)
  claim if succeeds { result.is_exactly(distances, track, tolerance, stated_count) }

  if distances.first_where(distance => not (0 <= distance <= max_length)) is some(distance) {
    fail InvalidInput.distance_out_of_range(distance)
  }

  if not (0 <= tolerance <= max_length) { fail InvalidInput.tolerance_out_of_range(tolerance) }
  if track is :circle(circumference) and not (1 <= circumference <= max_length) {
    fail InvalidInput.circumference_out_of_range(circumference)
  }

  point_count = stated_count else count_points(distances.size)
  missing = count_missing(Counts { points: point_count, distances: distances.size })
  Measurements {
    distances,
    track,
    tolerance,
    stated_count: proof_only(stated_count),
    point_count,
    missing,
  }
}

pub fn Measurements.on_line(self) -> Measurements {
  claim result.track is :line and result.is_like(self)

  Measurements { ..self, track: :line }
}

fn count_points(distance_count: Size) -> Int {
  claim if succeeds { is_pair_count(distance_count, result) }

  point_count = (2 * distance_count).isqrt() + 1
  if pair_count(point_count) != distance_count {
    fail InvalidInput.wrong_distance_count(distance_count)
  }

  point_count
}

fn count_missing(counts: Counts) -> Int {
  if counts.points < 1 { fail InvalidInput.too_few_points(counts.points) }
  missing = i128(counts.points) * (counts.points - 1) / 2 - counts.distances
  if missing < 0 { fail InvalidInput.too_many_distances(counts) }

  // With any more, all of one point's distances could be missing, and it could be anywhere.
  if missing > max(counts.points - 2, 0) { fail InvalidInput.too_many_missing(counts) }
  Int(missing)
}

pub fn pair_count(point_count: Int) -> Int { point_count * (point_count - 1) / 2 }

pub spec fn Measurements.is_exactly(
  self,
  distances: [Int],
  track: Track,
  tolerance: Int,
  stated_count: Int?,
) -> Bool {
  @distances == distances
    and @track == track
    and @tolerance == tolerance
    and @stated_count == stated_count
}

// Whether they differ in nothing but their track.
pub spec fn Measurements.is_like(self, other: Measurements) -> Bool {
  @distances == other.distances
    and @tolerance == other.tolerance
    and @point_count == other.point_count
    and @missing == other.missing
}

pub spec fn is_valid_input(
  distances: [Int],
  track: Track,
  tolerance: Int,
  stated_count: Int?,
) -> Bool {
  is_in_range(distances, track, tolerance)
    and if stated_count is some(count) {
      is_enough(distances.size, count)
    } else {
      any count in 1..distances.size + 2 { is_pair_count(distances.size, count) }
    }
}

// Whether there's a distance for each pair of the points, or for all but `points - 2` or fewer.
spec fn is_enough(distances: Int, points: Int) -> Bool {
  points >= 1
    and (is_pair_count(distances, points)
      or 2 * distances < points * (points - 1) <= 2 * (distances + points - 2))
}

// The limit is written out, so that a change to `max_length` has to be made here too.
spec fn is_in_range(distances: [Int], track: Track, tolerance: Int) -> Bool {
  most = 1_000_000_000_000_000_000
  if track is :circle(circumference) and not (1 <= circumference <= most) { return false }
  0 <= tolerance <= most and every distance in distances { 0 <= distance <= most }
}

pub spec fn is_pair_count(pairs: Int, points: Int) -> Bool { 2 * pairs == points * (points - 1) }
