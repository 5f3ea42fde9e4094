test "the number of distances gives the number of points" {
  var size = 0
  for point_count in 1..=40 {
    expect Measurements.new(List.filled(size, 1), :line, 0).point_count == point_count
    for wrong in size + 1..size + point_count {
      expect Measurements.new(List.filled(wrong, 1), :line, 0) fails :wrong_distance_count(_)
    }

    size += point_count
  }
}

test "a number that's out of range is refused" {
  wrong = each(Int.min_value(), -1, max_length + 1, Int.max_value())
  expect Measurements.new([1, wrong, 3], :line, 0) fails :distance_out_of_range(_)
  expect Measurements.new([1], :line, wrong) fails :tolerance_out_of_range(_)
  expect Measurements.new([1], :circle(wrong), 0) fails :circumference_out_of_range(_)
}

expect Measurements.new([], :circle(0), 0) fails :circumference_out_of_range(0)
expect Measurements.new([max_length], :circle(max_length), max_length).point_count == 2

fn refusal(distances: [Int], track: Track, tolerance: Int, count: Int? = none) -> Text {
  _ = Measurements.new(distances, track, tolerance, count) catch e { return "{e}" }
  panic("the input is invalid")
}

test "a refusal says what's allowed, and names the value that isn't" {
  expect refusal([1, -2, 3], :line, 0) == "a distance must be from 0 to 10^18, not -2"
  expect refusal([1], :line, -3) == "the tolerance must be from 0 to 10^18, not -3"
  expect refusal([1], :circle(-4), 0) == "the circumference must be from 1 to 10^18, not -4"
  expect refusal([7, 8], :line, 0) == "n points have n(n - 1)/2 distances, which is never 2"
}

test "a stated count allows up to two fewer missing distances than points" {
  count = each(1..=12)
  pairs = count * (count - 1) / 2
  for size in 0..=pairs + 3 {
    distances = List.filled(size, 1)
    if size > pairs {
      expect Measurements.new(distances, :line, 0, count) fails :too_many_distances(_)
    } else if size == pairs or pairs - size <= count - 2 {
      measured = Measurements.new(distances, :line, 0, count)
      expect measured.point_count == count and measured.missing == pairs - size
    } else {
      expect Measurements.new(distances, :line, 0, count) fails :too_many_missing(_)
    }
  }
}

test "a count is refused however large or small it is" {
  large = each(1 << 32, (1 << 32) + 1, max_length, Int.max_value())
  expect Measurements.new([1, 2, 3], :line, 0, large) fails :too_many_missing(_)
  small = each(0, -1, -2, Int.min_value())
  expect Measurements.new([1, 2, 3], :line, 0, small) fails :too_few_points(_)
}

test "a number that's out of range is refused when a count is stated" {
  expect Measurements.new([1, -1], :line, 0, 3) fails :distance_out_of_range(-1)
  expect Measurements.new([1, 2], :line, -1, 3) fails :tolerance_out_of_range(-1)
  expect Measurements.new([1, 2], :circle(0), 0, 3) fails :circumference_out_of_range(0)
}

test "a refused count says what's wrong, and how many distances were given" {
  expect refusal([], :line, 0, 0) == "the point count must be at least 1, not 0"
  expect refusal([5, 6, 7, 8], :line, 0, 3)
    == "more distances than pairs: 4 given for a point count of 3"
  expect refusal([5, 6, 7], :line, 0, 4)
    == "too many distances are missing: 3 given for a point count of 4, and at most 2 may be missing"
}
