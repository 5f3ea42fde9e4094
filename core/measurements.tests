test "the number of distances gives the number of points" {
  var size = 0
  for point_count in 1..=40 {
    expect Measurements.new(List.filled(size, 1), :line, 0).point_count == point_count
    for wrong in size + 1..size + point_count {
      expect Measurements.new(List.filled(wrong, 1), :line, 0) fails :wrong_distance_count(_)
    }

    size += point_count
  }
}

test "a number that's out of range is refused" {
  wrong = each(Int.min_value(), -1, max_length + 1, Int.max_value())
  expect Measurements.new([1, wrong, 3], :line, 0) fails :distance_out_of_range(_)
  expect Measurements.new([1], :line, wrong) fails :tolerance_out_of_range(_)
  expect Measurements.new([1], :circle(wrong), 0) fails :circumference_out_of_range(_)
}

expect Measurements.new([], :circle(0), 0) fails :circumference_out_of_range(0)
expect Measurements.new([max_length], :circle(max_length), max_length).point_count == 2

fn refusal(distances: [Int], track: Track, tolerance: Int) -> Text {
  _ = Measurements.new(distances, track, tolerance) catch e { return "{e}" }
  panic("the input is invalid")
}

test "a refusal says what's allowed, and names the value that isn't" {
  expect refusal([1, -2, 3], :line, 0) == "a distance must be from 0 to 10^18, not -2"
  expect refusal([1], :line, -3) == "the tolerance must be from 0 to 10^18, not -3"
  expect refusal([1], :circle(-4), 0) == "the circumference must be from 1 to 10^18, not -4"
  expect refusal([7, 8], :line, 0) == "n points have n(n - 1)/2 distances, which is never 2"
}
