test "the number of distances gives the number of points" {
  var size = 0
  for point_count in 1..=40 {
    expect Measurements.new(List.filled(size, 1), :line, 0).point_count == point_count
    for wrong in size + 1..size + point_count {
      expect Measurements.new(List.filled(wrong, 1), :line, 0) fails :wrong_distance_count(_)
    }

    size += point_count
  }
}

test "a number that's out of range is refused" {
  wrong = each(Int.min_value(), -1, max_length + 1, Int.max_value())
  expect Measurements.new([1, wrong, 3], :line, 0) fails :distance_out_of_range(_)
  expect Measurements.new([1], :line, wrong) fails :tolerance_out_of_range(_)
  expect Measurements.new([1], :circle(wrong), 0) fails :circumference_out_of_range(_)
}

expect Measurements.new([], :circle(0), 0) fails :circumference_out_of_range(0)
expect Measurements.new([max_length], :circle(max_length), max_length).point_count == 2
