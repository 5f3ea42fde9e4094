fn is_fit(points: [Int], distances: [Int], tolerance: Int = 0, track: Track = :line) -> Bool {
  fit(points, Measurements.new(distances, track, tolerance)) is not none
}

test "the pairs are in the order of the caller's distances" {
  layout = fit([0, 10, 40], Measurements.new([31, 40, 9], :line, 1)) else panic("it fits")
  expect layout.pairs == [
    Pair { first: 1, second: 2, distance: 30 },
    Pair { first: 0, second: 2, distance: 40 },
    Pair { first: 0, second: 1, distance: 10 },
  ]
}

test "repeats are counted" {
  expect is_fit([0, 1, 2, 3], [1, 1, 1, 2, 2, 3])
  expect not is_fit([0, 1, 2, 3], [1, 1, 2, 2, 2, 3])
  expect not is_fit([0, 1], [1, 1, 1])
}

test "the tolerance includes both of its ends" {
  expect [7, 8, 12, 13].map(given => is_fit([0, 10], [given], 2)) == [false, true, true, false]
}

test "a distance isn't paired with the nearest pair if another distance needs that one" {
  expect is_fit([0, 10, 23], [12, 15, 23], 2)
}

test "a circle's distances go the shorter way" {
  expect is_fit([0, 1, 8], [1, 2, 3], track: :circle(10))
  expect not is_fit([0, 1, 8], [1, 7, 8], track: :circle(10))
}
