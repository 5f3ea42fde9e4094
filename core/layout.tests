fn is_fit(points: [Int], distances: [Int], tolerance: Int = 0, track: Track = :line) -> Bool {
  fit(points, Measurements.new(distances, track, tolerance)) is not none
}

test "the pairs are in the order of the caller's distances" {
  layout = fit([0, 10, 40], Measurements.new([31, 40, 9], :line, 1)) else panic("it fits")
  expect layout.pairs == [
    Pair { first: 1, second: 2, distance: 30 },
    Pair { first: 0, second: 2, distance: 40 },
    Pair { first: 0, second: 1, distance: 10 },
  ]
}

test "repeats are counted" {
  expect is_fit([0, 1, 2, 3], [1, 1, 1, 2, 2, 3])
  expect not is_fit([0, 1, 2, 3], [1, 1, 2, 2, 2, 3])
  expect not is_fit([0, 1], [1, 1, 1])
}

test "the tolerance includes both of its ends" {
  expect [7, 8, 12, 13].map(given => is_fit([0, 10], [given], 2)) == [false, true, true, false]
}

test "a distance isn't paired with the nearest pair if another distance needs that one" {
  expect is_fit([0, 10, 23], [12, 15, 23], 2)
}

test "a circle's distances go the shorter way" {
  expect is_fit([0, 1, 8], [1, 2, 3], track: :circle(10))
  expect not is_fit([0, 1, 8], [1, 7, 8], track: :circle(10))
}

test "the pairs that have no distance are listed by first point, and then by second" {
  measured = Measurements.new([3, 14, 7, 1, 8, 6, 12], :line, 0, 5)
  layout = fit([0, 1, 3, 7, 15], measured) else panic("it fits")
  expect layout.pairs.map(pair => pair.distance) == measured.distances
  expect layout.unmeasured == [
    Pair { first: 0, second: 4, distance: 15 },
    Pair { first: 1, second: 2, distance: 2 },
    Pair { first: 2, second: 3, distance: 4 },
  ]
}

test "an unmeasured pair may be as far apart as a measured one" {
  layout = fit([0, 5, 10], Measurements.new([10, 5], :line, 0, 3)) else panic("it fits")
  expect layout.unmeasured is [pair] and pair.distance == 5 and pair != layout.pairs[1]
}

test "with distances missing, each one that's given still needs a pair of its own" {
  measured = Measurements.new([5, 5], :line, 0, 3)
  expect fit(each<List<Int>>([0, 5, 11], [0, 5], [0, 5, 10, 15]), measured) is none
}
