type Small = Int where 0 <= it < 12

// Returns how many of the distances can have a pair each, by trying every way.
fn most_matched(distances: [Int], pairs: [Span], tolerance: Int) -> Int {
  distance = distances.first() else return 0
  var most = most_matched(distances[1..], pairs, tolerance)
  for i, pair in pairs {
    if not (pair.low - tolerance <= distance <= pair.high + tolerance) { continue }
    most = max(most, 1 + most_matched(distances[1..], pairs[..i] + pairs[i + 1..], tolerance))
  }

  most
}

test "a reading is left over just if as many can be matched without it" (
  given: [Small; 6],
  ends: [(Small, Small); 6],
  is_exact: Bool,
) {
  tolerance = if is_exact { 0 } else { 1 }
  readings = Readings.new(Measurements.new(given.map(small => Int(small)), :line, tolerance))
  all = readings.distances
  for count in 0..=6 {
    pairs = ends[..count].map(((low, width)) => Span { low, high: low + width / 3 })
    most = most_matched(all, pairs, tolerance)
    spare = List
      .filled_by(6, i => i)
      .filter(i => most_matched(all[..i] + all[i + 1..], pairs, tolerance) == most)

    left = readings.left_by(pairs)
    expect left.distances == spare.map(i => all[i])
    expect left.distances.size - pairs.count(pair => left.meet(pair)) == 6 - most
  }
}

test "a pair meets a reading up to both ends of the tolerance" {
  readings = Readings.new(Measurements.new([10], :line, 2))
  expect [6, 7, 12, 13].map(low => readings.meet(Span { low, high: low + 1 }))
    == [false, true, true, false]
}

type Rank = Int where 0 <= it <= 6

test "a pair's ranks don't depend on the guess" (
  given: [Small; 6],
  low: Small,
  high: Small,
  guess: (Rank, Rank),
) {
  readings = Readings.new(Measurements.new(given.map(small => Int(small)), :line, 1))
  ranks = readings.ranks_of(Span { low, high }, Span { low: guess.0, high: guess.1 - 1 })
  expect ranks.low == given.count(distance => distance + 1 < low)
  expect ranks.high + 1 == given.count(distance => distance - 1 <= high)
}

test "a reading is critical just if a second copy of it would go without a pair" (
  given: [Small; 3],
  ends: [(Small, Small); 5],
) {
  readings = Readings.new(Measurements.new(given.map(small => Int(small)), :line, 1))
  all = readings.distances
  pairs = ends[..].map(((low, width)) => Span { low, high: low + width / 2 })
  ranks = pairs.map(pair => readings.ranks_of(pair))
  matching = Matching.new(ranks, 3)
  expect matching.is_complete() == (most_matched(all, pairs, 1) == 3)
  if not matching.is_complete() { return }

  expect matching.critical() == all.map(distance => most_matched(all + [distance], pairs, 1) == 3)
  expect readings.select(matching.critical(), ranks).spare_pairs() == 0
}

// Sketches took over 40 seconds on this one, though few of its bands are very close.
test "a gel's readings run together within 50, but not within 5" {
  bands = [
    82, 326, 538, 796, 856, 923, 1323, 1468, 1602, 1663, 1798, 1998, 2216, 2528, 2802, 3128, 3426,
    3721, 4039, 5173, 5485, 5718, 6036, 6313, 6610, 6877, 7100, 7192, 7474, 7680, 8264, 8561, 8666,
    9066, 9157, 9929, 10048,
  ]

  expect Readings.new(Measurements.new(bands, :line, 50, 10)).run_together()
  expect not Readings.new(Measurements.new(bands, :line, 5, 10)).run_together()
}
