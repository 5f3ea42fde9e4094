// Every layout that fits a complete list within a tolerance.

import gaps { Track }
import random
import ./helpers { found }
import ./model

expect found([], :line, 3) == [[0]]
expect found([10], :line, 1) == [[0, 9], [0, 10], [0, 11]]
expect found([0], :line, 1) == [[0, 1]]
expect found([10, 20, 33], :line, 1) == [[0, 11, 32]]
expect found([10, 20, 34], :line, 1).is_empty()
expect found([6], :circle(10), 1) == [[0, 5]]
expect found([7], :circle(11), 1).is_empty()
expect found([1, 1, 1], :circle(2), 5).is_empty()

test "any three small distances give the model's layouts" {
  track = each(Track.line, Track.circle(9), Track.circle(12))
  tolerance = each(0..=3)
  for a in 0..=8 {
    for b in 0..=a {
      for c in 0..=b {
        expect found([b, a, c], track, tolerance) == model.fitting(3, [a, b, c], track, tolerance)
      }
    }
  }
}

test "noisy distances give the model's layouts" (seed: Int, is_circle: Bool) {
  var rng = random.new(seed)
  count = rng.between(2, 6)
  size = rng.between(count, 40 - 4 * count)
  track = if is_circle { Track.circle(size) } else { Track.line }
  tolerance = rng.between(0, 3)

  // The noise is sometimes more than the tolerance, so that nothing may fit.
  noise = rng.between(0, tolerance + 1)
  distances = model.measure_noisily(model.scatter(count, size, edit rng), track, noise, edit rng)
  expect found(distances, track, tolerance) == model.fitting(count, distances, track, tolerance)
}

test "the work doesn't grow with the unit of measurement" {
  unit = each(1, 1_000_000, 10_000_000_000_000)
  size = 100_000 * unit
  track = each(Track.line, Track.circle(size))
  var rng = random.new(each(0..3))
  points = model.scatter(12, 100_000, edit rng).map(at => at * unit)
  distances = model.measure_noisily(points, track, 20 * unit, edit rng)
  expect gaps.rebuild(distances, track, 20 * unit, max_layouts: 5, max_steps: 400) is :too_many(_)
}

test "four points that fit in many ways are found without trying each position" {
  unit = each(10_000, 10_000_000, 10_000_000_000)
  distances = [3 * unit, 4 * unit + 2, 5 * unit, 7 * unit, 9 * unit + 2, 12 * unit + 2]
  expect gaps.rebuild(distances, :line, unit, max_steps: 1000) is :too_many(_)
}

test "a search goes on to its last layout, however many there are" {
  expect found([10_000], :line, 3000).map(points => points[1])
    == List.filled_by(6001, i => 7000 + i)
  expect found([10_000], :circle(30_000), 3000).size == 6001
}

// A tolerance this wide allows most pairings, so only the rule picks one.
test "the smaller distance gets the closer pair" (seed: Int, is_circle: Bool) {
  var rng = random.new(seed)
  track = if is_circle { Track.circle(20) } else { Track.line }
  distances = model.measure_noisily(model.scatter(4, 20, edit rng), track, 3, edit rng)
  layout = gaps.layouts(distances, track, 10).first() else panic("the hidden layout fits")
  for j, larger in distances {
    for i, smaller in distances {
      expect smaller >= larger or layout.pairs[i].distance <= layout.pairs[j].distance
    }
  }
}
