// These are too large for the model to solve, so each checks that a hidden layout is found again.

import gaps { Track }
import random
import ./helpers { stands_for }
import ./model

test "a crowded line of 300 points is rebuilt" {
  var rng = random.new(1)
  points = model.scatter(300, 1500, edit rng)
  expect gaps.rebuild(model.measure(points, :line), max_steps: 20_000) is :only(layout)
    and layout.points == model.normalized(points, :line)
}

test "a circle of 100 points is rebuilt" {
  var rng = random.new(1)
  track = Track.circle(100_000)
  points = model.scatter(100, each(1000, 100_000), edit rng)
  expect gaps.rebuild(model.measure(points, track), track, max_steps: 20_000) is :only(layout)
    and layout.points == model.normalized(points, track)
}

test "a sum of four triples has eight layouts, since each triple can be mirrored" {
  var points: List<Int> = [0]
  for scale in [1, 10, 100, 1000] {
    points = points + points.map(at => at + scale) + points.map(at => at + 3 * scale)
  }

  expect gaps.rebuild(model.measure(points, :line)) is :several(layouts) and layouts.size == 8
}

test "the true shape is found in noisy distances" {
  (count, track) = each((20, Track.line), (9, Track.circle(10_000)))
  var rng = random.new(each(0..10))
  points = model.scatter(count, 10_000, edit rng)
  shapes = gaps.shapes(model.measure_noisily(points, track, 8, edit rng), track, 8)
  expect shapes.any(shape => stands_for(shape, points, track, 8))
}

test "evenly spaced points are found in noisy distances" {
  track = each(Track.line, Track.circle(1200))
  var rng = random.new(1)
  points = List.filled_by(12, i => 100 * i)
  shapes = gaps.shapes(model.measure_noisily(points, track, each(0, 2), edit rng), track, 5)
  expect shapes.list() is [shape] and stands_for(shape, points, track, 5)
}

// Any gap could then be the one that was read as 95 or as 105, so there really are many shapes.
test "they're still found when the noise is as large as the tolerance" {
  track = each(Track.line, Track.circle(1200))
  var rng = random.new(1)
  points = List.filled_by(12, i => 100 * i)
  shapes = gaps.shapes(model.measure_noisily(points, track, 5, edit rng), track, 5)
  expect shapes.any(shape => stands_for(shape, points, track, 5))
}
