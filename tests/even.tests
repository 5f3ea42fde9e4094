// Evenly spaced points. Their readings come in tight clusters, so noise leaves many shapes.

import gaps { Track }
import random
import ./helpers { has_shape, stands_for }
import ./model

test "a gel of ten evenly spaced points gets an answer" {
  set_time_limit(120s)
  bands = [
    997, 998, 1000, 1002, 1003, 1004, 1004, 1004, 1005, 1995, 1998, 1999, 2002, 2004, 2997, 3001,
    3002, 3002, 3003, 3003, 3005, 3995, 3997, 3998, 4001, 4003, 4005, 4995, 4996, 4997, 5004, 5005,
    5995, 5999, 5999, 6002, 7001, 7004, 8001, 8004, 9002,
  ]

  points = List.filled_by(10, i => 1000 * i)
  answer = gaps.rebuild(bands, :line, 5, 100, 2_000_000, 10, skip_variations: true)
  expect answer is :too_many(_)
    or answer is :several(shapes) and has_shape(shapes, points, :line, 5)
}

test "a complete list for fourteen noisy, evenly spaced points has too many shapes" {
  set_time_limit(120s)
  var rng = random.new(1)
  distances = model.measure_noisily(List.filled_by(14, i => 1000 * i), :line, 5, edit rng)
  expect gaps.rebuild(distances, :line, 5, max_steps: 300_000, skip_variations: true)
    is :too_many(_)
}

// A step takes about 3 microseconds with distances missing, and 15 without.
test "points on a grid get an answer, with or without distances missing" {
  set_time_limit(120s)
  (count, marks, missing, max_steps) = each(
    (10, 10, 0, 20_000),
    (12, 12, 0, 300_000),
    (14, 14, 0, 300_000),
    (10, 10, 2, 2_000_000),
    (10, 10, 5, 2_000_000),
    (10, 10, 8, 2_000_000),
    (10, 20, 4, 2_000_000),
  )

  var rng = random.new(each(2, 3))
  points = model.scatter(count, marks, edit rng).map(mark => 1000 * mark)
  distances = model.measure_partly(points, :line, 5, missing, edit rng)
  answer = gaps.rebuild(distances, :line, 5, 100, Size(max_steps), count, skip_variations: true)
  expect answer is :too_many(_)
    or answer is :several(shapes) and has_shape(shapes, points, :line, 5)
}

test "evenly spaced points are found in noisy distances" {
  track = each(Track.line, Track.circle(1200))
  var rng = random.new(1)
  points = List.filled_by(12, i => 100 * i)
  shapes = gaps.shapes(model.measure_noisily(points, track, each(0, 2), edit rng), track, 5)
  expect shapes.list() is [shape] and stands_for(shape, points, track, 5)
}

// Any gap could then be the one that was read as 95 or as 105, so there really are many shapes.
test "evenly spaced points are found when the noise is as large as the tolerance" {
  track = each(Track.line, Track.circle(1200))
  var rng = random.new(1)
  points = List.filled_by(12, i => 100 * i)
  shapes = gaps.shapes(model.measure_noisily(points, track, 5, edit rng), track, 5)
  expect shapes.any(shape => stands_for(shape, points, track, 5))
}

test "evenly spaced points, whose distances repeat the most, have one layout" {
  track = each(Track.line, Track.circle(300))
  points = List.filled_by(60, i => 5 * i)
  expect gaps.rebuild(model.measure(points, track), track, max_steps: 1000) is :only(layout)
    and layout.points == points
}
