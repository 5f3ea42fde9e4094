// These are too large for the model to solve, so each checks that a hidden layout is found again.
// Steps are limited, since a test can't limit time. With distances missing, a step takes about 10
// microseconds in an optimized build.

import gaps { Track }
import random
import ./helpers { finish, has_shape, stands_for }
import ./model

test "a crowded line of 300 points is rebuilt" {
  var rng = random.new(1)
  points = model.scatter(300, 1500, edit rng)
  expect gaps.rebuild(model.measure(points, :line), max_steps: 20_000) is :only(layout)
    and layout.points == model.normalized(points, :line)
}

test "a circle of 100 points is rebuilt" {
  var rng = random.new(1)
  track = Track.circle(100_000)
  points = model.scatter(100, each(1000, 100_000), edit rng)
  expect gaps.rebuild(model.measure(points, track), track, max_steps: 20_000) is :only(layout)
    and layout.points == model.normalized(points, track)
}

test "a sum of four triples has eight layouts, since each triple can be mirrored" {
  var points: List<Int> = [0]
  for scale in [1, 10, 100, 1000] {
    points = points + points.map(at => at + scale) + points.map(at => at + 3 * scale)
  }

  expect gaps.rebuild(model.measure(points, :line)) is :several(layouts) and layouts.size == 8
}

test "the true shape is found in noisy distances" {
  (count, track) = each((20, Track.line), (9, Track.circle(10_000)))
  var rng = random.new(each(0..10))
  points = model.scatter(count, 10_000, edit rng)
  shapes = gaps.shapes(model.measure_noisily(points, track, 8, edit rng), track, 8)
  expect shapes.any(shape => stands_for(shape, points, track, 8))
}

const sixteen: List<Int> = [
  0, 3971, 5739, 11_166, 16_559, 17_937, 25_313, 27_447, 29_715, 32_433, 48_551, 49_201, 52_522,
  66_370, 84_131, 92_382,
]

test "sixteen points on a line are rebuilt without their two longest distances" {
  distances = model.measure(sixteen, :line).filter(each => each is not 650 | 88_411 | 92_382)
  expect distances.size == 117
  expect gaps.rebuild(distances, max_steps: 20_000, point_count: 16) is :only(layout)
    and layout.points == sixteen
}

test "sixteen points on a circle are rebuilt with three distances missing" {
  track = Track.circle(100_000)
  distances = model.measure(sixteen, track).filter(each => each is not 650 | 49_201 | 49_811)
  expect distances.size == 117
  expect gaps.rebuild(distances, track, max_steps: 20_000, point_count: 16) is :only(layout)
    and layout.points == [
      0, 650, 3971, 17_819, 35_580, 43_831, 51_449, 55_420, 57_188, 62_615, 68_008, 69_386, 76_762,
      78_896, 81_164, 83_882,
    ]
}

test "a crowded line of 30 points is rebuilt with a distance missing" {
  var rng = random.new(each(0..3))
  points = model.scatter(30, 300, edit rng)
  distances = model.measure_partly(points, :line, 0, 1, edit rng)
  expect gaps.rebuild(distances, max_steps: 20_000, point_count: 30) is :only(layout)
    and layout.points == model.normalized(points, :line)
}

test "a crowded line of 11 noisy points is rebuilt without its longest distance" {
  set_time_limit(120s)
  var rng = random.new(each(0..6))
  points = model.scatter(11, 110, edit rng)
  distances = model.measure_noisily(points, :line, 1, edit rng).sorted()
  expect gaps.rebuild(distances[..54], :line, 1, 100, 1_000_000, 11, skip_variations: true)
      is :several(shapes)
    and has_shape(shapes, points, :line, 1)
}

test "ten noisy points are found, however many distances are missing" {
  track = each(Track.line, Track.circle(10_000))
  missing = each(1..=8)
  var rng = random.new(missing)
  points = model.scatter(10, 10_000, edit rng)
  distances = model.measure_partly(points, track, 5, missing, edit rng)
  shapes = finish(gaps.shapes(distances, track, 5, 10), 200_000)
  expect has_shape(shapes, points, track, 5)
}

// With one missing, a line's search is deep enough to set parts aside, and has to come back to
// them.
test "twenty points give both of the layouts that share their distances" {
  (track, missing) = each((Track.line, 1), (Track.line, 4), (Track.circle(3_000_000), 1))
  var rng = random.new(1)
  (few, more) = (model.scatter(4, 1_000_000, edit rng), model.scatter(5, 1_000_000, edit rng))
  sums = few.flat_map(a => more.map(b => a + b))
  differences = few.flat_map(a => more.map(b => a - b))
  distances = model.measure(sums, track)[missing..]
  expect gaps.rebuild(distances, track, max_steps: 1_000_000, point_count: 20) is :several(layouts)
    and layouts.map(layout => layout.points).sorted()
      == [model.normalized(sums, track), model.normalized(differences, track)].sorted()
}
