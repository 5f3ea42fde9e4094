// Short lists that are too large for the model. Steps are limited, since a test can't limit time. A
// step of these searches takes about 10 microseconds in an optimized build.

import gaps { Track }
import random
import ./helpers { finish, has_shape }
import ./model

const sixteen: List<Int> = [
  0, 3971, 5739, 11_166, 16_559, 17_937, 25_313, 27_447, 29_715, 32_433, 48_551, 49_201, 52_522,
  66_370, 84_131, 92_382,
]

test "sixteen points on a line are rebuilt without their two longest distances" {
  distances = model.measure(sixteen, :line).filter(each => each is not 650 | 88_411 | 92_382)
  expect distances.size == 117
  expect gaps.rebuild(distances, max_steps: 20_000, point_count: 16) is :only(layout)
    and layout.points == sixteen
}

test "and on a circle" {
  track = Track.circle(100_000)
  distances = model.measure(sixteen, track).filter(each => each is not 650 | 49_201 | 49_811)
  expect distances.size == 117
  expect gaps.rebuild(distances, track, max_steps: 20_000, point_count: 16) is :only(layout)
    and layout.points == [
      0, 650, 3971, 17_819, 35_580, 43_831, 51_449, 55_420, 57_188, 62_615, 68_008, 69_386, 76_762,
      78_896, 81_164, 83_882,
    ]
}

test "a crowded line of 30 points is rebuilt with a distance missing" {
  var rng = random.new(each(0..3))
  points = model.scatter(30, 300, edit rng)
  distances = model.measure_partly(points, :line, 0, 1, edit rng)
  expect gaps.rebuild(distances, max_steps: 20_000, point_count: 30) is :only(layout)
    and layout.points == model.normalized(points, :line)
}

test "so is a crowded line of 11 noisy points, without its longest" {
  set_time_limit(120s)
  var rng = random.new(each(0..6))
  points = model.scatter(11, 110, edit rng)
  distances = model.measure_noisily(points, :line, 1, edit rng).sorted()
  expect gaps.rebuild(distances[..54], :line, 1, 100, 1_000_000, 11, skip_variations: true)
      is :several(shapes)
    and has_shape(shapes, points, :line, 1)
}

test "a gel of ten points is rebuilt from 39 bands" {
  bands = [
    412, 848, 1218, 1245, 1566, 1630, 1661, 1829, 2096, 2245, 2463, 2784, 2814, 2875, 3047, 3291,
    3463, 3490, 3662, 4032, 4613, 4708, 4880, 5029, 5120, 5861, 5926, 6274, 6338, 6709, 7125, 7492,
    7522, 7904, 8370, 8740, 9152, 9588, 10_000,
  ]
  points = [0, 412, 1630, 2875, 3291, 5120, 6338, 7904, 9152, 10_000]
  shapes = finish(gaps.shapes(bands, :line, 5, 10), 200_000)
  expect shapes.all(shape => shape.unmeasured.size == 6)
  expect has_shape(shapes, points, :line, 5)
}

test "ten noisy points are found, however many distances are missing" {
  track = each(Track.line, Track.circle(10_000))
  missing = each(1..=8)
  var rng = random.new(missing)
  points = model.scatter(10, 10_000, edit rng)
  distances = model.measure_partly(points, track, 5, missing, edit rng)
  shapes = finish(gaps.shapes(distances, track, 5, 10), 200_000)
  expect has_shape(shapes, points, track, 5)
}

// With one missing, a line's search is deep enough to set parts aside, and has to come back to
// them.
test "twenty points give both of the layouts that share their distances" {
  (track, missing) = each((Track.line, 1), (Track.line, 4), (Track.circle(3_000_000), 1))
  var rng = random.new(1)
  (few, more) = (model.scatter(4, 1_000_000, edit rng), model.scatter(5, 1_000_000, edit rng))
  sums = few.flat_map(a => more.map(b => a + b))
  differences = few.flat_map(a => more.map(b => a - b))
  distances = model.measure(sums, track)[missing..]
  expect gaps.rebuild(distances, track, max_steps: 1_000_000, point_count: 20) is :several(layouts)
    and layouts.map(layout => layout.points).sorted()
      == [model.normalized(sums, track), model.normalized(differences, track)].sorted()
}
