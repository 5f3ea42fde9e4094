// Short lists that are too large for the model. Steps are limited, since a test can't limit time. A
// step of these searches takes about 10 microseconds in an optimized build.

import gaps { Track }
import random
import ./model

const sixteen: List<Int> = [
  0, 3971, 5739, 11_166, 16_559, 17_937, 25_313, 27_447, 29_715, 32_433, 48_551, 49_201, 52_522,
  66_370, 84_131, 92_382,
]

test "sixteen points on a line are rebuilt without their two longest distances" {
  distances = model.measure(sixteen, :line).filter(each => each is not 650 | 88_411 | 92_382)
  expect distances.size == 117
  expect gaps.rebuild(distances, max_steps: 20_000, point_count: 16) is :only(layout)
    and layout.points == sixteen
}

test "a crowded line of 30 points is rebuilt with a distance missing" {
  var rng = random.new(each(0..3))
  points = model.scatter(30, 300, edit rng)
  distances = model.measure_partly(points, :line, 0, 1, edit rng)
  expect gaps.rebuild(distances, max_steps: 20_000, point_count: 30) is :only(layout)
    and layout.points == model.normalized(points, :line)
}
