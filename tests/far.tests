// Exact points on a line, some of them far from the rest, with distances missing.

import gaps { Pair }
import random
import ./model

test "thirty points are found when one is far from the rest" {
  points = List.filled_by(29, i => i * i * i) + [1_000_000]
  expect gaps.rebuild(model.measure(points, :line)[1..], max_steps: 1000, point_count: 30)
      is :only(layout)
    and layout.points == points
    and layout.unmeasured == [Pair { first: 0, second: 1, distance: 1 }]
}

test "sixteen points, of which eleven are bunched, are found without three long distances" {
  points = [
    0, 23_000, 37_228, 39_709, 39_747, 39_759, 39_770, 39_801, 39_806, 39_870, 39_893, 39_940,
    39_968, 39_986, 50_016, 76_665,
  ]

  expect gaps.rebuild(model.measure(points, :line)[..117], max_steps: 30_000, point_count: 16)
      is :only(layout)
    and layout.points == points
}

test "random points are found, however far off some are and whichever distance is missing" {
  (near, far) = each((49, 1), (39, 1), (28, 2), (15, 15))
  width = each(20_000, 250_000, 500_000)
  var rng = random.new(width + near)
  points = model.scatter(near, width, edit rng)
    + model.scatter(far, 1000, edit rng).map(at => 1_000_000 - at)
  all = model.measure(points, :line)
  lost = each(0, rng.below(all.size), all.size - 1)
  expect gaps.rebuild(all[..lost] + all[lost + 1..], max_steps: 5000, point_count: points.size)
      is :only(layout)
    and layout.points == model.normalized(points, :line)
}
