// Exact points on a line, some of them far from the rest, with distances missing.

import gaps { Pair }
import ./model

test "thirty points are found when one is far from the rest" {
  points = List.filled_by(29, i => i * i * i) + [1_000_000]
  expect gaps.rebuild(model.measure(points, :line)[1..], max_steps: 1000, point_count: 30)
      is :only(layout)
    and layout.points == points
    and layout.unmeasured == [Pair { first: 0, second: 1, distance: 1 }]
}

test "so are sixteen, of which eleven are bunched, without their three longest distances" {
  points = [
    0, 23_000, 37_228, 39_709, 39_747, 39_759, 39_770, 39_801, 39_806, 39_870, 39_893, 39_940,
    39_968, 39_986, 50_016, 76_665,
  ]

  expect gaps.rebuild(model.measure(points, :line)[..117], max_steps: 30_000, point_count: 16)
      is :only(layout)
    and layout.points == points
}
