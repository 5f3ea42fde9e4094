// Points that take up only a short arc of a circle.

import gaps { Track }
import ./model

test "twenty noisy points on 1% of a circle are found" {
  points = [
    0, 687, 1486, 1543, 2324, 3026, 3051, 3112, 4971, 7317, 7403, 7412, 7630, 7795, 8321, 8388,
    8826, 9172, 9624, 10_000,
  ]

  track = Track.circle(1_000_000)
  distances = model.measure(points, track)
  expect gaps.rebuild(distances, track, 10, max_steps: 1000) is :too_many(_)
  expect gaps.rebuild(distances, track, 10, max_steps: 100_000, skip_variations: true)
      is :several(shapes)
    and shapes.any(shape => model.is_similar(shape.points, points, track, 20))
}

test "points that reach around a circle are still found" {
  expect gaps.rebuild([4, 4, 4], :circle(12)) is :only(layout) and layout.points == [0, 4, 8]
  expect gaps.rebuild([4, 4, 4], :circle(13)) is :no_fit
  expect gaps.rebuild([4, 4, 4], :circle(15), 1) is :only(layout) and layout.points == [0, 5, 10]
  expect gaps.rebuild([4, 4, 4], :circle(16), 1) is :no_fit
  expect gaps.rebuild([3, 3, 3, 3], :circle(12), point_count: 4) is :only(layout)
    and layout.points == [0, 3, 6, 9]
  expect gaps.rebuild([3, 3, 3, 3], :circle(1000), point_count: 4) is :no_fit
}

test "an unmeasured pair is still measured the shorter way around" {
  (around, longest) = each((1599, 799), (1700, 800), (2001, 800))
  expect gaps.rebuild([300, 500], :circle(around), point_count: 3) is :several(layouts)
    and layouts.map(layout => (layout.points, layout.unmeasured[0].distance)).sorted()
      == [([0, 200, 500], 200), ([0, 300, 800], longest)]
}
