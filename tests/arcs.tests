// Points that take up only a short arc of a circle.

import gaps { Pair, Track }
import random
import ./helpers { has_shape, take_steps }
import ./model

test "twenty noisy points on 1% of a circle are found" {
  points = [
    0, 687, 1486, 1543, 2324, 3026, 3051, 3112, 4971, 7317, 7403, 7412, 7630, 7795, 8321, 8388,
    8826, 9172, 9624, 10_000,
  ]

  track = Track.circle(1_000_000)
  distances = model.measure(points, track)
  expect gaps.rebuild(distances, track, 10, max_steps: 1000) is :too_many(_)
  expect gaps.rebuild(distances, track, 10, max_steps: 30_000, skip_variations: true)
      is :several(shapes)
    and has_shape(shapes, points, track, 10)
}

test "points that reach around a circle are still found" {
  expect gaps.rebuild([4, 4, 4], :circle(12)) is :only(layout) and layout.points == [0, 4, 8]
  expect gaps.rebuild([4, 4, 4], :circle(13)) is :no_fit
  expect gaps.rebuild([4, 4, 4], :circle(15), 1) is :only(layout) and layout.points == [0, 5, 10]
  expect gaps.rebuild([4, 4, 4], :circle(16), 1) is :no_fit
  expect gaps.rebuild([3, 3, 3, 3], :circle(12), point_count: 4) is :only(layout)
    and layout.points == [0, 3, 6, 9]
  expect gaps.rebuild([3, 3, 3, 3], :circle(1000), point_count: 4) is :no_fit
}

test "a short arc is reported as a circle's layout is, and not as a line's" {
  distances = [14, 1, 9, 5, 8, 6]
  expect gaps.rebuild(distances) is :only(layout) and layout.points == [0, 5, 6, 14]
  expect gaps.rebuild(distances, :circle(100)) is :only(layout)
    and layout.points == [0, 1, 6, 92]
    and layout.pairs[0] == Pair { first: 2, second: 3, distance: 14 }
    and layout.pairs[4] == Pair { first: 0, second: 3, distance: 8 }
}

test "a short arc with a distance missing is reported as a circle's layout is" {
  expect gaps.rebuild([1, 9, 5, 8, 6], :circle(100), point_count: 4) is :several(layouts)
    and layouts.sorted_by(layout => layout.points[..]) is [first, second]
    and first.points == [0, 1, 6, 9]
    and first.unmeasured == [Pair { first: 2, second: 3, distance: 3 }]
    and second.points == [0, 1, 6, 92]
    and second.unmeasured == [Pair { first: 2, second: 3, distance: 14 }]
}

test "a short arc can have the largest numbers" {
  tenth = 10.pow(17)
  expect gaps.rebuild([tenth, 2 * tenth], :circle(10 * tenth), point_count: 3) is :several(layouts)
    and layouts.map(layout => (layout.points, layout.unmeasured[0].distance)).sorted()
      == [([0, tenth, 2 * tenth], tenth), ([0, tenth, 3 * tenth], 3 * tenth)]
}

test "an unmeasured pair's distance is the shorter way around a circle" {
  (around, longest) = each((1599, 799), (1700, 800), (2001, 800))
  expect gaps.rebuild([300, 500], :circle(around), point_count: 3) is :several(layouts)
    and layouts.map(layout => (layout.points, layout.unmeasured[0].distance)).sorted()
      == [([0, 200, 500], 200), ([0, 300, 800], longest)]
}

test "a short arc takes the same steps as a line" (seed: Int, skips: Bool) {
  var rng = random.new(seed)
  count = rng.between(3, 12)
  size = 10.pow(rng.between(2, 9))
  tolerance = rng.between(0, 3)
  missing = [0, rng.between(1, count - 2)][rng.below(2)]
  points = model.scatter(count, size, edit rng)
  distances = model.measure_partly(points, :line, tolerance, missing, edit rng)

  // The arc is under a third of the circle, or a quarter if distances are missing.
  parts = if missing == 0 { 3 } else { 4 }
  around = parts * (size + 2 * tolerance) + 10.pow(rng.between(0, 12))
  steps = [Track.line, Track.circle(around)].map(track => {
    var search = if skips {
      gaps.shapes(distances, track, tolerance, count)
    } else {
      gaps.layouts(distances, track, tolerance, count)
    }

    take_steps(edit search, 300)
  })

  expect steps[0].map(step => step is none) == steps[1].map(step => step is none)
}

test "the model's layouts are found on each circle, from a crowded one to a nearly empty one" (
  seed: Int,
) {
  var rng = random.new(seed)
  count = rng.between(3, 5)
  missing = rng.between(0, count - 2)
  tolerance = rng.between(0, 1)
  distances = List.filled_by(count * (count - 1) / 2 - missing, _ => rng.between(1, 4))
  for around in 8..=22 {
    track = Track.circle(around)
    expect gaps.layouts(distances, track, tolerance, count).map(layout => layout.points).sorted()
      == model.fitting(count, distances, track, tolerance)
  }
}
