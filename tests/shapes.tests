// Skipping variations, with the iterator from `shapes` and with the option of `rebuild`.

import gaps { Answer, Layout, Pair, Track }
import random
import ./helpers { Input, has_shape, small_input, stands_for }
import ./model

test "two different shapes aren't buried under the variations of either" {
  distances = model.measure([0, 1000, 4000, 10_000, 12_000, 17_000], :line)
  expect gaps.shapes(distances, :line, 50).map(layout => layout.points).sorted()
    == [[0, 1000, 4000, 10_000, 12_000, 17_000], [0, 1000, 8000, 11_000, 13_000, 17_000]]
}

fn expect_model_shapes(shapes: [Layout], input: Input) {
  Input { count, distances, track, tolerance } = input
  fitting = model.fitting(count, distances, track, tolerance)
  expect shapes.all(shape => fitting.has(shape.points))
  for points in fitting {
    similar = shapes.count(shape => stands_for(shape, points, track, tolerance))
    expect if shapes.any(shape => shape.points == points) { similar == 1 } else { similar >= 1 }
  }
}

test "each layout that fits is similar to a shape, and no two shapes are" (
  seed: Int,
  is_circle: Bool,
) {
  var rng = random.new(seed)
  count = rng.between(1, 5)
  size = rng.between(count, 44 - 4 * count)
  track = if is_circle { Track.circle(size) } else { Track.line }
  tolerance = rng.between(0, 2)
  distances =
    model.measure_noisily(model.scatter(count, size, edit rng), track, tolerance, edit rng)
  shapes = gaps.shapes(distances, track, tolerance).list()
  expect_model_shapes(shapes, Input { count, distances, track, tolerance })
}

test "each layout of a short list is similar to a shape, and no two shapes are" (
  seed: Int,
  is_circle: Bool,
) {
  input = small_input(seed, is_circle, each(0..=2), is_short: true)
  shapes = gaps.shapes(input.distances, input.track, input.tolerance, input.count).list()
  expect_model_shapes(shapes, input)
}

// The distances are 3, 5, 8 and 5, 8, 12. But the last point is 13 ahead, and 12 only going back.
test "on a circle, a variation is measured the same way around" {
  expect gaps.shapes([3, 6, 10], :circle(25), 2).map(layout => layout.points)
    == [[0, 3, 8], [0, 5, 13]]
}

// These are too large for the model, but the search that keeps variations is proved to miss
// nothing.
test "each layout of six to eight points is similar to a shape" {
  set_time_limit(120s)
  var rng = random.new(each(0..40))
  count = rng.between(6, 8)
  track = [Track.line, Track.circle(400), Track.circle(2000)][rng.below(3)]
  spacing = [1, 20][rng.below(2)]
  points = model.scatter(count, 400 / spacing, edit rng).map(at => at * spacing)
  distances = model.measure_partly(points, track, 1, rng.between(0, 4), edit rng)
  shapes = gaps.shapes(distances, track, 1, count).list()
  for layout in gaps.layouts(distances, track, 1, count) {
    expect has_shape(shapes, layout.points, track, 1)
  }
}

const two_shapes = [
  1000, 2000, 3000, 4000, 5000, 6000, 7000, 8000, 9000, 10_000, 11_000, 12_000, 13_000, 16_000,
  17_000,
]

test "two shapes are the whole answer, where their variations are too many" {
  expect gaps.rebuild(two_shapes, tolerance: 50, skip_variations: true) is :several([first, second])
    and first.points == [0, 1000, 8000, 11_000, 13_000, 17_000]
    and second.points == [0, 1000, 4000, 10_000, 12_000, 17_000]
  expect gaps.rebuild(two_shapes, tolerance: 50) is :too_many(layouts) and layouts.size == 100
}

test "the limit on layouts counts shapes" {
  shapes = gaps.shapes(two_shapes, :line, 50).list()
  expect gaps.rebuild(two_shapes, :line, 50, 2, skip_variations: true) == :several(shapes)
  expect gaps.rebuild(two_shapes, :line, 50, 1, skip_variations: true) == :too_many([shapes[0]])
  expect gaps.rebuild(two_shapes, :line, 50, 0, skip_variations: true) is :too_many([])
}

expect gaps.rebuild(two_shapes, :line, 50, max_steps: 0, skip_variations: true) is :unfinished([])

test "rebuild gives both shapes of a noisy circle" {
  answer = gaps.rebuild([100, 200, 300, 400, 500, 600], :circle(1200), 5, skip_variations: true)
  expect answer is :several([first, second])
    and first.points == [0, 100, 300, 700]
    and second.points == [0, 100, 400, 600]
}

test "each shape lists its unmeasured pairs" {
  answer = gaps.rebuild([300, 500], tolerance: 5, point_count: 3, skip_variations: true)
  expect answer is :several([first, second])
    and first.points == [0, 200, 500]
    and first.unmeasured == [Pair { first: 0, second: 1, distance: 200 }]
    and second.points == [0, 300, 800]
    and second.unmeasured == [Pair { first: 0, second: 2, distance: 800 }]
}

expect gaps.rebuild([2, 2, 3, 3, 4, 5, 6, 7, 8, 10], skip_variations: true) is :only(layout)
  and layout.points == [0, 2, 4, 7, 10]

expect gaps.rebuild([100, 200, 900], tolerance: 5, skip_variations: true) is :no_fit

test "a single shape isn't presented as the only layout" {
  expect gaps.rebuild([10], tolerance: 1) is :several([_, _, _])
  expect gaps.rebuild([10], tolerance: 1, skip_variations: true) is :several([shape])
    and shape.points == [0, 10]
}

fn answer_to(input: Input, max_layouts: Size, max_steps: Size?, skip_variations: Bool) -> Answer {
  Input { count, distances, track, tolerance } = input
  gaps.rebuild(distances, track, tolerance, max_layouts, max_steps, count, skip_variations)
}

type Tolerance = Int where 1 <= it <= 2
type Limit = Int where 0 <= it <= 4

test "the answer is what stepping through the shapes gives, up to either limit" (
  seed: Int,
  is_circle: Bool,
  tolerance: Tolerance,
  max_layouts: Limit,
) {
  input = small_input(seed, is_circle, tolerance)
  var search = gaps.shapes(input.distances, input.track, tolerance, input.count)
  var shapes = List<Layout>(), steps = 0
  while not search.is_finished() and shapes.size <= max_layouts {
    // Trying every limit on a long search would take the square of its steps.
    if steps < 50 {
      expect answer_to(input, max_layouts, steps, true) == :unfinished(shapes)
    }

    if search.step() is some(shape) { shapes.push(shape) }
    steps += 1
  }

  expected = if shapes.size > max_layouts {
    Answer.too_many(shapes[..max_layouts])
  } else if shapes.is_empty() {
    Answer.no_fit
  } else {
    Answer.several(shapes)
  }

  expect answer_to(input, max_layouts, steps, true) == expected
  expect answer_to(input, max_layouts, none, true) == expected
}

test "all of the shapes stand for all of the model's layouts" (
  seed: Int,
  is_circle: Bool,
  tolerance: Tolerance,
) {
  input = small_input(seed, is_circle, tolerance)
  fitting = model.fitting(input.count, input.distances, input.track, tolerance)
  match answer_to(input, fitting.size, none, true) {
    :no_fit => expect fitting.is_empty()
    :several(shapes) =>
      expect fitting.all(points => has_shape(shapes, points, input.track, tolerance))
    :only(_) | :too_many(_) | :unfinished(_) => panic("the limits leave room for every shape")
  }
}

test "without a tolerance, skipping variations changes nothing" (
  seed: Int,
  is_circle: Bool,
  max_layouts: Limit,
  max_steps: u8?,
) {
  input = small_input(seed, is_circle, 0)
  limit = max_steps.map(most => Size(most))
  expect answer_to(input, max_layouts, limit, true) == answer_to(input, max_layouts, limit, false)
}
