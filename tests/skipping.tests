// Rebuilding in one call, with variations skipped.

import gaps { Answer, Layout, Pair }
import random
import ./helpers { Input, has_shape, small_input }
import ./model

const two_shapes = [
  1000, 2000, 3000, 4000, 5000, 6000, 7000, 8000, 9000, 10_000, 11_000, 12_000, 13_000, 16_000,
  17_000,
]

test "two shapes are the whole answer, where their variations are too many" {
  expect gaps.rebuild(two_shapes, tolerance: 50, skip_variations: true) is :several([first, second])
    and first.points == [0, 1000, 8000, 11_000, 13_000, 17_000]
    and second.points == [0, 1000, 4000, 10_000, 12_000, 17_000]
  expect gaps.rebuild(two_shapes, tolerance: 50) is :too_many(layouts) and layouts.size == 100
}

test "the limit on layouts counts shapes" {
  shapes = gaps.shapes(two_shapes, :line, 50).list()
  expect gaps.rebuild(two_shapes, :line, 50, 2, skip_variations: true) == :several(shapes)
  expect gaps.rebuild(two_shapes, :line, 50, 1, skip_variations: true) == :too_many([shapes[0]])
  expect gaps.rebuild(two_shapes, :line, 50, 0, skip_variations: true) is :too_many([])
}

expect gaps.rebuild(two_shapes, :line, 50, max_steps: 0, skip_variations: true) is :unfinished([])

test "a circle has shapes too" {
  answer = gaps.rebuild([100, 200, 300, 400, 500, 600], :circle(1200), 5, skip_variations: true)
  expect answer is :several([first, second])
    and first.points == [0, 100, 300, 700]
    and second.points == [0, 100, 400, 600]
}

test "each shape lists its unmeasured pairs" {
  answer = gaps.rebuild([300, 500], tolerance: 5, point_count: 3, skip_variations: true)
  expect answer is :several([first, second])
    and first.points == [0, 200, 500]
    and first.unmeasured == [Pair { first: 0, second: 1, distance: 200 }]
    and second.points == [0, 300, 800]
    and second.unmeasured == [Pair { first: 0, second: 2, distance: 800 }]
}

expect gaps.rebuild([2, 2, 3, 3, 4, 5, 6, 7, 8, 10], skip_variations: true) is :only(layout)
  and layout.points == [0, 2, 4, 7, 10]

expect gaps.rebuild([100, 200, 900], tolerance: 5, skip_variations: true) is :no_fit
expect gaps.rebuild([100, 200], tolerance: 5, skip_variations: true) fails :wrong_distance_count(2)
expect gaps.rebuild([100], tolerance: -1, skip_variations: true) fails :tolerance_out_of_range(-1)

test "a single shape isn't presented as the only layout" {
  expect gaps.rebuild([10], tolerance: 1) is :several([_, _, _])
  expect gaps.rebuild([10], tolerance: 1, skip_variations: true) is :several([shape])
    and shape.points == [0, 10]
}

fn answer_to(input: Input, max_layouts: Size, max_steps: Size?, skip_variations: Bool) -> Answer {
  Input { count, distances, track, tolerance } = input
  gaps.rebuild(distances, track, tolerance, max_layouts, max_steps, count, skip_variations)
}

type Tolerance = Int where 1 <= it <= 2
type Limit = Int where 0 <= it <= 4

test "the answer is what stepping through the shapes gives, up to either limit" (
  seed: Int,
  is_circle: Bool,
  tolerance: Tolerance,
  max_layouts: Limit,
) {
  input = small_input(seed, is_circle, tolerance)
  var search = gaps.shapes(input.distances, input.track, tolerance, input.count)
  var shapes = List<Layout>(), steps = 0
  while not search.is_finished() and shapes.size <= max_layouts {
    // Trying every limit on a long search would take the square of its steps.
    if steps < 50 {
      expect answer_to(input, max_layouts, steps, true) == :unfinished(shapes)
    }

    if search.step() is some(shape) { shapes.push(shape) }
    steps += 1
  }

  expected = if shapes.size > max_layouts {
    Answer.too_many(shapes[..max_layouts])
  } else if shapes.is_empty() {
    Answer.no_fit
  } else {
    Answer.several(shapes)
  }

  expect answer_to(input, max_layouts, steps, true) == expected
  expect answer_to(input, max_layouts, none, true) == expected
}

test "all of the shapes stand for all of the model's layouts" (
  seed: Int,
  is_circle: Bool,
  tolerance: Tolerance,
) {
  input = small_input(seed, is_circle, tolerance)
  fitting = model.fitting(input.count, input.distances, input.track, tolerance)
  match answer_to(input, fitting.size, none, true) {
    :no_fit => expect fitting.is_empty()
    :several(shapes) =>
      expect fitting.all(points => has_shape(shapes, points, input.track, tolerance))
    :only(_) | :too_many(_) | :unfinished(_) => panic("the limits leave room for every shape")
  }
}

test "without a tolerance, the option changes nothing" (
  seed: Int,
  is_circle: Bool,
  max_layouts: Limit,
  max_steps: u8?,
) {
  input = small_input(seed, is_circle, 0)
  limit = max_steps.map(most => Size(most))
  expect answer_to(input, max_layouts, limit, true) == answer_to(input, max_layouts, limit, false)
}

test "a gel of ten points, measured within 5, gives all of its shapes" {
  var rng = random.new(each(0..120))
  points = model.scatter(10, 10_000, edit rng)
  bands = model.measure_noisily(points, :line, 5, edit rng)
  expect gaps.rebuild(bands, :line, 5, max_steps: 1000, skip_variations: true) is :several(shapes)
    and has_shape(shapes, points, :line, 5)
}
