import gaps { Layout, Track }
import random
import ./helpers { Input, has_shape, small_input, stands_for }
import ./model

test "two different shapes aren't buried under the variations of either" {
  distances = model.measure([0, 1000, 4000, 10_000, 12_000, 17_000], :line)
  expect gaps.shapes(distances, :line, 50).map(layout => layout.points).sorted()
    == [[0, 1000, 4000, 10_000, 12_000, 17_000], [0, 1000, 8000, 11_000, 13_000, 17_000]]
}

fn expect_model_shapes(shapes: [Layout], input: Input) {
  Input { count, distances, track, tolerance } = input
  fitting = model.fitting(count, distances, track, tolerance)
  expect shapes.all(shape => fitting.has(shape.points))
  for points in fitting {
    similar = shapes.count(shape => stands_for(shape, points, track, tolerance))
    expect if shapes.any(shape => shape.points == points) { similar == 1 } else { similar >= 1 }
  }
}

test "each layout that fits is similar to a shape, and no two shapes are" (
  seed: Int,
  is_circle: Bool,
) {
  var rng = random.new(seed)
  count = rng.between(1, 5)
  size = rng.between(count, 44 - 4 * count)
  track = if is_circle { Track.circle(size) } else { Track.line }
  tolerance = rng.between(0, 2)
  distances =
    model.measure_noisily(model.scatter(count, size, edit rng), track, tolerance, edit rng)
  shapes = gaps.shapes(distances, track, tolerance).list()
  expect_model_shapes(shapes, Input { count, distances, track, tolerance })
}

test "each layout of a short list is similar to a shape, and no two shapes are" (
  seed: Int,
  is_circle: Bool,
) {
  input = small_input(seed, is_circle, each(0..=2), is_short: true)
  shapes = gaps.shapes(input.distances, input.track, input.tolerance, input.count).list()
  expect_model_shapes(shapes, input)
}

// The distances are 3, 5, 8 and 5, 8, 12. But the last point is 13 ahead, and 12 only going back.
test "on a circle, a variation is measured the same way around" {
  expect gaps.shapes([3, 6, 10], :circle(25), 2).map(layout => layout.points)
    == [[0, 3, 8], [0, 5, 13]]
}

// These are too large for the model, but the search that keeps variations is proved to miss
// nothing.
test "each layout of six to eight points is similar to a shape" {
  set_time_limit(120s)
  var rng = random.new(each(0..40))
  count = rng.between(6, 8)
  track = [Track.line, Track.circle(400), Track.circle(2000)][rng.below(3)]
  spacing = [1, 20][rng.below(2)]
  points = model.scatter(count, 400 / spacing, edit rng).map(at => at * spacing)
  distances = model.measure_partly(points, track, 1, rng.between(0, 4), edit rng)
  shapes = gaps.shapes(distances, track, 1, count).list()
  for layout in gaps.layouts(distances, track, 1, count) {
    expect has_shape(shapes, layout.points, track, 1)
  }
}
