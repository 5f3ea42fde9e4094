// Rebuilding from a list that has distances missing.

import gaps { Layout, Pair, Track }
import random
import ./helpers { Input, found, max_length, small_input }
import ./model

fn unmeasured(layout: Layout) -> List<Int> { layout.unmeasured.map(pair => pair.distance).sorted() }

// Returns the unmeasured distances of each layout, in the order of `found`.
fn all_unmeasured(distances: [Int], track: Track, count: Int) -> List<List<Int>> {
  layouts = gaps.layouts(distances, track, point_count: count).list()
  layouts.sorted_by(layout => layout.points[..]).map(unmeasured)
}

test "the longest distance may be the one that's missing" {
  distances = [2, 2, 3, 3, 4, 5, 6, 7, 8]
  expect gaps.rebuild(distances, point_count: 5) is :only(layout)
    and layout.points == [0, 2, 4, 7, 10]
    and layout.unmeasured == [Pair { first: 0, second: 4, distance: 10 }]
  expect gaps.rebuild(distances) fails :wrong_distance_count(9)
}

test "two missing distances leave five layouts" {
  distances = [2, 3, 4, 5, 6, 7, 8, 10]
  expect found(distances, point_count: 5)
    == [[0, 2, 4, 7, 10], [0, 2, 5, 8, 12], [0, 2, 6, 7, 10], [0, 3, 5, 7, 13], [0, 3, 8, 10, 14]]
  expect all_unmeasured(distances, :line, 5) == [[2, 3], [3, 12], [1, 4], [2, 13], [11, 14]]
  expect gaps.rebuild(distances, max_layouts: 5, point_count: 5) is :several([_, _, _, _, _])
  expect gaps.rebuild(distances, max_layouts: 4, point_count: 5) is :too_many([_, _, _, _])
  expect gaps.rebuild(distances, max_steps: 1, point_count: 5) is :unfinished(_)
}

test "two distances of three points go end to end, or one inside the other" {
  expect found([3, 5], point_count: 3) == [[0, 2, 5], [0, 3, 8]]
  expect found([3, 5], :circle(12), point_count: 3) == [[0, 2, 5], [0, 3, 7]]
  expect all_unmeasured([3, 5], :circle(12), 3) == [[2], [4]]
}

test "a line may be longer than any distance that can be given" {
  expect found([max_length, max_length], point_count: 3) == [[0, max_length, 2 * max_length]]
}

test "the unmeasured pair is the one that leaves the least error" {
  (reading, pair) = each(
    (100, Pair { first: 0, second: 1, distance: 96 }),
    (97, Pair { first: 1, second: 2, distance: 100 }),
  )

  layouts = gaps.layouts([reading, 196], :line, 5, 3).filter(one => one.points == [0, 96, 196])
  expect layouts is [layout] and layout.unmeasured == [pair]
}

test "pairing the same points another way doesn't make a second layout" {
  all = found([5, 5], :line, 1, 3)
  expect all.size == 9 and all[0] == [0, 1, 5] and all[8] == [0, 6, 12]
}

expect gaps.rebuild([1, 10, 100, 1000, 10_000], point_count: 4) is :no_fit
expect gaps.rebuild([], point_count: 1) is :only(layout) and layout.points == [0]

test "stating the count of a complete list changes nothing" (seed: Int, is_circle: Bool) {
  var rng = random.new(seed)
  count = rng.between(1, 6)
  track = if is_circle { Track.circle(40) } else { Track.line }
  tolerance = rng.between(0, 1)
  distances = model.measure_noisily(model.scatter(count, 40, edit rng), track, tolerance, edit rng)
  max_steps = Size(rng.below(200))
  expect gaps.rebuild(distances, track, tolerance, 10, max_steps, count)
    == gaps.rebuild(distances, track, tolerance, 10, max_steps)

  shapes = gaps.shapes(distances, track, tolerance, count).list()
  expect shapes == gaps.shapes(distances, track, tolerance).list()
  expect shapes.all(shape => shape.unmeasured.is_empty())
}

test "any two small distances of three points give the model's layouts" {
  track = each(Track.line, Track.circle(2), Track.circle(9), Track.circle(12))
  tolerance = each(0..=3)
  for a in 0..=8 {
    for b in 0..=a {
      expect found([a, b], track, tolerance, 3) == model.fitting(3, [a, b], track, tolerance)
    }
  }
}

test "a short list gives the model's layouts" (seed: Int, is_circle: Bool) {
  Input { count, distances, track, tolerance } =
    small_input(seed, is_circle, each(0..=2), is_short: true)
  expect found(distances, track, tolerance, count)
    == model.fitting(count, distances, track, tolerance)
}

// A line may be sketched once more than three are missing, which takes six points. The exact ones
// here are, but the noisy ones have readings that run together, and so are split from the start.
// incomplete/incomplete.tests sends the same inputs through the sketches.
test "a line with four distances missing gives the model's layouts" {
  var rng = random.new(each(0..20))
  tolerance = each(0, 1)
  points = model.scatter(6, 9 - tolerance, edit rng)
  distances = model.measure_partly(points, :line, tolerance, 4, edit rng)
  expect found(distances, :line, tolerance, 6) == model.fitting(6, distances, :line, tolerance)
}

// These readings are well apart, so this noisy line is sketched.
test "a noisy line without its four shortest distances has 152 layouts, in two shapes" {
  distances = [600, 800, 900, 1000, 1300, 1400, 1700, 1800, 1900, 2200, 2300]
  expect gaps.layouts(distances, :line, 1, 6).count() == 152
  expect gaps.rebuild(distances, :line, 1, point_count: 6, skip_variations: true)
      is :several(shapes)
    and shapes.map(shape => shape.points).sorted()
      == [[0, 100, 400, 1000, 1800, 2300], [0, 100, 600, 900, 1900, 2300]]
    and shapes.all(shape => unmeasured(shape) == [100, 300, 400, 500])
}

test "the pairing has the least total error, and gives the smaller distance the closer pair" (
  seed: Int,
  is_circle: Bool,
) {
  var rng = random.new(seed)
  count = rng.between(3, 5)
  track = if is_circle { Track.circle(40) } else { Track.line }
  tolerance = rng.between(1, 4)
  missing = rng.between(1, count - 2)
  points = model.scatter(count, 40, edit rng)
  distances = model.measure_partly(points, track, tolerance, missing, edit rng)
  (:several(layouts) | :too_many(layouts)) =
    gaps.rebuild(distances, track, tolerance, 10, none, count) else return
  for layout in layouts {
    errors = List.filled_by(distances.size, k => (layout.pairs[k].distance - distances[k]).abs())
    expect model.least_error(distances, model.measure(layout.points, track), tolerance)
      == errors.sum()
    for j, larger in distances {
      for i, smaller in distances {
        expect smaller >= larger or layout.pairs[i].distance <= layout.pairs[j].distance
      }
    }
  }
}
