// The five kinds of answer, and the limits that decide among them.

import gaps { Track }
import random
import ./model

// Exactly two layouts have these distances.
const ambiguous = [1, 2, 3, 4, 5, 6, 7, 8, 9, 10, 11, 12, 13, 16, 17]

expect gaps.rebuild([3, 1, 2]) is :only(layout) and layout.points == [0, 1, 3]
expect gaps.rebuild([1, 2, 4]) is :no_fit
expect gaps.rebuild([2, 3, 4], :circle(9)) is :only(layout) and layout.points == [0, 2, 5]
expect gaps.rebuild(ambiguous) is :several([_, _])
expect gaps.rebuild([1, 2, 3, 4, 5, 6], :circle(12)) is :several([_, _])

test "a limit on layouts doesn't make one look like the only answer" {
  expect gaps.rebuild(ambiguous, max_layouts: 0) is :too_many([])
  expect gaps.rebuild(ambiguous, max_layouts: 1) is :too_many([_])
  expect gaps.rebuild(ambiguous, max_layouts: 2) is :several([_, _])
  expect gaps.rebuild([3, 1, 2], max_layouts: 1) is :only(_)
}

test "a search that's stopped at any step says so" {
  var sizes = List<Int>(), max_steps = 0
  while gaps.rebuild(ambiguous, max_steps: max_steps) is :unfinished(found) {
    sizes.push_unique(found.size)
    max_steps += 1
  }

  expect sizes == [0, 1, 2]
  expect gaps.rebuild(ambiguous, max_steps: max_steps) is :several([_, _])
}

test "the answer says how many of the model's layouts there are" (seed: Int, is_circle: Bool) {
  var rng = random.new(seed)
  count = rng.between(1, 5)
  size = rng.between(count, 16)
  track = if is_circle { Track.circle(size) } else { Track.line }
  tolerance = rng.between(0, 1)
  noise = rng.between(0, 1)
  distances = model.measure_noisily(model.scatter(count, size, edit rng), track, noise, edit rng)

  fitting = model.fitting(count, distances, track, tolerance)
  match gaps.rebuild(distances, track, tolerance, max_layouts: 4) {
    :no_fit => expect fitting.is_empty()
    :only(layout) => expect fitting == [layout.points]
    :several(all) =>
      expect 2 <= all.size <= 4 and fitting == all.map(layout => layout.points).sorted()
    :too_many(first) =>
      expect first.size == 4 < fitting.size and first.all(layout => fitting.has(layout.points))
    :unfinished(_) => panic("there's no limit on steps")
  }
}
