// What the tests share, apart from the model. Unlike the model, these call the package.

import gaps { Layout, Search, Track }
import random
import ./model

pub const max_length = 1_000_000_000_000_000_000

// Returns the points of every layout that fits, in dictionary order.
pub fn found(
  distances: [Int],
  track: Track = :line,
  tolerance: Int = 0,
  point_count: Int? = none,
) -> List<List<Int>> {
  gaps.layouts(distances, track, tolerance, point_count).map(layout => layout.points).sorted()
}

// Whether the points, in any order and orientation, are this shape or a variation on it.
pub fn stands_for(shape: Layout, points: [Int], track: Track, tolerance: Int) -> Bool {
  model.is_similar(shape.points, points, track, 2 * tolerance)
}

pub fn has_shape(shapes: [Layout], points: [Int], track: Track, tolerance: Int) -> Bool {
  shapes.any(shape => stands_for(shape, points, track, tolerance))
}

// Steps until the search is finished or has taken `max_steps`, and returns what each step gave.
pub fn take_steps(edit search: Search, max_steps: Int) -> List<Layout?> {
  var steps = List<Layout?>()
  while not search.is_finished() and steps.size < max_steps { steps.push(search.step()) }
  steps
}

// Returns all that the search yields, and expects that to take no more than `max_steps`.
pub fn finish(take search: Search, max_steps: Int) -> List<Layout> {
  steps = take_steps(edit search, max_steps)
  expect search.is_finished()
  steps.filter_map(step => step)
}

pub data Input { count: Int, distances: List<Int>, track: Track, tolerance: Int }

// Returns an input that's small enough for the model, and lacks a distance if `is_short`. Otherwise
// it may or may not. The noise is sometimes more than the tolerance, so that nothing may fit.
pub fn small_input(seed: Int, is_circle: Bool, tolerance: Int, is_short: Bool = false) -> Input {
  var rng = random.new(seed)
  count = rng.between(if is_short { 3 } else { 1 }, if is_circle { 6 } else { 5 })
  size = rng.between(count, if is_circle { 42 - 4 * count } else { 33 - 5 * count })
  track = if is_circle { Track.circle(size) } else { Track.line }
  noise = rng.between(0, tolerance + 2)
  missing = rng.between(Int(is_short), max(count - 2, 0))
  points = model.scatter(count, size, edit rng)
  distances = model.measure_partly(points, track, noise, missing, edit rng)
  Input { count, distances, track, tolerance }
}
