// The claims cover only the calls that return, so these test that a search gets somewhere.

import gaps { Track }
import random { Rng }
import ./helpers { finish, has_shape, max_length, take_steps }
import ./model

// Returns positions that are at or next to round numbers, so that many distances nearly tie.
fn near_round_numbers(count: Int, size: Int, edit rng: Rng) -> List<Int> {
  parts = rng.between(3, 10)
  var points = Set<Int>()
  while points.size < count {
    points.add((size / parts * rng.below(parts) + rng.between(-2, 2)).floor_mod(size))
  }

  points.keys()
}

// Most readings are off by all that the tolerance allows, which leaves the points little room.
fn measure_badly(points: [Int], track: Track, tolerance: Int, edit rng: Rng) -> List<Int> {
  model.measure(points, track).map(distance => {
    error = [-tolerance, tolerance, rng.between(-tolerance, tolerance)][rng.below(3)]
    (distance + error).clamp(0, max_length)
  })
}

fn expect_found_soon(points: [Int], distances: [Int], track: Track, tolerance: Int) {
  max_steps = 100_000
  answer = gaps.rebuild(distances, track, tolerance, 20, max_steps, points.size)
  expect answer is :only(_) | :several(_) | :too_many(_)

  shapes = finish(gaps.shapes(distances, track, tolerance, points.size), max_steps)
  expect has_shape(shapes, points, track, tolerance)
}

test "a few points take few steps, however large the numbers are" (seed: Int, is_circle: Bool) {
  var rng = random.new(seed)
  size = 10.pow(rng.between(9, 18))
  track = if is_circle { Track.circle(size) } else { Track.line }
  for count in 2..=5 {
    points = near_round_numbers(count, size, edit rng)
    for tolerance in [1, size / 100, size / 20, size / 10, size / 4, size] {
      expect_found_soon(points, measure_badly(points, track, tolerance, edit rng), track, tolerance)
    }
  }
}

test "a few points take few steps with distances missing, however large the numbers are" (
  seed: Int,
  is_circle: Bool,
) {
  var rng = random.new(seed)
  size = 10.pow(rng.between(9, 18))
  track = if is_circle { Track.circle(size) } else { Track.line }
  for count in 3..=5 {
    points = near_round_numbers(count, size, edit rng)
    for tolerance in [0, 1, size / 100, size / 20, size / 10, size / 4, size] {
      var distances = measure_badly(points, track, tolerance, edit rng)
      rng.shuffle(edit distances)
      expect_found_soon(points, distances[rng.between(1, count - 2)..], track, tolerance)
    }
  }
}

test "a search of 200 noisy points stops soon after its one step" {
  var rng = random.new(1)
  points = model.scatter(200, 1_000_000_000, edit rng)
  distances = model.measure_noisily(points, :line, 10, edit rng)
  expect gaps.rebuild(distances, :line, 10, max_steps: 1) is :unfinished([])
}

// Slow steps would go over stet's limit on a test's work, which is counted and not timed.
test "no search of a complete list hides a long job in a step" {
  size = each(1_000_000, 1_000_000_000)
  track = each(Track.line, Track.circle(size))
  tolerance = each(0, 1)
  var rng = random.new(1)
  distances = model.measure_noisily(model.scatter(250, size, edit rng), track, tolerance, edit rng)
  expect gaps.rebuild(distances, track, tolerance, max_steps: 5) is not :no_fit
}

test "no search with distances missing hides a long job in a step" {
  size = each(1_000_000, 1_000_000_000)
  track = each(Track.line, Track.circle(size))
  (tolerance, missing) = each((0, 1), (1, 3), (0, 248), (1, 248))
  var rng = random.new(1)
  points = model.scatter(250, size, edit rng)
  distances = model.measure_partly(points, track, tolerance, missing, edit rng)
  expect gaps.rebuild(distances, track, tolerance, max_steps: 5, point_count: 250) is :unfinished(_)
}

type Extreme = Int where 0 <= it < 6

fn extreme(pick: Extreme) -> Int {
  [1, 2, max_length / 3, max_length / 2, max_length - 1, max_length][pick]
}

test "the largest numbers don't overflow in a complete list" (
  picks: [Extreme; 12],
  is_circle: Bool,
) {
  numbers = picks.map(extreme)
  track = if is_circle { Track.circle(numbers[10]) } else { Track.line }
  _ = gaps.rebuild(numbers[..10], track, numbers[11], max_steps: 100)
}

test "the largest numbers don't overflow with distances missing" (
  picks: [Extreme; 13],
  is_circle: Bool,
) {
  numbers = picks.map(extreme)
  track = if is_circle { Track.circle(numbers[11]) } else { Track.line }
  for (count, size) in [(3, 2), (4, 4), (5, 7), (5, 9), (6, 11)] {
    _ = gaps.rebuild(numbers[..size], track, numbers[12], max_steps: 100, point_count: count)
    var shapes = gaps.shapes(numbers[..size], track, numbers[12], count)
    _ = take_steps(edit shapes, 100)
  }
}
