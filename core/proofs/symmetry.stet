// Turning a layout, any number of times, gives one of its orientations.

part of symmetry

pub proof fn is_its_own_orientation(points: [Int], track: Track) {
  require track.can_hold(points)
  claim is_orientation_of(points, points, track)
}

pub proof fn orientation_stays_on_track(other: [Int], points: [Int], track: Track) {
  require track.can_hold(points), is_orientation_of(other, points, track)
  claim track.can_hold(other) and other.size == points.size
}

pub proof fn orientations_compose(c: [Int], b: [Int], a: [Int], track: Track) {
  require a.first() == 0, is_orientation_of(c, b, track), is_orientation_of(b, a, track)
  claim is_orientation_of(c, a, track)

  if track is :circle(circumference) {
    prove every first in 0..a.size {
      every second in 0..a.size {
        if is_turn_of(b, a, first, circumference) and is_turn_of(c, b, second, circumference) {
          is_orientation_of(c, a, track)
        }
      }
    } by {
      turns_compose(c, b, a, first, second, circumference)
    }
  }
}

pub proof fn orientation_goes_both_ways(other: [Int], points: [Int], track: Track) {
  require points.first() == 0, is_orientation_of(other, points, track)
  claim is_orientation_of(points, other, track)

  if track is :circle(circumference) {
    prove every start in 0..points.size {
      if is_turn_of(other, points, start, circumference) { is_orientation_of(points, other, track) }
    } by {
      rotation = rotation_of(points, start, circumference)
      back = if start == 0 { 0 } else { points.size - start }
      prove rotation_of(rotation, back, circumference) == points
      prove mirror_of(rotation_of(mirror_of(rotation), start, circumference)) == points
    }
  }
}

proof fn turns_compose(c: [Int], b: [Int], a: [Int], first: Int, second: Int, circumference: Int) {
  require 0 <= first < a.size, 0 <= second < a.size
  require is_turn_of(b, a, first, circumference), is_turn_of(c, b, second, circumference)
  claim is_orientation_of(c, a, :circle(circumference))

  rotation = rotation_of(a, first, circumference)
  if b == rotation {
    rotations_add_up(a, first, second, circumference)
  } else {
    mirror_reverses_rotation(rotation, second, circumference)
  }
}

proof fn rotations_add_up(points: [Int], first: Int, second: Int, circumference: Int) {
  require 0 <= first < points.size, 0 <= second < points.size
  claim rotation_of(rotation_of(points, first, circumference), second, circumference)
    == rotation_of(points, index_after(first, second, points.size), circumference)
}

proof fn mirror_reverses_rotation(points: [Int], start: Int, circumference: Int) {
  require 0 <= start < points.size
  claim rotation_of(mirror_of(points), start, circumference) == mirror_of(
    rotation_of(points, index_after(0, points.size - start, points.size), circumference)
  )
}

pub proof fn rotation_shifts_gaps(points: [Int], start: Int, circumference: Int) {
  require 0 <= start < points.size
  claim every i in 0..points.size {
    gap_after(i, rotation_of(points, start, circumference), circumference)
      == gap_after(index_after(start, i, points.size), points, circumference)
  }
}

// The gap that closes the circle stays last.
pub proof fn mirror_reverses_gaps(points: [Int], circumference: Int) {
  claim every i in 0..points.size {
    gap_after(i, mirror_of(points), circumference) == gap_after(
      index_after(points.size - 1 - i, points.size - 1, points.size),
      points,
      circumference,
    )
  }
}

proof fn turn_is_undone(a: [Int], b: [Int], start: Int, circumference: Int) {
  require 0 <= start < a.size, a[0] == 0
  require comes_first(a, :circle(circumference)), comes_first(b, :circle(circumference))
  claim if is_turn_of(b, a, start, circumference) { a == b }

  rotation = rotation_of(a, start, circumference)
  back = if start == 0 { 0 } else { a.size - start }
  prove rotation_of(rotation, back, circumference) == a
  prove mirror_of(rotation_of(mirror_of(rotation), start, circumference)) == a
}

// The room between a point on a circle and the next one.
pub spec fn gap_after(index: Int, points: [Int], circumference: Int) -> Int {
  position = points.get(index) else return 0
  (points.get(index + 1) else points[0] + circumference) - position
}

pub spec fn index_after(index: Int, steps: Int, size: Int) -> Int {
  if index + steps < size { index + steps } else { index + steps - size }
}
