// A layout's mirror images and rotations are its orientations. Only the one that comes first in
// dictionary order is reported.

part proofs/symmetry

import ./track { Track }

pub fn canonical(take points: List<Int>, track: Track) -> List<Int> {
  claim comes_first(result, track)
  claim if points.first() == 0 { is_orientation_of(result, points, track) }

  spec given = points
  while earlier_orientation(points, track) is some(earlier) {
    proof if given.first() == 0 { orientations_compose(earlier, points, given, track) }
    points = earlier
  }

  points
}

fn earlier_orientation(points: [Int], track: Track) -> List<Int>? {
  claim (result is none) == comes_first(points, track)
  claim if result is some(earlier) { is_orientation_of(earlier, points, track) }

  :circle(circumference) = track else {
    mirror = mirrored(points)
    return if mirror < points { mirror } else { none }
  }

  for start in 0..points.size {
    rotation = rotated(points, start, circumference)
    if rotation < points { return rotation }
    mirror = mirrored(rotation)
    if mirror < points { return mirror }
  }

  none
}

pub fn orientations(points: [Int], track: Track) -> List<List<Int>> {
  claim every other: List<Int> {
    if is_orientation_of(other, points, track) { result.has(other) }
  }

  rotations: List<List<Int>> = match track {
    :line => [points]
    :circle(circumference) => List.filled_by(points.size, i => rotated(points, i, circumference))
  }

  rotations + rotations.map(rotation => mirrored(rotation))
}

// Returns the positions as measured backward from the last point.
fn mirrored(points: [Int]) -> List<Int> {
  claim result == mirror_of(points)

  last = points.size - 1
  List.filled_by(points.size, i => points[last] - points[last - i])
}

// Returns the positions as measured from the point at index `start`.
fn rotated(points: [Int], start: Int, circumference: Int) -> List<Int> {
  require 0 <= start < points.size
  claim result == rotation_of(points, start, circumference)

  origin = points[start]
  points[start..].map(at => at - origin) + points[..start].map(at => at - origin + circumference)
}

// Of two layouts that differ only by a mirror image or a rotation, at most one is reported.
pub proof fn only_one_orientation_is_canonical(a: [Int], b: [Int], track: Track) {
  require a.size > 0, a[0] == 0, comes_first(a, track), comes_first(b, track)
  require is_orientation_of(b, a, track)
  claim a == b

  if track is :circle(circumference) {
    prove every start in 0..a.size {
      if is_turn_of(b, a, start, circumference) { a == b }
    } by {
      turn_is_undone(a, b, start, circumference)
    }
  }
}

pub spec fn is_orientation_of(other: [Int], points: [Int], track: Track) -> Bool {
  match track {
    :line => other == points or other == mirror_of(points)
    :circle(circumference) => any start in 0..points.size {
      is_turn_of(other, points, start, circumference)
    }
  }
}

pub spec fn is_turn_of(other: [Int], points: [Int], start: Int, circumference: Int) -> Bool {
  rotation = rotation_of(points, start, circumference)
  other == rotation or other == mirror_of(rotation)
}

pub spec fn comes_first(points: [Int], track: Track) -> Bool {
  match track {
    :line => points <= mirror_of(points)
    :circle(circumference) => every start in 0..points.size {
      points <= rotation_of(points, start, circumference)
        and points <= mirror_of(rotation_of(points, start, circumference))
    }
  }
}

pub spec fn mirror_of(points: [Int]) -> [Int] {
  opaque

  claim result.size == points.size
  claim every i in 0..points.size {
    result[i] == points[points.size - 1] - points[points.size - 1 - i]
  }

  last = points.last() else return []
  points.reversed().map(at => last - at)
}

pub spec fn rotation_of(points: [Int], start: Int, circumference: Int) -> [Int] {
  opaque

  claim result.size == points.size
  claim if 0 <= start < points.size {
    every i in 0..points.size {
      result[i] + points[start]
        == if start + i < points.size {
          points[start + i]
        } else {
          points[start + i - points.size] + circumference
        }
    }
  }

  origin = points.get(start) else return points
  (points[start..] + points[..start].map(at => at + circumference)).map(at => at - origin)
}
