// What the searches' claims say about a layout that they're looking for. None of this runs.

part proofs/distances

import ./measurements { Measurements, is_pair_count }
import ./symmetry { is_orientation_of, mirror_of, orientation_stays_on_track, rotation_of }
import ./track { Track }

// Whether the points' distances can be put in an order that matches the measured ones, with the
// unmeasured ones last.
pub spec fn fits(points: [Int], measured: Measurements) -> Bool {
  opaque

  measured.track.can_hold(points) and any actual: Ordering {
    is_permutation(actual.distances, distances_of(points, measured.track))
      and is_within(actual.distances, measured)
  }
}

// A plain List would be limited to the size that code can hold.
pub spec data Ordering { distances: List<Int> }

// Like `fits`, where there's no tolerance and nothing is missing.
pub spec fn has_exactly(points: [Int], distances: [Int], track: Track) -> Bool {
  track.can_hold(points) and is_permutation(distances_of(points, track), distances)
}

pub spec fn is_within(actual: [Int], measured: Measurements) -> Bool {
  (given, tolerance) = (measured.distances, measured.tolerance)
  actual.size == given.size + measured.missing
    and every k in 0..given.size { -tolerance <= actual[k] - given[k] <= tolerance }
}

// One distance for each pair of the points, which may be in any order.
pub spec fn distances_of(points: [Int], track: Track) -> [Int] {
  opaque

  claim is_pair_count(result.size, points.size)

  last = points.last() else return []
  earlier = points[..points.size - 1]
  distances_of(earlier, track) + distances_from(last, earlier, track)
}

pub spec fn distances_from(position: Int, points: [Int], track: Track) -> [Int] {
  points.map(point => track.between(point, position))
}

// How many pairs of the points are this far apart.
pub spec fn pairs_at(distance: Int, points: [Int], track: Track) -> Int {
  distances_of(points, track).count_of(distance)
}

// Whether each of `points` is a different one of `whole`.
pub spec fn is_part_of(points: [Int], whole: [Int]) -> Bool {
  points.all_distinct(point => point) and every point in points { whole.has(point) }
}
