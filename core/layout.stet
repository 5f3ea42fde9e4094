// Decides whether some points fit the measurements, and says which pair gave which distance. Every
// layout that a caller gets is made here, whichever search proposed its points.

part proofs/layout

import ./distances { Ordering, distances_from, distances_of, fits, is_within, pairs_at }
import ./measurements { Measurements }
import ./track { Track }
import ./unmeasured { best_to_leave_out }

// Two points, by their indexes in a layout, and how far apart they are in it. `first < second`.
pub data Pair { first: Int, second: Int, distance: Int }

// The points ascend from 0. `pairs[k]` is the pair that explains the caller's `distances[k]`. The
// pairs that explain none are `unmeasured`, in order of their first point and then their second.
pub data Layout { points: List<Int>, pairs: List<Pair>, unmeasured: List<Pair> = [] }

// Returns the layout of these points, or none if they don't fit.
pub fn fit(points: [Int], measured: Measurements) -> Layout? {
  require measured.track.holds(points)
  claim if result is some(layout) {
    layout.points == points and is_solution(layout, measured) and is_in_order(layout.unmeasured)
  }

  claim if result is not none { points.size == measured.point_count }

  if points.size != measured.point_count { return none }

  // If any pairing is within the tolerance, so is one that pairs both lists in sorted order.
  var by_distance = all_pairs(points, measured.track).sorted_by(pair => pair.distance)
  var unmeasured = List<Pair>()
  if measured.missing > 0 {
    actual = by_distance.map(pair => pair.distance)
    left_out = try best_to_leave_out(actual, measured.distances.sorted(), measured.tolerance)
    for index in left_out {
      invariant has_each_pair_once(by_distance + unmeasured, points, measured.track)

      unmeasured.push(by_distance.remove(index))
    }

    unmeasured.sort_by(pair => (pair.first, pair.second))
  }

  pairs = in_order_of(measured.distances, by_distance)
  for k, pair in pairs {
    if (pair.distance - measured.distances[k]).abs() > measured.tolerance { return none }
  }

  Layout { points, pairs, unmeasured }
}

fn all_pairs(points: [Int], track: Track) -> List<Pair> {
  require track.holds(points)

  claim has_each_pair_once(result, points, track)

  var pairs = List<Pair>()
  for second in 0..points.size {
    for first in 0..second {
      invariant every pair in pairs {
        is_pair_of(pair, points, track) and (pair.second, pair.first) < (second, first)
      }

      invariant every j in 0..second {
        every i in 0..j { uses_of(pairs, i, j) == 1 }
      }

      invariant every i in 0..first { uses_of(pairs, i, second) == 1 }

      pairs.push(Pair { first, second, distance: track.distance(points[second] - points[first]) })
    }
  }

  pairs
}

// Puts the first pair where the smallest distance is, the second where the next one is, and so on.
fn in_order_of(distances: [Int], pairs: [Pair]) -> List<Pair> {
  require pairs.size == distances.size
  claim is_permutation(result, pairs)

  places = List.filled_by(distances.size, k => k).sorted_by(k => distances[k])
  placed = List.filled_by(pairs.size, rank => (places[rank], pairs[rank]))
  placed.sorted_by(entry => entry.0).map(entry => entry.1)
}

// Whether each distance has its own pair of the layout's points, within the tolerance, and each
// other pair is listed as unmeasured. There can be others only if the count of points was stated.
pub spec fn explains(
  layout: Layout,
  distances: [Int],
  track: Track,
  tolerance: Int,
  point_count: Int?,
) -> Bool {
  track.can_hold(layout.points)
    and (if point_count is some(count) {
      layout.points.size == count
    } else {
      layout.unmeasured.is_empty()
    })
    and has_each_pair_once(layout.pairs + layout.unmeasured, layout.points, track)
    and layout.pairs.size == distances.size
    and every k, pair in layout.pairs { -tolerance <= pair.distance - distances[k] <= tolerance }
}

pub spec fn is_solution(layout: Layout, measured: Measurements) -> Bool {
  explains(layout, measured.distances, measured.track, measured.tolerance, measured.stated_count)
}

pub spec fn is_in_order(pairs: [Pair]) -> Bool {
  every j in 0..pairs.size {
    every i in 0..j {
      (pairs[i].first, pairs[i].second) <= (pairs[j].first, pairs[j].second)
    }
  }
}

spec fn has_each_pair_once(pairs: [Pair], points: [Int], track: Track) -> Bool {
  (every pair in pairs { is_pair_of(pair, points, track) }) and every j in 0..points.size {
    every i in 0..j { uses_of(pairs, i, j) == 1 }
  }
}

spec fn uses_of(pairs: [Pair], first: Int, second: Int) -> Int {
  pairs.count(pair => pair.first == first and pair.second == second)
}

// Whether the pair names two of the points, and holds their real distance.
spec fn is_pair_of(pair: Pair, points: [Int], track: Track) -> Bool {
  0 <= pair.first < pair.second < points.size
    and pair.distance == track.between(points[pair.first], points[pair.second])
}
