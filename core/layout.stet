// Decides whether some points fit the measurements, and says which pair gave which distance. Every
// layout that a caller gets is made here, whichever search proposed its points.

part proofs/layout

import ./distances { distances_from, distances_of, fits, pairs_at }
import ./measurements { Measurements }
import ./track { Track }

// Two points, by their indexes in a layout, and how far apart they are in it. `first < second`.
pub data Pair { first: Int, second: Int, distance: Int }

// The points ascend from 0. `pairs[k]` is the pair that explains the caller's `distances[k]`.
pub data Layout { points: List<Int>, pairs: List<Pair> }

// Returns the layout of these points, or none if they don't fit.
pub fn fit(points: [Int], measured: Measurements) -> Layout? {
  require measured.track.holds(points)
  claim if result is some(layout) {
    layout.points == points
      and explains(layout, measured.distances, measured.track, measured.tolerance)
  }

  // If any pairing is within the tolerance, so is the one that pairs both lists in sorted order.
  by_distance = all_pairs(points, measured.track).sorted_by(pair => pair.distance)
  if by_distance.size != measured.distances.size { return none }
  pairs = in_order_of(measured.distances, by_distance)
  for k, pair in pairs {
    if (pair.distance - measured.distances[k]).abs() > measured.tolerance { return none }
  }

  Layout { points, pairs }
}

fn all_pairs(points: [Int], track: Track) -> List<Pair> {
  require track.holds(points)

  claim has_each_pair_once(result, points, track)

  var pairs = List<Pair>()
  for second in 0..points.size {
    for first in 0..second {
      invariant every pair in pairs {
        is_pair_of(pair, points, track) and (pair.second, pair.first) < (second, first)
      }

      invariant every j in 0..second {
        every i in 0..j { uses_of(pairs, i, j) == 1 }
      }

      invariant every i in 0..first { uses_of(pairs, i, second) == 1 }

      pairs.push(Pair { first, second, distance: track.distance(points[second] - points[first]) })
    }
  }

  pairs
}

// Puts the first pair where the smallest distance is, the second where the next one is, and so on.
fn in_order_of(distances: [Int], pairs: [Pair]) -> List<Pair> {
  require pairs.size == distances.size
  claim is_permutation(result, pairs)

  places = List.filled_by(distances.size, k => k).sorted_by(k => distances[k])
  placed = List.filled_by(pairs.size, rank => (places[rank], pairs[rank]))
  placed.sorted_by(entry => entry.0).map(entry => entry.1)
}

// Whether the layout pairs the distances and its pairs of points one to one, within the tolerance.
pub spec fn explains(layout: Layout, distances: [Int], track: Track, tolerance: Int) -> Bool {
  track.can_hold(layout.points)
    and has_each_pair_once(layout.pairs, layout.points, track)
    and layout.pairs.size == distances.size
    and every k, pair in layout.pairs { -tolerance <= pair.distance - distances[k] <= tolerance }
}

spec fn has_each_pair_once(pairs: [Pair], points: [Int], track: Track) -> Bool {
  (every pair in pairs { is_pair_of(pair, points, track) }) and every j in 0..points.size {
    every i in 0..j { uses_of(pairs, i, j) == 1 }
  }
}

spec fn uses_of(pairs: [Pair], first: Int, second: Int) -> Int {
  pairs.count(pair => pair.first == first and pair.second == second)
}

// Whether the pair names two of the points, and holds their real distance.
spec fn is_pair_of(pair: Pair, points: [Int], track: Track) -> Bool {
  0 <= pair.first < pair.second < points.size
    and pair.distance == track.between(points[pair.first], points[pair.second])
}
