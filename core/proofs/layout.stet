// The points of any layout that explains the measurements are ones that the searches look for.

part of layout

pub proof fn explaining_layout_fits(layout: Layout, measured: Measurements) {
  require is_solution(layout, measured)
  claim fits(layout.points, measured)

  (pairs, points, track) = (layout.pairs + layout.unmeasured, layout.points, measured.track)
  actual = pairs.map(pair => pair.distance)
  prove every distance in actual + distances_of(points, track) {
    actual.count_of(distance) == pairs_at(distance, points, track)
  } by {
    earlier_pairs_agree(pairs, points, track, distance, points.size, 0)
    prove pairs_before(pairs, distance, points.size, 0)
      == pairs.count(pair => pair.distance == distance)
  }

  order = Ordering { distances: actual }
  prove is_permutation(order.distances, distances_of(points, track))
}

spec fn pairs_before(pairs: [Pair], distance: Int, second: Int, first: Int) -> Int {
  pairs.count(pair => pair.distance == distance and (pair.second, pair.first) < (second, first))
}

proof fn earlier_pairs_agree(
  pairs: [Pair],
  points: [Int],
  track: Track,
  distance: Int,
  second: Int,
  first: Int,
) {
  require has_each_pair_once(pairs, points, track)
  require 0 <= first <= second <= points.size, second < points.size or first == 0
  decreases (second, first)
  claim pairs_before(pairs, distance, second, first)
    == pairs_at(distance, points[..second], track)
      + distances_from(points.get(second) else 0, points[..first], track).count_of(distance)

  if first > 0 {
    earlier_pairs_agree(pairs, points, track, distance, second, first - 1)
    one_more_pair(pairs, points, track, distance, second, first - 1)
  } else if second > 0 {
    earlier_pairs_agree(pairs, points, track, distance, second - 1, second - 1)
  }
}

proof fn one_more_pair(
  pairs: [Pair],
  points: [Int],
  track: Track,
  distance: Int,
  second: Int,
  first: Int,
) {
  require 0 <= first < second < points.size, every pair in pairs { is_pair_of(pair, points, track) }
  decreases pairs.size
  claim pairs_before(pairs, distance, second, first + 1)
    == pairs_before(pairs, distance, second, first)
      + if track.between(points[first], points[second]) == distance {
        uses_of(pairs, first, second)
      } else {
        0
      }

  if pairs.size > 0 {
    one_more_pair(pairs[..pairs.size - 1], points, track, distance, second, first)
  }
}
