// The check that every design has to pass, however it was found.

part proofs/distinct

import ../core/distances { distances_from, distances_of, orientation_keeps_distances }
import ../core/measurements { is_pair_count }
import ../core/symmetry { is_orientation_of, orientation_stays_on_track }
import ../core/track { Track }

pub fn has_no_repeats(points: [Int], track: Track) -> Bool {
  require track.holds(points)

  claim if result { distances_all_differ(points, track) }

  var is_used = List.filled(points[points.size - 1] + 1, false)
  for second in 0..points.size {
    for first in 0..second {
      invariant is_checked_before(first, second, is_used, points, track)

      distance = track.distance(points[second] - points[first])
      if is_used[distance] { return false }
      is_used[distance] = true
    }
  }

  true
}

pub spec fn is_design(points: [Int], point_count: Int, track: Track) -> Bool {
  points.size == point_count and track.can_hold(points) and distances_all_differ(points, track)
}

pub spec fn distances_all_differ(points: [Int], track: Track) -> Bool {
  every second in 0..points.size {
    every first in 0..second { differs_from_earlier_pairs(first, second, points, track) }
  }
}

spec fn differs_from_earlier_pairs(first: Int, second: Int, points: [Int], track: Track) -> Bool {
  0 <= first < second < points.size and every j in 0..=second {
    every i in 0..j {
      if j < second or i < first {
        track.between(points[i], points[j]) != track.between(points[first], points[second])
      }
    }
  }
}

spec fn is_checked_before(
  first: Int,
  second: Int,
  is_used: [Bool],
  points: [Int],
  track: Track,
) -> Bool {
  every j in 0..points.size {
    every i in 0..j {
      if (j, i) < (second, first) {
        is_used.get(track.between(points[i], points[j])) == true
          and differs_from_earlier_pairs(i, j, points, track)
      }
    }
  }
}

expect has_no_repeats([0, 1, 4, 6], :line) and not has_no_repeats([0, 1, 4, 5], :line)
expect has_no_repeats([0, 1, 4, 6], :circle(12)) and not has_no_repeats([0, 1, 4, 6], :circle(11))
