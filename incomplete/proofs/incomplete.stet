// Which layouts the search looks for, and why every layout can be turned into one of those.

part of incomplete

spec fn IncompleteSearch.is_seeking(self, layout: [Int]) -> Bool {
  @covered.is_empty()
    and fits(layout, @measured)
    and layout.first() == 0
    and starts_as_searched(layout, @measured)
    and lengths_of(@arcs, layout) == distances_of(layout, :line)
}

pub proof fn some_orientation_starts_as_searched(layout: List<Int>, measured: Measurements) {
  spec track = measured.track

  require fits(layout, measured), measured.missing > 0

  claim any turned: List<Int> {
    is_orientation_of(turned, layout, track) and starts_as_searched(turned, measured)
  }

  if track is :line {
    // A line is turned as it is for the tolerant search.
    some_orientation_has_ordered_gaps(layout, track)
  } else if measured.distances.max() is some(largest) {
    reading_has_pair(largest, layout, measured)
    prove every j in 0..layout.size {
      every i in 0..j {
        if is_read_as(largest, layout[i], layout[j], measured) {
          any turned: List<Int> {
            is_orientation_of(turned, layout, track) and starts_as_searched(turned, measured)
          }
        }
      }
    } by {
      circle_can_start_at_reading(i, j, largest, layout, measured)
    }
  }
}

spec fn is_read_as(given: Int, a: Int, b: Int, measured: Measurements) -> Bool {
  -measured.tolerance <= measured.track.between(a, b) - given <= measured.tolerance
}

proof fn reading_has_pair(given: Int, layout: [Int], measured: Measurements) {
  require fits(layout, measured), measured.distances.has(given)
  claim any j in 0..layout.size {
    any i in 0..j { is_read_as(given, layout[i], layout[j], measured) }
  }

  if measured.distances.find_where(distance => distance == given) is some(k) {
    prove every order: Ordering {
      if is_permutation(order.distances, distances_of(layout, measured.track))
          and is_within(order.distances, measured) {
        any j in 0..layout.size {
          any i in 0..j { is_read_as(given, layout[i], layout[j], measured) }
        }
      }
    } by {
      missing_pair_has_point([], layout, order.distances[k], measured.track)
    }
  }
}

proof fn circle_can_start_at_reading(
  i: Int,
  j: Int,
  largest: Int,
  layout: List<Int>,
  measured: Measurements,
) {
  spec track = measured.track

  require track is :circle(_), track.can_hold(layout), 0 <= i < j < layout.size
  require measured.distances.max() == largest, is_read_as(largest, layout[i], layout[j], measured)

  claim any turned: List<Int> {
    is_orientation_of(turned, layout, track) and starts_as_searched(turned, measured)
  }

  if track is :circle(around) {
    (start, end) = if 2 * (layout[j] - layout[i]) <= around {
      (i, j - i)
    } else {
      (j, layout.size - j + i)
    }

    rotation = rotation_of(layout, start, around)
    orientation_stays_on_track(rotation, layout, track)
    prove rotation[0] == 0 and rotation[end] == track.between(layout[i], layout[j])
    prove can_be_sketched(rotation, measured)
  }
}

proof fn line_can_be_sketched(layout: [Int], measured: Measurements) {
  require fits(layout, measured), measured.track is :line
  claim can_be_sketched(layout, measured)

  if measured.distances.max() is some(largest) { reading_has_pair(largest, layout, measured) }
}
