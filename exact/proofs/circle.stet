// Which layouts a branch stands for, and why every solution has a rotation in the first branch.

part of circle

spec fn CircleSearch.is_seeking(self, layout: [Int]) -> Bool {
  @partial.track == :circle(@circumference)
    and @partial.is_solved_by(layout)
    and layout.size == @point_count
}

spec fn CircleSearch.is_exploring(self, open: [Int], layout: [Int]) -> Bool {
  @is_seeking(layout)
    and is_part_of(@partial.points, layout)
    and is_open_to(open, @partial.points, layout)
}

spec fn leads_to(branch: Branch, placed: [Int], layout: [Int]) -> Bool {
  0 <= branch.depth <= placed.size
    and is_part_of(placed[..branch.depth], layout)
    and is_open_to(branch.open, placed[..branch.depth], layout)
}

spec fn is_open_to(open: [Int], placed: [Int], layout: [Int]) -> Bool {
  every point in layout { placed.has(point) or open.has(point) }
}

// Whether one of the starts is this far from one of the ends, in either direction.
spec fn spans(distance: Int, starts: [Int], ends: [Int], circumference: Int) -> Bool {
  circumference > 0 and any start in starts {
    ends.has((start + distance) % circumference)
      or ends.has((start + circumference - distance) % circumference)
  }
}

proof fn largest_has_open_end(
  largest: Int,
  placed: [Int],
  open: [Int],
  layout: [Int],
  circumference: Int,
) {
  spec track = Track.circle(circumference)

  require track.can_hold(layout), is_open_to(open, placed, layout)
  require is_largest_missing(largest, placed, layout, track)

  claim spans(largest, placed, open, circumference) or spans(largest, open, open, circumference)

  prove every start in layout {
    every end in layout {
      if track.between(end, start) == largest {
        end == (start + largest) % circumference
          or end == (start + circumference - largest) % circumference
      }
    }
  }
}

proof fn distance_is_short(layout: [Int], distances: [Int], distance: Int, circumference: Int) {
  spec track = Track.circle(circumference)

  require has_exactly(layout, distances, track), distances.has(distance)

  claim 0 < 2 * distance <= circumference
  claim any j in 0..layout.size {
    any i in 0..j { track.between(layout[i], layout[j]) == distance }
  }

  missing_pair_has_point([], layout, distance, track)
}

proof fn points_are_at_distances(layout: [Int], distances: [Int], circumference: Int) {
  spec track = Track.circle(circumference)

  require has_exactly(layout, distances, track)

  claim every point in layout {
    point == 0 or distances.has(point) or distances.has(circumference - point)
  } by {
    missing_point_has_pair([], layout, point, 0, track)
  }
}

pub proof fn some_rotation_is_anchored(layout: List<Int>, distances: [Int], circumference: Int) {
  spec track = Track.circle(circumference)

  require has_exactly(layout, distances, track), circumference <= Int.max_value()

  claim any turned: List<Int> {
    is_orientation_of(turned, layout, track) and is_anchored(turned, distances, circumference)
  }

  if distances.max() is some(largest) {
    distance_is_short(layout, distances, largest, circumference)
    prove every j in 0..layout.size {
      every i in 0..j {
        if track.between(layout[i], layout[j]) == largest {
          any turned: List<Int> {
            is_orientation_of(turned, layout, track)
              and is_anchored(turned, distances, circumference)
          }
        }
      }
    } by {
      (start, end) = if layout[j] - layout[i] == largest {
        (i, j - i)
      } else {
        (j, layout.size - j + i)
      }

      rotation = rotation_of(layout, start, circumference)
      orientation_stays_on_track(rotation, layout, track)
      orientation_keeps_distances(rotation, layout, track)
      prove is_anchored(rotation, distances, circumference)
    }
  }
}
