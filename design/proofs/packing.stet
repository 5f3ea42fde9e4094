// The search goes through the tidy designs in dictionary order, and skips none of them.

part of packing

spec fn Packing.has_goal_of(self, other: Packing) -> Bool {
  @track == other.track and @point_count == other.point_count and @room == other.room
}

// Whether each used distance is between two of the points.
spec fn Packing.is_consistent(self) -> Bool {
  @points.first() == 0
    and ascends(@points)
    and every distance, is_used in @is_used { not is_used or has_pair(@points, distance, @track) }
}

// The same, while `position` has taken its distances to the points from index `first` on.
spec fn Packing.is_trying(self, position: Int, first: Int) -> Bool {
  @points.first() == 0
    and ascends(@points)
    and position > @points[@points.size - 1]
    and every distance, is_used in @is_used {
      not is_used
        or has_pair(@points, distance, @track)
        or any i in max(first, 0)..@points.size { @track.between(@points[i], position) == distance }
    }
}

spec fn has_pair(points: [Int], distance: Int, track: Track) -> Bool {
  any j in 0..points.size {
    any i in 0..j { track.between(points[i], points[j]) == distance }
  }
}

spec fn Packing.is_seeking(self, layout: [Int]) -> Bool {
  is_tidy(layout, @track, @point_count, @room)
}

// If the layout is sought and starts with the points so far, this is its next point.
spec fn Packing.next_point(self, layout: [Int]) -> Int? {
  if @is_seeking(layout) and @points.is_prefix_of(layout) { layout.get(@points.size) } else { none }
}

spec fn Packing.closes_wider_than(self, gap: Int, layout: [Int]) -> Bool {
  if @track is :circle(_) and layout.last() is some(last) { gap < @room - last }
}

// Whether the layout is a design in the room, turned in the way that `farthest_position` expects.
spec fn is_tidy(layout: [Int], track: Track, point_count: Int, room: Int) -> Bool {
  is_design(layout, point_count, track)
    and layout[point_count - 1] <= room
    and 2 * layout[(point_count - 1) / 2] <= room
    and if track is :circle(around) { around == room and closes_with_largest_gap(layout, around) }
}

spec fn closes_with_largest_gap(layout: [Int], around: Int) -> Bool {
  every i in 0..layout.size {
    gap_after(i, layout, around) <= gap_after(layout.size - 1, layout, around)
  }
}

// Whether the layout is no earlier in dictionary order than the points followed by `start`.
spec fn is_ahead(layout: [Int], points: [Int], start: Int) -> Bool {
  if points.is_prefix_of(layout) { return (layout.get(points.size) else start) >= start }
  any k in 1..min(points.size, layout.size) { layout[..k] == points[..k] and layout[k] > points[k] }
}

proof fn next_distance_is_new(packing: Packing, layout: [Int], at: Int) {
  spec (points, track) = (packing.points, packing.track)

  require 0 <= at < points.size

  claim if packing.next_point(layout) is some(next) {
    distance = track.between(points[at], next)
    not has_pair(points, distance, track)
      and every i in at + 1..points.size { track.between(points[i], next) != distance }
  }
}

spec fn gaps_from(index: Int, layout: [Int]) -> [Int] {
  opaque

  require 0 <= index < layout.size
  claim result.size == layout.size - 1 - index
  claim every k, gap in result { gap == layout[index + k + 1] - layout[index + k] }

  range_list(index, layout.size - 1).map(i => (layout.get(i + 1) else 0) - (layout.get(i) else 0))
}

// Whether `count` of the gaps are wider than `width`, one is at least that wide, and the others add
// up to `total` or more.
spec fn take_at_least(gaps: [Int], total: Int, count: Int, width: Int) -> Bool {
  0 <= count <= gaps.count(gap => gap > width)
    and total + count * width <= gaps.sum(gap => min(gap, width))
    and (width == 0 or any gap in gaps { gap >= width })
}

proof fn one_more_length(gaps: [Int], width: Int) {
  spec wider = gaps.count(gap => gap > width)
  claim gaps.sum(gap => min(gap, width + 1)) == gaps.sum(gap => min(gap, width)) + wider
  claim gaps.count(gap => gap > width + 1) == wider - gaps.count_of(width + 1)
  claim if gaps.all_distinct(gap => gap) { gaps.count_of(width + 1) <= 1 }
}

proof fn later_gaps_are_new(packing: Packing, layout: [Int], width: Int) {
  require packing.is_consistent(), packing.next_point(layout) is not none

  spec gaps = gaps_from(packing.points.size, layout)
  claim gaps.all_distinct(gap => gap)
  claim if packing.is_used.get(width) == true { not gaps.has(width) }

  prove every k, gap in gaps {
    at = packing.points.size + k
    packing.track.between(layout[at], layout[at + 1]) == packing.track.between(0, gap)
  }
}

proof fn gaps_add_up(index: Int, layout: [Int], width: Int) {
  require 0 <= index < layout.size
  decreases layout.size - index
  claim gaps_from(index, layout).sum(gap => min(gap, width))
    <= layout[layout.size - 1] - layout[index]

  if index + 1 < layout.size { gaps_add_up(index + 1, layout, width) }
}

proof fn closing_gap_is_largest(layout: [Int], track: Track, point_count: Int, room: Int) {
  require is_tidy(layout, track, point_count, room)

  spec last = point_count - 1
  claim every i in 0..last {
    if track is :circle(_) and point_count >= 3 { layout[i + 1] - layout[i] < room - layout[last] }
  } by {
    prove track.between(layout[i], layout[i + 1]) != track.between(layout[0], layout[last])
  }
}

proof fn some_design_is_tidy(track: Track, point_count: Int, room: Size) {
  require if track is :circle(around) { around == room }
  claim if has_room(track, point_count, room) {
    any layout: List<Int> { is_tidy(layout, track, point_count, room) }
  }

  prove every points: List<Int> {
    if is_design(points, point_count, track) and points[point_count - 1] <= room {
      any layout: List<Int> { is_tidy(layout, track, point_count, room) }
    }
  } by {
    if track is :circle(around) {
      start = index_after(largest_gap(points, point_count, around), 1, point_count)
      rotation = rotation_of(points, start, around)
      rotation_shifts_gaps(points, start, around)
      prove closes_with_largest_gap(rotation, around)
      orientation_is_design(rotation, points, point_count, track)
      it_or_its_mirror_is_tidy(rotation, track, point_count, room)
    } else {
      // A line can only be mirrored.
      it_or_its_mirror_is_tidy(points, track, point_count, room)
    }
  }
}

proof fn it_or_its_mirror_is_tidy(points: [Int], track: Track, point_count: Int, room: Int) {
  require is_design(points, point_count, track), points[point_count - 1] <= room
  require if track is :circle(around) { around == room and closes_with_largest_gap(points, around) }
  claim is_tidy(points, track, point_count, room)
    or is_tidy(mirror_of(points), track, point_count, room)

  prove rotation_of(points, 0, room) == points

  orientation_is_design(mirror_of(points), points, point_count, track)
  mirror_reverses_gaps(points, room)
}

// Which of the first `count` gaps is the largest.
spec fn largest_gap(layout: [Int], count: Int, around: Int) -> Int {
  decreases count
  claim 0 <= result < max(count, 1)
  claim every i in 0..count {
    gap_after(i, layout, around) <= gap_after(result, layout, around)
  }

  if count <= 1 { return 0 }
  best = largest_gap(layout, count - 1, around)
  if gap_after(best, layout, around) >= gap_after(count - 1, layout, around) {
    best
  } else {
    count - 1
  }
}
