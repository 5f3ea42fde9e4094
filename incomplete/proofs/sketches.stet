// Which layouts a sketch stands for, and why its branch stands for all of them.

part of sketches

spec fn Sketch.has(self, layout: [Int]) -> Bool {
  any placed: List<Int> { is_drawn(layout, placed, @places, @open) }
}

spec fn Branch.has(self, layout: [Int]) -> Bool {
  any placed: List<Int> { @leads_to(layout, placed) }
}

spec fn Branch.leads_to(self, layout: [Int], placed: [Int]) -> Bool {
  is_drawn(layout, placed, @sketch.places, @candidates + @sketch.open) and any point in layout {
    not placed.has(point) and covers(@candidates, point - placed[0])
  }
}

// Whether these of the layout's points are in the places, and its others are in the open spans.
spec fn is_drawn(layout: [Int], placed: [Int], places: [Span], open: [Span]) -> Bool {
  is_part_of(placed, layout)
    and are_in(placed, places)
    and every point in layout { placed.has(point) or covers(open, point - placed[0]) }
}

spec fn are_in(placed: [Int], places: [Span]) -> Bool {
  placed.size == places.size
    and placed.size > 0
    and every i, place in places { place.has(placed[i] - placed[0]) }
}

spec fn covers(spans: [Span], position: Int) -> Bool {
  any span in spans { span.has(position) }
}

// Whether the pairs that have an unplaced point miss at most `spare` times.
spec fn can_spare(spare: Int, left: Readings, layout: [Int], placed: [Int], track: Track) -> Bool {
  ascends(layout)
    and is_part_of(placed, layout)
    and left.misses_among(layout, track) <= left.misses_among(placed, track) + spare
}

proof fn spare_is_enough(
  spare: Int,
  left: Readings,
  pairs: [Span],
  layout: [Int],
  placed: [Int],
  measured: Measurements,
) {
  require fits(layout, measured), left.are_from(measured), is_part_of(placed, layout)
  require are_inside(distances_of(placed, measured.track), pairs)
  require spare + left.distances.size + pairs.count(pair => not left.reach(pair))
    == measured.distances.size + measured.missing
  claim can_spare(spare, left, layout, placed, measured.track) and spare >= 0
  claim layout.size == measured.point_count and placed.size <= layout.size

  fitting_points_are_on_track(layout, measured)
  only_so_many_miss(left, layout, measured)
  spans_miss_no_more(left, pairs, distances_of(placed, measured.track))
  unplaced_points_complete_it(left, placed, layout, measured.track)
  misses_add_up(left, placed, unplaced_in(layout, placed), 0, measured.track)
}

proof fn misses_are_shared(
  spare: Int,
  share: Int,
  left: Readings,
  layout: [Int],
  placed: [Int],
  track: Track,
) {
  require can_spare(spare, left, layout, placed, track), placed.size < layout.size
  require 0 <= share, spare < (share + 1) * (layout.size - placed.size)
  claim every point in layout {
    placed.has(point) or left.misses_from(point, placed, track) <= spare
  }

  claim any point in layout {
    not placed.has(point) and left.misses_from(point, placed, track) <= share
  }

  rest = unplaced_in(layout, placed)
  unplaced_points_complete_it(left, placed, layout, track)
  misses_add_up(left, placed, rest, 0, track)
  if every point in rest { left.misses_from(point, placed, track) > share } {
    misses_add_up(left, placed, rest, share + 1, track)
  }
}

// Whether each unplaced point is in a prospect that doesn't overstate its misses.
spec fn are_fair(
  prospects: [Prospect],
  left: Readings,
  layout: [Int],
  placed: [Int],
  track: Track,
) -> Bool {
  placed.size > 0 and every point in layout {
    placed.has(point) or any prospect in prospects {
      prospect.span.has(point - placed[0])
        and 0 <= prospect.misses <= left.misses_from(point, placed, track)
    }
  }
}

spec fn is_narrow(span: Span, left: Readings) -> Bool {
  span.high <= span.low
    or every given in left.distances { span.high - span.low < given - left.tolerance }
}

proof fn perfect_spans_are_needed(
  spare: Int,
  perfect: [Span],
  left: Readings,
  layout: [Int],
  placed: [Int],
  track: Track,
) {
  require can_spare(spare, left, layout, placed, track), placed.size > 0
  require every span in perfect { is_narrow(span, left) }
  require every point in layout {
    placed.has(point)
      or left.misses_from(point, placed, track) > 0
      or covers(perfect, point - placed[0])
  }

  claim layout.size - placed.size <= perfect.size + spare

  unplaced_points_complete_it(left, placed, layout, track)
  one_point_to_a_span(perfect, left, placed, unplaced_in(layout, placed), track)
}

proof fn one_point_to_a_span(
  perfect: [Span],
  left: Readings,
  placed: [Int],
  rest: [Int],
  track: Track,
) {
  require placed.size > 0, rest.all_distinct(point => point)
  require every span in perfect { is_narrow(span, left) }
  require every point in rest {
    left.misses_from(point, placed, track) > 0 or covers(perfect, point - placed[0])
  }

  decreases rest.size
  claim left.misses_among(placed + rest, track)
    >= left.misses_among(placed, track) + rest.size - perfect.size

  if rest.last() is some(last) {
    earlier = rest[..rest.size - 1]

    // The last point either adds a miss, or has a span to itself.
    adding_a_point_adds_its_misses(left, placed, rest, track)
    if left.misses_from(last, placed, track) + left.misses_from(last, earlier, track) > 0 {
      one_point_to_a_span(perfect, left, placed, earlier, track)
    } else if perfect.find_where(span => span.has(last - placed[0])) is some(at) {
      prove every i, point in earlier { not perfect[at].has(point - placed[0]) } by {
        prove left.is_near(distances_from(last, earlier, track)[i])
      }

      one_point_to_a_span(perfect.without(at), left, placed, earlier, track)
    }
  }
}

// Once every point is placed, the sorted ends of the places hold the layout's points in order.
proof fn sorted_ends_hold_it(
  lows: [Int],
  highs: [Int],
  places: [Span],
  layout: [Int],
  placed: [Int],
) {
  require ascends(layout),
    is_part_of(placed, layout),
    are_in(placed, places),
    placed.size == layout.size
  require lows.is_sorted(), is_permutation(lows, places.map(place => place.low))
  require highs.is_sorted(), is_permutation(highs, places.map(place => place.high))
  claim every i, point in layout { lows[i] <= point - placed[0] <= highs[i] } by {
    pigeonhole(placed, each => each, layout)
    prove is_permutation(layout, placed)
    sorting_keeps_bounds(places.map(place => place.low), placed, lows, layout, -placed[0], i)
    sorting_keeps_bounds(placed, places.map(place => place.high), layout, highs, placed[0], i)
  }
}

proof fn sorting_keeps_bounds(
  a: [Int],
  b: [Int],
  sorted_a: [Int],
  sorted_b: [Int],
  shift: Int,
  at: Int,
) {
  require a.size == b.size, 0 <= at < a.size, every i in 0..a.size { a[i] <= b[i] + shift }
  require sorted_a.is_sorted(), is_permutation(sorted_a, a)
  require sorted_b.is_sorted(), is_permutation(sorted_b, b)
  claim sorted_a[at] <= sorted_b[at] + shift

  limit = sorted_b[at]
  smaller_ones_count_more(a, b, shift, limit)
  sorted_count(sorted_a, limit + shift, at)
}

proof fn sorted_count(sorted: [Int], limit: Int, at: Int) {
  require sorted.is_sorted(), 0 <= at < sorted.size
  claim (sorted[at] <= limit) == (sorted.count(each => each <= limit) > at)
}

proof fn smaller_ones_count_more(a: [Int], b: [Int], shift: Int, limit: Int) {
  require a.size == b.size, every i in 0..a.size { a[i] <= b[i] + shift }
  decreases a.size
  claim a.count(each => each <= limit + shift) >= b.count(each => each <= limit)

  if a.size > 0 {
    smaller_ones_count_more(a[..a.size - 1], b[..a.size - 1], shift, limit)
  }
}
