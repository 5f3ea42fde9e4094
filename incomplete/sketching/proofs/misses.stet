// Why a layout that fits stays within its budget of misses, and what that says of its points.

part of misses

proof fn spare_is_enough(
  spare: Int,
  left: Readings,
  pairs: [Span],
  layout: [Int],
  placed: [Int],
  measured: Measurements,
) {
  require fits(layout, measured), left.are_from(measured), is_part_of(placed, layout)
  require are_inside(distances_of(placed, measured.track), pairs)
  require spare + left.distances.size + pairs.count(pair => not left.is_met_by(pair))
    == measured.distances.size + measured.missing
  claim can_spare(spare, left, layout, placed, measured.track) and spare >= 0
  claim layout.size == measured.point_count and placed.size <= layout.size

  fitting_points_are_on_track(layout, measured)
  only_so_many_miss(left, layout, measured)
  spans_miss_no_more(left, pairs, distances_of(placed, measured.track))
  unplaced_points_complete_it(left, placed, layout, measured.track)
  misses_add_up(left, placed, unplaced_in(layout, placed), 0, measured.track)
}

pub proof fn misses_are_shared(budget: Budget, layout: [Int], placed: [Int]) {
  spec (left, track) = (budget.left, budget.track)
  spec share = budget.share()

  require budget.allows(layout, placed)

  claim every point in layout {
    placed.has(point) or left.misses_from(point, placed, track) <= budget.spare
  }

  claim any point in layout {
    not placed.has(point) and left.misses_from(point, placed, track) <= share
  }

  rest = unplaced_in(layout, placed)
  unplaced_points_complete_it(left, placed, layout, track)
  misses_add_up(left, placed, rest, 0, track)
  if every point in rest { left.misses_from(point, placed, track) > share } {
    misses_add_up(left, placed, rest, share + 1, track)
  }
}

spec fn is_shorter_than_readings(span: Span, left: Readings) -> Bool {
  span.high <= span.low
    or every given in left.distances { span.high - span.low < given - left.tolerance }
}

proof fn perfect_spans_are_needed(
  spare: Int,
  perfect: [Span],
  left: Readings,
  layout: [Int],
  placed: [Int],
  track: Track,
) {
  require can_spare(spare, left, layout, placed, track), placed.size > 0
  require every span in perfect { is_shorter_than_readings(span, left) }
  require every point in layout {
    placed.has(point)
      or left.misses_from(point, placed, track) > 0
      or covers(perfect, point - placed[0])
  }

  claim layout.size - placed.size <= perfect.size + spare

  unplaced_points_complete_it(left, placed, layout, track)
  one_point_to_a_span(perfect, left, placed, unplaced_in(layout, placed), track)
}

proof fn one_point_to_a_span(
  perfect: [Span],
  left: Readings,
  placed: [Int],
  rest: [Int],
  track: Track,
) {
  require placed.size > 0, rest.all_distinct(point => point)
  require every span in perfect { is_shorter_than_readings(span, left) }
  require every point in rest {
    left.misses_from(point, placed, track) > 0 or covers(perfect, point - placed[0])
  }

  decreases rest.size
  claim left.misses_among(placed + rest, track)
    >= left.misses_among(placed, track) + rest.size - perfect.size

  if rest.last() is some(last) {
    earlier = rest[..rest.size - 1]

    // The last point either adds a miss, or has a span to itself.
    adding_a_point_adds_its_misses(left, placed, rest, track)
    if left.misses_from(last, placed, track) + left.misses_from(last, earlier, track) > 0 {
      one_point_to_a_span(perfect, left, placed, earlier, track)
    } else if perfect.find_where(span => span.has(last - placed[0])) is some(at) {
      prove every i, point in earlier { not perfect[at].has(point - placed[0]) } by {
        prove left.is_near(distances_from(last, earlier, track)[i])
      }

      one_point_to_a_span(perfect.without(at), left, placed, earlier, track)
    }
  }
}
