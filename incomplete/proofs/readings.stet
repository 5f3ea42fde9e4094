// Why a layout that fits has a pair for each of the readings, so that only so many pairs can miss.

part of readings

pub proof fn only_so_many_miss(readings: Readings, layout: [Int], measured: Measurements) {
  require fits(layout, measured), readings.are_from(measured)

  spec distances = distances_of(layout, measured.track)
  spec most = measured.distances.size + measured.missing - readings.distances.size
  claim readings.misses_in(distances) <= most

  prove every order: Ordering {
    if is_permutation(order.distances, distances) and is_within(order.distances, measured) {
      readings.misses_in(distances) <= most
    }
  } by {
    readings_take_pairs(readings, readings.distances, measured.distances, order.distances)
  }
}

proof fn readings_take_pairs(readings: Readings, wanted: [Int], given: [Int], actual: [Int]) {
  require is_among(wanted, given), every distance in wanted { readings.distances.has(distance) }
  require given.size <= actual.size
  require every k in 0..given.size { readings.is_close(actual[k], given[k]) }
  decreases wanted.size
  claim readings.misses_in(actual) + wanted.size <= actual.size

  if wanted.last() is some(last) {
    if given.find_where(distance => distance == last) is some(at) {
      readings_take_pairs(
        readings,
        wanted[..wanted.size - 1],
        given.without(at),
        actual.without(at),
      )
    }
  }
}

pub proof fn spans_miss_no_more(readings: Readings, pairs: [Span], actual: [Int]) {
  require are_inside(actual, pairs)
  decreases pairs.size
  claim pairs.count(pair => not readings.is_met_by(pair)) <= readings.misses_in(actual)

  if pairs.size > 0 {
    spans_miss_no_more(readings, pairs[..pairs.size - 1], actual[..pairs.size - 1])
  }
}

// The layout's points that aren't placed yet.
pub spec fn unplaced_in(layout: [Int], placed: [Int]) -> [Int] {
  layout.filter(point => not placed.has(point))
}

pub proof fn unplaced_points_complete_it(
  readings: Readings,
  placed: [Int],
  layout: [Int],
  track: Track,
) {
  require ascends(layout), is_part_of(placed, layout)

  spec rest = unplaced_in(layout, placed)
  claim placed.size + rest.size == layout.size and rest.all_distinct(point => point)
  claim readings.misses_among(layout, track) == readings.misses_among(placed + rest, track)

  pigeonhole(placed + rest, point => point, layout)
  pigeonhole(layout, point => point, placed + rest)
  order_is_ignored(placed + rest, layout, track)
}

pub proof fn adding_a_point_adds_its_misses(
  readings: Readings,
  placed: [Int],
  rest: [Int],
  track: Track,
) {
  require rest.size > 0

  spec (earlier, last) = (rest[..rest.size - 1], rest[rest.size - 1])
  claim readings.misses_among(placed + rest, track)
    == readings.misses_among(placed + earlier, track)
      + readings.misses_from(last, placed, track)
      + readings.misses_from(last, earlier, track)
}

pub proof fn misses_add_up(
  readings: Readings,
  placed: [Int],
  rest: [Int],
  each: Int,
  track: Track,
) {
  require 0 <= each, every point in rest { readings.misses_from(point, placed, track) >= each }
  decreases rest.size

  spec added = readings.misses_among(placed + rest, track) - readings.misses_among(placed, track)
  claim added >= each * rest.size
  claim every point in rest { readings.misses_from(point, placed, track) <= added }

  if rest.size > 0 {
    misses_add_up(readings, placed, rest[..rest.size - 1], each, track)
    adding_a_point_adds_its_misses(readings, placed, rest, track)
  }
}

// If each other point misses one of the placed points, those misses all have to be unmeasured.
pub proof fn each_other_point_misses(
  readings: Readings,
  placed: [Int],
  layout: [Int],
  measured: Measurements,
) {
  require fits(layout, measured), is_part_of(placed, layout)
  require readings.are_from(measured), readings.distances.size == measured.distances.size
  require every point in layout {
    placed.has(point) or readings.misses_from(point, placed, measured.track) >= 1
  }

  claim readings.misses_among(placed, measured.track) + layout.size - placed.size
    <= measured.missing

  only_so_many_miss(readings, layout, measured)
  unplaced_points_complete_it(readings, placed, layout, measured.track)
  misses_add_up(readings, placed, unplaced_in(layout, placed), 1, measured.track)
}

// Any farther apart, they would miss each other, and each other point would miss one of them.
pub proof fn no_pair_is_far(
  a: Int,
  b: Int,
  readings: Readings,
  longest: Int,
  layout: [Int],
  measured: Measurements,
) {
  require fits(layout, measured), measured.missing > 0, layout.has(a), layout.has(b)
  require readings.are_from(measured), readings.distances.size == measured.distances.size
  require 0 <= longest, every given in readings.distances { given + readings.tolerance <= longest }
  claim measured.track.between(a, b) <= 2 * longest

  fitting_points_are_on_track(layout, measured)
  track = measured.track
  if track.between(a, b) > 2 * longest {
    each_other_point_misses(readings, [a, b], layout, measured)
  }
}

// A layout that fits has a pair for each reading. If none is to spare, each of them explains one.
pub proof fn readings_need_pairs(selection: Selection, layout: [Int], measured: Measurements) {
  spec actual = distances_of(layout, measured.track)

  require fits(layout, measured), selection.readings.are_from(measured)
  require selection.readings.are_ranked(selection.ranks, actual)

  claim selection.is_served_by(actual)

  only_so_many_miss(selection.readings, layout, measured)
  ranks_miss_no_more(selection.readings, selection.ranks, actual)
}

proof fn ranks_miss_no_more(readings: Readings, ranks: [Span], actual: [Int]) {
  spec meeting = ranks.count(each => not each.is_empty())

  require readings.are_ranked(ranks, actual)
  decreases ranks.size

  claim meeting + readings.misses_in(actual) >= actual.size
  claim if meeting + readings.misses_in(actual) == actual.size {
    every i, each in ranks { each.is_empty() or readings.is_near(actual[i]) }
  }

  if ranks.size > 0 {
    ranks_miss_no_more(readings, ranks[..ranks.size - 1], actual[..ranks.size - 1])
  }
}
