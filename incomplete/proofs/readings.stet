// Why a layout that fits has a pair for each of the readings, so that only so many pairs can miss.

part of readings

pub proof fn only_so_many_miss(readings: Readings, layout: [Int], measured: Measurements) {
  require fits(layout, measured), readings.are_from(measured)

  spec distances = distances_of(layout, measured.track)
  spec most = measured.distances.size + measured.missing - readings.distances.size
  claim readings.misses_in(distances) <= most

  prove every order: Ordering {
    if is_permutation(order.distances, distances) and is_within(order.distances, measured) {
      readings.misses_in(distances) <= most
    }
  } by {
    readings_take_pairs(readings, readings.distances, measured.distances, order.distances)
  }
}

proof fn readings_take_pairs(readings: Readings, wanted: [Int], given: [Int], actual: [Int]) {
  require is_among(wanted, given), every distance in wanted { readings.distances.has(distance) }
  require given.size <= actual.size
  require every k in 0..given.size { readings.is_close(actual[k], given[k]) }
  decreases wanted.size
  claim readings.misses_in(actual) + wanted.size <= actual.size

  if wanted.last() is some(last) {
    if given.find_where(distance => distance == last) is some(at) {
      readings_take_pairs(
        readings,
        wanted[..wanted.size - 1],
        given.without(at),
        actual.without(at),
      )
    }
  }
}

pub proof fn spans_miss_no_more(readings: Readings, pairs: [Span], actual: [Int]) {
  require are_inside(actual, pairs)
  decreases pairs.size
  claim pairs.count(pair => not readings.reach(pair)) <= readings.misses_in(actual)

  if pairs.size > 0 {
    spans_miss_no_more(readings, pairs[..pairs.size - 1], actual[..pairs.size - 1])
  }
}

// The layout's points that aren't placed yet.
pub spec fn unplaced_in(layout: [Int], placed: [Int]) -> [Int] {
  layout.filter(point => not placed.has(point))
}

pub proof fn unplaced_points_complete_it(
  readings: Readings,
  placed: [Int],
  layout: [Int],
  track: Track,
) {
  require ascends(layout), is_part_of(placed, layout)

  spec rest = unplaced_in(layout, placed)
  claim placed.size + rest.size == layout.size and rest.all_distinct(point => point)
  claim readings.misses_among(layout, track) == readings.misses_among(placed + rest, track)

  pigeonhole(placed + rest, point => point, layout)
  pigeonhole(layout, point => point, placed + rest)
  order_is_ignored(placed + rest, layout, track)
}

pub proof fn adding_a_point_adds_its_misses(
  readings: Readings,
  placed: [Int],
  rest: [Int],
  track: Track,
) {
  require rest.size > 0

  spec (earlier, last) = (rest[..rest.size - 1], rest[rest.size - 1])
  claim readings.misses_among(placed + rest, track)
    == readings.misses_among(placed + earlier, track)
      + readings.misses_from(last, placed, track)
      + readings.misses_from(last, earlier, track)
}

pub proof fn misses_add_up(
  readings: Readings,
  placed: [Int],
  rest: [Int],
  each: Int,
  track: Track,
) {
  require 0 <= each, every point in rest { readings.misses_from(point, placed, track) >= each }
  decreases rest.size

  spec added = readings.misses_among(placed + rest, track) - readings.misses_among(placed, track)
  claim added >= each * rest.size
  claim every point in rest { readings.misses_from(point, placed, track) <= added }

  if rest.size > 0 {
    misses_add_up(readings, placed, rest[..rest.size - 1], each, track)
    adding_a_point_adds_its_misses(readings, placed, rest, track)
  }
}

// On a longer line, the ends would miss each other, and each other point would miss one of them.
pub proof fn line_is_short(readings: Readings, reach: Int, layout: [Int], measured: Measurements) {
  require fits(layout, measured), measured.track is :line, measured.missing > 0
  require readings.are_from(measured), readings.distances.size == measured.distances.size
  require 0 <= reach, every given in readings.distances { given + readings.tolerance <= reach }
  claim layout.size > 0 and layout[layout.size - 1] <= 2 * reach

  fitting_points_are_on_track(layout, measured)
  length = layout[layout.size - 1]
  if length > 2 * reach {
    ends = [0, length]
    only_so_many_miss(readings, layout, measured)
    unplaced_points_complete_it(readings, ends, layout, :line)
    misses_add_up(readings, ends, unplaced_in(layout, ends), 1, :line)
    missing_point_has_pair([], ends, length, 0, :line)
    prove readings.misses_among(ends, :line) >= 1
  }
}
