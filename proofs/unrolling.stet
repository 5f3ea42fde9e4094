// Why a layout whose distances can't go around a circle has a rotation that fits on a line.

part of unrolling

// Whether these are all of the readings, and none allows a distance over `longest`.
spec fn allow_at_most(readings: Readings, longest: Int, measured: Measurements) -> Bool {
  readings.are_from(measured)
    and readings.distances.size == measured.distances.size
    and 0 <= longest
    and every given in readings.distances { given + readings.tolerance <= longest }
}

spec fn is_short_arc(around: Int, longest: Int, measured: Measurements) -> Bool {
  measured.track == :circle(around)
    and (4 * longest < around or measured.missing == 0 and 3 * longest < around)
}

proof fn some_rotation_fits_on_line(
  layout: List<Int>,
  readings: Readings,
  longest: Int,
  around: Int,
  measured: Measurements,
  flat: Measurements,
) {
  require fits(layout, measured), allow_at_most(readings, longest, measured)
  require is_short_arc(around, longest, measured), around <= Int.max_value()
  require flat.track is :line, flat.is_like(measured)
  claim any turned: List<Int> {
    is_orientation_of(turned, layout, measured.track) and fits(turned, flat)
  }

  // It starts at the first point that's past halfway, if there is one.
  fitting_points_are_on_track(layout, measured)
  start = layout.find_where(point => 2 * point > around) else 0
  rotation = rotation_of(layout, start, around)
  if start > 1 {
    no_three_surround_the_center(
      layout[start - 1],
      layout[start],
      layout,
      readings,
      longest,
      around,
      measured,
    )
  }

  // So the rotation takes up at most half of the circle.
  prove 2 * rotation[layout.size - 1] <= around
  orientation_fits(rotation, layout, measured)
  half_a_circle_is_a_line(rotation, around)
  prove fits(rotation, flat)
}

// Such points would have a pair that's over `longest`. If four distances can't go around, they'd
// have two, and each other point would miss one of them, which is more than can be unmeasured.
proof fn no_three_surround_the_center(
  second: Int,
  third: Int,
  layout: [Int],
  readings: Readings,
  longest: Int,
  around: Int,
  measured: Measurements,
) {
  require fits(layout, measured), allow_at_most(readings, longest, measured)
  require is_short_arc(around, longest, measured)
  require layout.has(second), layout.has(third), 0 < 2 * second <= around < 2 * third
  claim 2 * (third - second) >= around

  fitting_points_are_on_track(layout, measured)
  track = measured.track
  if measured.missing == 0 {
    // Each of the three pairs is measured, so they can't add up to the whole circle.
    only_so_many_miss(readings, layout, measured)
    missing_point_has_pair([], layout, 0, second, track)
    missing_point_has_pair([], layout, 0, third, track)
    missing_point_has_pair([], layout, second, third, track)
    prove every distance in distances_of(layout, track) { distance <= longest }
  } else if 2 * (third - second) < around {
    corners = [0, second, third]

    // The three arcs between the corners go once around, and each other point misses a corner.
    prove distances_of(corners, track) == [second, around - third, third - second]
    prove every point in layout {
      corners.has(point) or readings.misses_from(point, corners, track) >= 1
    }

    each_other_point_misses(readings, corners, layout, measured)

    // No arc is over twice `longest`, and together they're over four times it.
    no_pair_is_far(0, second, readings, longest, layout, measured)
    no_pair_is_far(0, third, readings, longest, layout, measured)
    no_pair_is_far(second, third, readings, longest, layout, measured)

    // So two of them are over `longest`, and miss.
    prove readings.misses_among(corners, track) >= 2
  }
}

proof fn half_a_circle_is_a_line(points: [Int], around: Int) {
  require around <= Int.max_value(), 0 <= around, every point in points { 0 <= 2 * point <= around }
  decreases points.size
  claim distances_of(points, :circle(around)) == distances_of(points, :line)

  if points.size > 0 { half_a_circle_is_a_line(points[..points.size - 1], around) }
}

pub proof fn line_orientation_holds_on_track(other: [Int], points: [Int], track: Track) {
  require points.first() == 0, is_orientation_of(other, points, :line)
  claim is_orientation_of(other, points, track)
}
