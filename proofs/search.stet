// Each method starts out with an orientation of every layout that fits.

part of search

spec fn Method.has_left(self, points: [Int]) -> Bool {
  match self {
    :line(search) => search.has_left(points)
    :circle(search) => search.has_left(points)
    :tolerant(search) => search.has_left(points)
    :incomplete(search) => search.has_left(points)
  }
}

spec fn Method.skips(self) -> Bool { @covered() is not none }

// What the method has covered, or none if it doesn't skip variations.
spec fn Method.covered(self) -> Covered? {
  match self {
    :tolerant(search) if search.variations is :skip => search.covered
    :incomplete(search) if search.variations is :skip => search.covered
    else => none
  }
}

spec fn covers_variations(covered: Covered, reported: [List<Int>], measured: Measurements) -> Bool {
  covered.track == measured.track
    and covered.margin == 2 * measured.tolerance
    and every earlier in reported {
      every points: List<Int> {
        if is_variation(points, earlier, covered.track, covered.margin) { covered.covers(points) }
      }
    }
}

// A method proposes a layout in any orientation, and it's reported as `points`.
proof fn new_shape_is_covered(
  points: List<Int>,
  proposed: List<Int>,
  before: Covered,
  after: Covered,
  reported: [List<Int>],
  measured: Measurements,
) {
  spec track = measured.track
  spec margin = 2 * measured.tolerance

  require after.follows(before, proposed), is_orientation_of(points, proposed, track)
  require covers_variations(before, reported, measured)
  require every earlier in reported { track.can_hold(earlier) }

  claim covers_variations(after, reported + [points], measured)
  claim every earlier in reported { not is_variation(points, earlier, track, margin) }

  orientation_goes_both_ways(points, proposed, track)
  prove every earlier in reported {
    if is_variation(points, earlier, track, margin) {
      is_variation(proposed, earlier, track, margin)
    }
  } by {
    turning_keeps_variation(proposed, points, earlier, track, margin)
  }

  prove every turned: List<Int> {
    if is_orientation_of(turned, points, track) { is_orientation_of(turned, proposed, track) }
  } by {
    orientations_compose(turned, points, proposed, track)
  }
}

spec fn Method.has_orientation_left(self, points: [Int], track: Track) -> Bool {
  any turned: List<Int> {
    is_orientation_of(turned, points, track) and @has_left(turned)
  }
}

// Whether the points fit, and are turned in a way that the method for these measurements looks for.
spec fn is_sought(points: [Int], measured: Measurements) -> Bool {
  match measured.track {
    _ if measured.missing > 0 => fits(points, measured) and starts_as_searched(points, measured)
    _ if measured.tolerance > 0 and measured.point_count > 1 =>
      fits(points, measured) and has_ordered_gaps(points, measured.track)
    :line => has_exactly(points, measured.distances, :line)
    :circle(circumference) => is_anchored(points, measured.distances, circumference)
  }
}

proof fn some_unrolling_is_sought(points: List<Int>, measured: Measurements, sought: Measurements) {
  spec track = measured.track

  require fits(points, measured), sought.track == track or sought.track is :line
  require any flat: List<Int> {
    is_orientation_of(flat, points, track) and fits(flat, sought)
  }

  claim any turned: List<Int> {
    is_orientation_of(turned, points, track) and is_sought(turned, sought)
  }

  fitting_points_are_on_track(points, measured)
  prove every flat: List<Int> {
    if is_orientation_of(flat, points, track) and fits(flat, sought) {
      any turned: List<Int> {
        is_orientation_of(turned, points, track) and is_sought(turned, sought)
      }
    }
  } by {
    fitting_points_are_on_track(flat, sought)
    some_orientation_is_sought(flat, sought)
    prove every turned: List<Int> {
      if is_orientation_of(turned, flat, sought.track) { is_orientation_of(turned, points, track) }
    } by {
      if sought.track is :line { line_orientation_holds_on_track(turned, flat, track) }
      orientations_compose(turned, flat, points, track)
    }
  }
}

proof fn some_orientation_is_sought(points: List<Int>, measured: Measurements) {
  spec track = measured.track

  require fits(points, measured)

  claim any turned: List<Int> {
    is_orientation_of(turned, points, track) and is_sought(turned, measured)
  }

  if measured.missing > 0 or measured.tolerance > 0 and measured.point_count > 1 {
    if measured.missing > 0 {
      some_orientation_starts_as_searched(points, measured)
    } else {
      some_orientation_has_ordered_gaps(points, track)
    }

    prove every turned: List<Int> {
      if is_orientation_of(turned, points, track) { fits(turned, measured) }
    } by {
      orientation_fits(turned, points, measured)
    }
  } else {
    exact_fit(points, measured)
    if track is :circle(circumference) {
      some_rotation_is_anchored(points, measured.distances, circumference)
    }
  }
}
