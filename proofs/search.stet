// Each method starts out with an orientation of every layout that fits.

part of search

spec fn Method.has_left(self, points: [Int]) -> Bool {
  match self {
    :line(search) => search.has_left(points)
    :circle(search) => search.has_left(points)
    :tolerant(search) => search.has_left(points)
    :incomplete(search) => search.has_left(points)
  }
}

spec fn Method.skips(self) -> Bool {
  match self {
    :line(_) | :circle(_) => false
    :tolerant(search) => search.variations is :skip
    :incomplete(search) => search.variations is :skip
  }
}

spec fn Method.has_orientation_left(self, points: [Int], track: Track) -> Bool {
  any turned: List<Int> {
    is_orientation_of(turned, points, track) and @has_left(turned)
  }
}

// Whether the points fit, and are turned in a way that the method for these measurements looks for.
spec fn is_sought(points: [Int], measured: Measurements) -> Bool {
  match measured.track {
    _ if measured.missing > 0 => fits(points, measured) and is_turned(points, measured)
    _ if measured.tolerance > 0 and measured.point_count > 1 =>
      fits(points, measured) and is_oriented(points, measured.track)
    :line => has_exactly(points, measured.distances, :line)
    :circle(circumference) => is_anchored(points, measured.distances, circumference)
  }
}

proof fn some_orientation_is_sought(points: List<Int>, measured: Measurements) {
  spec track = measured.track

  require fits(points, measured)

  claim any turned: List<Int> {
    is_orientation_of(turned, points, track) and is_sought(turned, measured)
  }

  fitting_points_are_on_track(points, measured)
  if measured.missing > 0 or measured.tolerance > 0 and measured.point_count > 1 {
    if measured.missing > 0 {
      some_orientation_is_turned(points, measured)
    } else {
      some_orientation_is_kept(points, track)
    }

    prove every turned: List<Int> {
      if is_orientation_of(turned, points, track) { fits(turned, measured) }
    } by {
      orientation_fits(turned, points, measured)
    }
  } else {
    exact_fit(points, measured)
    is_its_own_orientation(points, track)
    if track is :circle(circumference) {
      some_rotation_is_anchored(points, measured.distances, circumference)
    }
  }
}
