// What a variation is, and why it's still one when it's mirrored or rotated.

part of variations

// Whether no layout is a variation on an earlier one.
pub spec fn are_different_shapes(layouts: [List<Int>], track: Track, tolerance: Int) -> Bool {
  every j in 0..layouts.size {
    every i in 0..j {
      not is_variation(layouts[j], layouts[i], track, 2 * tolerance)
    }
  }
}

pub spec fn is_variation(points: [Int], other: [Int], track: Track, margin: Int) -> Bool {
  any turned: List<Int> {
    is_orientation_of(turned, other, track) and is_near(points, turned, margin)
  }
}

// Whether no offset between two points differs by more than `margin`. Each pair is taken both ways.
spec fn is_near(a: [Int], b: [Int], margin: Int) -> Bool {
  a.size == b.size and every i in 0..a.size {
    every j in 0..a.size { (a[j] - a[i]) - (b[j] - b[i]) <= margin }
  }
}

pub spec fn Covered.covers(self, points: [Int]) -> Bool {
  any layout in @layouts { layout.first() == 0 and is_near(points, layout, @margin) }
}

// Whether all that changed is that `found`, which wasn't covered, now has its variations covered.
pub spec fn Covered.follows(self, before: Covered, found: List<Int>?) -> Bool {
  points = found else return identical(self, before)
  points.first() == 0 and not before.covers(points) and @adds(points, before)
}

spec fn Covered.adds(self, points: [Int], before: Covered) -> Bool {
  @track == before.track and @margin == before.margin and every other: List<Int> {
    if before.covers(other) or is_variation(other, points, @track, @margin) { @covers(other) }
  }
}

pub proof fn turning_keeps_variation(
  turned: List<Int>,
  points: List<Int>,
  other: List<Int>,
  track: Track,
  margin: Int,
) {
  require track.can_hold(other), is_orientation_of(turned, points, track)
  require is_variation(points, other, track, margin)
  claim is_variation(turned, other, track, margin)

  prove every near: List<Int> {
    if is_orientation_of(near, other, track) and is_near(points, near, margin) {
      is_variation(turned, other, track, margin)
    }
  } by {
    orientation_stays_on_track(near, other, track)
    near_layouts_turn_together(turned, points, near, track, margin)
    prove every both: List<Int> {
      if is_orientation_of(both, near, track) { is_orientation_of(both, other, track) }
    } by {
      orientations_compose(both, near, other, track)
    }
  }
}

// Turning `near` in the same way as `points` keeps the two near each other.
proof fn near_layouts_turn_together(
  turned: List<Int>,
  points: List<Int>,
  near: List<Int>,
  track: Track,
  margin: Int,
) {
  require track.can_hold(near),
    is_orientation_of(turned, points, track),
    is_near(points, near, margin)
  claim is_variation(turned, near, track, margin)

  if track is :circle(around) {
    prove every start in 0..points.size {
      if is_turn_of(turned, points, start, around) { is_variation(turned, near, track, margin) }
    } by {
      rotation = rotation_of(near, start, around)
      mirrors_stay_near(rotation_of(points, start, around), rotation, margin)
      orientation_stays_on_track(mirror_of(rotation), near, track)
    }
  }
}

proof fn mirrors_stay_near(a: [Int], b: [Int], margin: Int) {
  require is_near(a, b, margin)
  claim is_near(mirror_of(a), mirror_of(b), margin)
}
