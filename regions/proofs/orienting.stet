// Why every layout has an orientation that's kept.

part of orienting

pub proof fn some_orientation_has_ordered_gaps(layout: List<Int>, track: Track) {
  require track.can_hold(layout), layout.size >= 2
  claim any turned: List<Int> {
    is_orientation_of(turned, layout, track) and has_ordered_gaps(turned, track)
  }

  if track is :circle(around) {
    circle_can_start_at_gap(smallest_gap(layout, layout.size, around), layout, around)
  } else {
    // Mirroring a line swaps its first gap and its last.
    prove has_ordered_gaps(layout, track) or has_ordered_gaps(mirror_of(layout), track)
  }
}

proof fn circle_can_start_at_gap(start: Int, layout: List<Int>, around: Int) {
  spec track = Track.circle(around)

  require track.can_hold(layout), layout.size >= 2, 0 <= start < layout.size
  require every i in 0..layout.size {
    gap_after(start, layout, around) <= gap_after(i, layout, around)
  }

  claim any turned: List<Int> {
    is_orientation_of(turned, layout, track) and has_ordered_gaps(turned, track)
  }

  forward = rotation_of(layout, start, around)
  rotation_shifts_gaps(layout, start, around)
  if gap_after(1, forward, around) <= gap_after(layout.size - 1, forward, around) {
    prove is_orientation_of(forward, layout, track) and has_ordered_gaps(forward, track)
    orientation_stays_on_track(forward, layout, track)
  } else {
    after = index_after(start, 2, layout.size)
    rotation_shifts_gaps(layout, after, around)
    mirror_reverses_gaps(rotation_of(layout, after, around), around)
    backward = mirror_of(rotation_of(layout, after, around))
    prove is_orientation_of(backward, layout, track) and has_ordered_gaps(backward, track)
    orientation_stays_on_track(backward, layout, track)
  }
}

// Which of the first `count` gaps is the smallest.
spec fn smallest_gap(layout: [Int], count: Int, around: Int) -> Int {
  decreases count
  claim 0 <= result < max(count, 1)
  claim every i in 0..count {
    gap_after(result, layout, around) <= gap_after(i, layout, around)
  }

  if count <= 1 { return 0 }
  best = smallest_gap(layout, count - 1, around)
  if gap_after(best, layout, around) <= gap_after(count - 1, layout, around) {
    best
  } else {
    count - 1
  }
}
