// Leaves most mirror images and rotations out of a region, by keeping some of its gaps no longer
// than others. Each layout still has an orientation that's kept.

part proofs/orienting

import ../core/symmetry {
  gap_after, index_after, is_orientation_of, mirror_of, mirror_reverses_gaps,
  orientation_stays_on_track, rotation_of, rotation_shifts_gaps,
}
import ../core/track { Track }
import ./arc { Arc }
import ./region { Region }
import ./span { Span }

// Two gaps between neighboring points, of which the first is kept no longer than the second.
type GapOrder { shorter: Arc, longer: Arc }

// Mirroring a line swaps its first gap and its last.
fn GapOrder.on_line(point_count: Int) -> GapOrder {
  last = point_count - 1
  GapOrder { shorter: Arc { from: 0, to: 1 }, longer: Arc { from: last - 1, to: last } }
}

// Returns the lengths that either gap can have while they're in order.
fn GapOrder.lengths(self, region: Region) -> Span {
  claim every layout: List<Int> {
    if @holds_in(layout) and region.has(layout) {
      result.has(@shorter.length_in(layout)) and result.has(@longer.length_in(layout))
    }
  }

  Span { low: @shorter.lengths(region).low, high: @longer.lengths(region).high }
}

fn GapOrder.limit(self, edit region: Region) {
  claim every layout: List<Int> {
    if @holds_in(layout) and (old region).has(layout) { region.has(layout) }
  }

  lengths = @lengths(region)
  @shorter.limit(edit region, lengths)
  @longer.limit(edit region, lengths)
}

// Orients a region that's about to be tightened. Like `Region.limit`, it leaves the other bounds.
pub fn limit_orientation(edit region: Region, track: Track) {
  claim every layout: List<Int> {
    if has_ordered_gaps(layout, track) and (old region).has(layout) { region.has(layout) }
  }

  :circle(circumference) = track else {
    GapOrder.on_line(region.point_count).limit(edit region)
    return
  }

  // A circle can start with its smallest gap, and go on toward the smaller of that gap's neighbors.
  last = region.point_count - 1
  var gaps = List.filled_by(last, from => Arc { from, to: from + 1 })
  gaps.push(Arc { from: last, to: 0, wrap: circumference })
  GapOrder { shorter: gaps[1], longer: gaps[last] }.limit(edit region)
  for gap in gaps[1..] {
    GapOrder { shorter: gaps[0], longer: gap }.limit(edit region)
  }
}

// Orients a line's region that has to stay tight. Like `Region.narrow`, it returns false if that
// leaves nothing.
pub fn narrow_line_orientation(edit region: Region) -> Bool {
  claim every layout: List<Int> {
    if has_ordered_gaps(layout, :line) and (old region).has(layout) {
      result and region.has(layout)
    }
  }

  order = GapOrder.on_line(region.point_count)
  lengths = order.lengths(region)
  order.shorter.narrow(edit region, lengths) and order.longer.narrow(edit region, lengths)
}

spec fn GapOrder.holds_in(self, layout: [Int]) -> Bool {
  @shorter.length_in(layout) <= @longer.length_in(layout)
}

// Whether the layout's gaps are in the order that orienting keeps.
pub spec fn has_ordered_gaps(layout: [Int], track: Track) -> Bool {
  last = layout.size - 1
  if last < 1 { return false }
  :circle(around) = track else return layout[1] - layout[0] <= layout[last] - layout[last - 1]
  gap_after(1, layout, around) <= gap_after(last, layout, around)
    and every i in 0..layout.size { gap_after(0, layout, around) <= gap_after(i, layout, around) }
}
