// Keeps track of the layouts that are just small variations on one that was already yielded.

part proofs/similar

import ../core/symmetry {
  is_orientation_of, is_turn_of, mirror_of, orientation_stays_on_track, orientations,
  orientations_compose, rotation_of,
}
import ../core/track { Track }
import ./region { Region, Span }
import ./windows { Arc, Choice }

// Two layouts are similar if, in some orientation, no offset between two points differs by more
// than `margin`.
pub type Covered { pub readonly track: Track, pub readonly margin: Int, layouts: List<List<Int>> }

pub fn Covered.new(track: Track, margin: Int) -> Covered { Covered { track, margin, layouts: [] } }

pub fn Covered.add(edit self, points: [Int]) {
  claim if points.first() == 0 { @adds(points, old self) }

  @layouts.append(orientations(points, @track))
}

pub spec fn Covered.is_empty(self) -> Bool { @layouts.is_empty() }

// Returns a covered layout that these points are similar to, in the same orientation as they are.
pub fn Covered.similar_to(self, points: [Int]) -> List<Int>? {
  claim if @is_empty() { result is none }
  claim if result is none and points.first() == 0 { not @covers(points) }

  for layout in @layouts {
    var least = 0, most = 0
    for i, position in points {
      invariant least == 0 or any k in 0..i { layout.get(k) == points[k] - least }
      invariant most == 0 or any k in 0..i { layout.get(k) == points[k] - most }

      least = min(least, position - layout[i])
      most = max(most, position - layout[i])
      if most - least > @margin { break }
    }

    if most - least <= @margin { return layout }
  }

  none
}

// Given a region that has something similar to `layout`, returns a choice that keeps all of that
// and cuts off some of the rest. Returns none if there's nothing else in the region.
pub fn Covered.close_in_on(self, layout: [Int], region: Region) -> Choice? {
  for from in 0..layout.size {
    for to in from + 1..layout.size {
      offset = layout[to] - layout[from]
      all = region.offset(from, to)
      lengths = Span { low: max(all.low, offset - @margin), high: min(all.high, offset + @margin) }
      if lengths != all { return Choice { arc: Arc { from, to }, lengths } }
    }
  }

  none
}
