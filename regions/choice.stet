// Where to split a region.

import ./arc { Arc }
import ./region { Region }
import ./span { Span }

// A part of a region, in which one arc has one of these lengths.
pub data Choice { arc: Arc, lengths: Span }

// Chooses the position in `points` for the first point that can still move.
pub fn pin(points: [Int], region: Region) -> Choice? {
  claim if result is none and points.size >= region.point_count { region.is_rigid() }

  for to, position in points {
    if region.offset(0, to).width() > 0 {
      return Choice { arc: Arc { from: 0, to }, lengths: Span { low: position, high: position } }
    }
  }

  none
}

pub spec fn Choice.has(self, layout: [Int]) -> Bool { @lengths.has(@arc.length_in(layout)) }
