// Where to split a region.

import ./arc { Arc }
import ./region { Region }
import ./span { Span }

// A part of a region, in which one arc has one of these lengths.
pub data Choice { arc: Arc, lengths: Span }

// Returns the rest of the region: the part where the arc is longer, and the part where it's
// shorter. Either may have no lengths. A search queues them in this order, and then the choice.
pub fn Choice.others(self, region: Region) -> [Choice; 2] {
  claim every layout: List<Int> {
    if region.has(layout) {
      @has(layout) or result[0].has(layout) or result[1].has(layout)
    }
  }

  all = @arc.lengths(region)
  longer = Span { ..all, low: @lengths.high + 1 }
  shorter = Span { ..all, high: @lengths.low - 1 }
  [Choice { ..self, lengths: longer }, Choice { ..self, lengths: shorter }]
}

// Chooses the position in `points` for the first point that can still move.
pub fn pin(points: [Int], region: Region) -> Choice? {
  claim if result is none and points.size >= region.point_count { region.is_rigid() }

  for to, position in points {
    if region.offset(0, to).width() > 0 {
      return Choice { arc: Arc { from: 0, to }, lengths: Span { low: position, high: position } }
    }
  }

  none
}

pub spec fn Choice.has(self, layout: [Int]) -> Bool { @lengths.has(@arc.length_in(layout)) }
