// Each distance allows a window of lengths, and each arc between two points needs a window of its
// own. On a circle a pair has two arcs, one each way around, so a distance has two windows.

import ../core/measurements { Measurements }
import ./ranks { narrow_ranks }
import ./region { Region, Span }

// The way forward from one point to another. Its length is their offset plus `wrap`, which is the
// circumference if it passes 0 on a circle.
pub data Arc { from: Int, to: Int, wrap: Int = 0 }

pub fn Arc.lengths(self, region: Region) -> Span { region.offset(@from, @to).shifted(@wrap) }

pub fn Arc.limit(self, edit region: Region, lengths: Span) -> ignorable Bool {
  region.limit(@from, @to, lengths.shifted(-@wrap))
}

// A part of a region, in which one arc has one of these lengths.
pub data Choice { arc: Arc, lengths: Span }

// The spans ascend at both ends, and there are as many as there are arcs.
pub type Windows { pub readonly arcs: List<Arc>, pub readonly spans: List<Span> }

pub fn Windows.new(measured: Measurements) -> Windows {
  var arcs = List<Arc>()
  for to in 0..measured.point_count {
    for from in 0..to { arcs.push(Arc { from, to }) }
  }

  tolerance = measured.tolerance
  spans = measured.distances.sorted()
    .map(given => Span { low: given - tolerance, high: given + tolerance })
  :circle(circumference) = measured.track else return Windows { arcs, spans }

  short = spans.map(span => Span { ..span, high: min(span.high, circumference / 2) })
  long = short.reversed()
    .map(span => Span { low: circumference - span.high, high: circumference - span.low })
  wrapped = arcs.map(arc => Arc { from: arc.to, to: arc.from, wrap: circumference })
  Windows { arcs: arcs + wrapped, spans: short + long }
}

// Shrinks a region, and keeps every layout in it that fits. Returns false if it finds that none do.
pub fn Windows.narrow(self, edit region: Region) -> Bool {
  loop {
    if not region.tighten() { return false }
    var ranks = @arcs.map(arc => @overlapping(arc.lengths(region)))
    if not narrow_ranks(edit ranks) { return false }

    var changed = false
    for i, arc in @arcs {
      lengths = Span { low: @spans[ranks[i].low].low, high: @spans[ranks[i].high].high }
      if arc.limit(edit region, lengths) { changed = true }
    }

    if not changed { return true }
  }
}

// Returns the ranks of the windows that hold any of these lengths.
fn Windows.overlapping(self, lengths: Span) -> Span {
  Span {
    low: @spans.partition_point(window => window.high < lengths.low),
    high: @spans.partition_point(window => window.low <= lengths.high) - 1,
  }
}

// Given points from a narrowed region, returns none if they fit. Otherwise it returns a choice that
// leaves them out, by moving an arc toward a window that lacks one.
pub fn Windows.repair(self, points: [Int], region: Region) -> Choice? {
  by_length = @arcs
    .map(arc => (points[arc.to] - points[arc.from] + arc.wrap, arc))
    .sorted_by(entry => entry.0)

  for rank, window in @spans {
    length = by_length[rank].0
    if length < window.low {
      (_, arc) = by_length[..rank + 1].last_where(
        entry => entry.1.lengths(region).high >= window.low
      ) else panic("a narrowed region has an arc for each window")
      return Choice { arc, lengths: Span { ..arc.lengths(region), low: window.low } }
    }

    if length > window.high {
      (_, arc) = by_length[rank..].first_where(entry => entry.1.lengths(region).low <= window.high)
        else panic("a narrowed region has an arc for each window")
      return Choice { arc, lengths: Span { ..arc.lengths(region), high: window.high } }
    }
  }

  none
}
