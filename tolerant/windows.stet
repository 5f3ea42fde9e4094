// Each distance allows a window of lengths, and each arc between two points needs a window of its
// own. On a circle a pair has two arcs, one each way around, so a distance has two windows.

part proofs/windows

import ../core/distances {
  Ordering, circle_goes_the_shorter_way, distances_of, fits, is_within, missing_point_has_pair,
}
import ../core/measurements { Measurements }
import ../core/track { Track }
import ../regions/arc { Arc, forward_arcs, lengths_of }
import ../regions/choice { Choice }
import ../regions/region { Region }
import ../regions/span { Span }
import ./ranks { is_assignment, shrink_ranks }

// The spans ascend at both ends, and there are as many as there are arcs.
pub type Windows { pub readonly arcs: List<Arc>, pub readonly spans: List<Span> }

pub fn Windows.new(measured: Measurements) -> Windows {
  proved require measured.missing == 0
  claim every layout: List<Int> {
    if fits(layout, measured) { result.admit(layout) }
  }

  arcs = forward_arcs(measured.point_count)
  tolerance = measured.tolerance
  ascending = measured.distances.sorted()
  spans = ascending.map(given => Span { low: given - tolerance, high: given + tolerance })
  prove every layout: List<Int> {
    if fits(layout, measured) {
      measured.track.can_hold(layout)
        and lengths_of(arcs, layout) == distances_of(layout, :line)
        and have_windows(distances_of(layout, measured.track), spans)
    }
  } by {
    distances_have_windows(layout, measured, ascending, spans)
  }

  prove every layout: List<Int> {
    if fits(layout, measured) and measured.track is :line and spans.last() is some(longest) {
      every point in layout { point <= longest.high }
    }
  } by {
    line_ends_in_last_window(layout, spans)
  }

  :circle(circumference) = measured.track else return Windows { arcs, spans }

  short = spans.map(span => Span { ..span, high: min(span.high, circumference / 2) })
  long = short.reversed()
    .map(span => Span { low: circumference - span.high, high: circumference - span.low })
  wrapped = arcs.map(arc => Arc { from: arc.to, to: arc.from, wrap: circumference })
  spec forward = arcs
  windows = Windows { arcs: arcs + wrapped, spans: short + long }
  prove every layout: List<Int> {
    if fits(layout, measured) { windows.admit(layout) }
  } by {
    prove lengths_of(windows.arcs, layout) == both_ways(lengths_of(forward, layout), circumference)
    arcs_have_windows(layout, spans, windows.spans, circumference)
  }

  windows
}

pub type Shrinking =
  // No layout in the region fits.
  | empty
  // Another round may shrink it further.
  | shrunk
  // The region is tightened, and each arc can have a window of its own.
  | settled

// Shrinks a region by one round, and keeps every layout in it that fits. A round only counts as
// shrinking if it moves a bound to the end of a window, so the number of rounds doesn't depend on
// the unit.
pub fn Windows.shrink(self, edit region: Region) -> Shrinking {
  claim region.point_count == old region.point_count
  claim every layout: List<Int> {
    if @admit(layout) and (old region).has(layout) { result is not :empty and region.has(layout) }
  }

  if not region.tighten() { return :empty }
  var ranks = @arcs.map(arc => @overlapping(arc.lengths(region)))
  if not shrink_ranks(edit ranks) { return :empty }

  var changed = false
  for i, arc in @arcs {
    invariant every layout: List<Int> {
      if @admit(layout) and (old region).has(layout) {
        region.has(layout) and any taken: List<Int> {
          is_placing(taken, lengths_of(@arcs, layout), @spans) and is_assignment(taken, ranks)
        }
      }
    }

    lengths = Span { low: @spans[ranks[i].low].low, high: @spans[ranks[i].high].high }
    if arc.limit(edit region, lengths) { changed = true }
  }

  if changed { :shrunk } else { :settled }
}

// Returns the ranks of the windows that hold any of these lengths.
fn Windows.overlapping(self, lengths: Span) -> Span {
  claim if is_ascending(@spans) {
    every rank, window in @spans {
      if window.high >= lengths.low and window.low <= lengths.high { result.has(rank) }
    }
  }

  Span {
    low: @spans.partition_point(window => window.high < lengths.low),
    high: @spans.partition_point(window => window.low <= lengths.high) - 1,
  }
}

// Given points from a settled region, returns none if they fit. Otherwise it returns a choice that
// leaves them out, by moving an arc toward a window that lacks one.
pub fn Windows.repair(self, points: [Int], region: Region) -> Choice? {
  by_length = @arcs
    .map(arc => (points[arc.to] - points[arc.from] + arc.wrap, arc))
    .sorted_by(entry => entry.0)

  for rank, window in @spans {
    length = by_length[rank].0
    if length < window.low {
      (_, arc) = by_length[..rank + 1].last_where(
        entry => entry.1.lengths(region).high >= window.low
      ) else panic("a settled region has an arc for each window")
      return Choice { arc, lengths: Span { ..arc.lengths(region), low: window.low } }
    }

    if length > window.high {
      (_, arc) = by_length[rank..].first_where(entry => entry.1.lengths(region).low <= window.high)
        else panic("a settled region has an arc for each window")
      return Choice { arc, lengths: Span { ..arc.lengths(region), high: window.high } }
    }
  }

  none
}

// Whether each of the layout's arcs can have a window of its own.
pub spec fn Windows.admit(self, layout: [Int]) -> Bool {
  have_windows(lengths_of(@arcs, layout), @spans)
}
