// Runs the search that suits the measurements, and keeps one orientation of each layout that fits.

import ./core/layout { Layout, explains, fit }
import ./core/measurements { Measurements }
import ./core/symmetry { canonical, comes_first }
import ./exact/circle { CircleSearch }
import ./exact/line { LineSearch }
import ./tolerant/splitting { TolerantSearch, Variations }

type Method = line(LineSearch) | circle(CircleSearch) | tolerant(TolerantSearch)

// An iterator over the layouts that fit. It works only when it's asked for the next one.
pub type Search {
  internal readonly measured: Measurements,
  method: Method,

  // A method may reach a layout in several orientations, so this remembers those already yielded.
  internal readonly reported: Set<List<Int>> = Set(),
}

internal fn Search.new(take measured: Measurements, variations: Variations) -> Search {
  method = match measured.track {
    _ if measured.tolerance > 0 and measured.point_count > 1 =>
      Method.tolerant(TolerantSearch.new(measured, variations))
    :line => Method.line(LineSearch.new(measured))
    :circle(circumference) => Method.circle(CircleSearch.new(measured, circumference))
  }

  Search { measured, method }
}

// Whether there's nothing left to try. Until then, there may be more layouts.
pub fn Search.is_finished(self) -> Bool {
  match @method {
    :line(search) => search.is_finished()
    :circle(search) => search.is_finished()
    :tolerant(search) => search.is_finished()
  }
}

// Tries one choice, and returns a layout if that completes one. Unlike `next`, it lets the caller
// stop a long search, as at a deadline.
pub fn Search.step(edit self) -> Layout? {
  claim reports_only(result, old self, self)

  points = canonical(try @method.step(), @measured.track)
  if not @reported.add(points) { return none }
  fit(points, @measured) else panic("a method proposes only points that fit")
}

fn Method.step(edit self) -> List<Int>? {
  match edit self {
    :line(search) => search.step()
    :circle(search) => search.step()
    :tolerant(search) => search.step()
  }
}

pub Search is Iterator {
  fn next(edit self) -> Layout? {
    claim reports_only(result, old self, self)
    claim if result is none { @is_finished() }

    while not @is_finished() {
      if @step() is some(layout) { return layout }
    }

    none
  }
}

// Whether all that was reported between two states is `found`, which is valid and new.
pub spec fn reports_only(found: Layout?, before: Search, after: Search) -> Bool {
  if not identical(after.measured, before.measured) { return false }
  layout = found else return after.reported.keys() == before.reported.keys()
  may_report(layout, after.measured)
    and not before.reported.has(layout.points)
    and after.reported.keys() == before.reported.keys() + [layout.points]
}

pub spec fn may_report(layout: Layout, measured: Measurements) -> Bool {
  explains(layout, measured.distances, measured.track, measured.tolerance)
    and comes_first(layout.points, measured.track)
}
