// Runs the search that suits the measurements, and keeps one orientation of each layout that fits.

import ./core/layout { Layout, explains, fit }
import ./core/measurements { Measurements }
import ./core/symmetry { comes_first, is_canonical }
import ./exact/circle { CircleSearch }
import ./exact/line { LineSearch }

type Method = line(LineSearch) | circle(CircleSearch)

// An iterator over the layouts that fit. It works only when it's asked for the next one.
pub type Search { internal readonly measured: Measurements, method: Method }

internal fn Search.new(take measured: Measurements) -> Search {
  method = match measured.track {
    :line => Method.line(LineSearch.new(measured))
    :circle(circumference) => Method.circle(CircleSearch.new(measured, circumference))
  }

  Search { measured, method }
}

// Whether there's nothing left to try. Until then, there may be more layouts.
pub fn Search.is_finished(self) -> Bool {
  match @method {
    :line(search) => search.is_finished()
    :circle(search) => search.is_finished()
  }
}

// Tries one choice, and returns a layout if that completes one. Unlike `next`, it lets the caller
// stop a long search, as at a deadline.
pub fn Search.step(edit self) -> Layout? {
  claim if result is some(layout) { may_report(layout, @measured) }

  points = try @method.step()
  if is_canonical(points, @measured.track) { fit(points, @measured) } else { none }
}

fn Method.step(edit self) -> List<Int>? {
  match edit self {
    :line(search) => search.step()
    :circle(search) => search.step()
  }
}

pub Search is Iterator {
  fn next(edit self) -> Layout? {
    claim if result is some(layout) { may_report(layout, @measured) } else { @is_finished() }

    while not @is_finished() {
      if @step() is some(layout) { return layout }
    }

    none
  }
}

pub spec fn may_report(layout: Layout, measured: Measurements) -> Bool {
  explains(layout, measured) and comes_first(layout.points, measured.track)
}
