// Runs the search that suits the measurements, and keeps one orientation of each layout that fits.

part proofs/search

import ./core/distances {
  exact_fit, fits, fitting_points_are_on_track, has_exactly, orientation_fits,
}
import ./core/layout { Layout, explaining_layout_fits, fit, is_in_order, is_solution }
import ./core/measurements { Measurements }
import ./core/symmetry {
  canonical, comes_first, is_orientation_of, orientation_goes_both_ways, orientations_compose,
}
import ./core/track { Track }
import ./exact/circle { CircleSearch, is_anchored, some_rotation_is_anchored }
import ./exact/line { LineSearch }
import ./incomplete/incomplete {
  IncompleteSearch, some_orientation_starts_as_searched, starts_as_searched,
}
import ./regions/orienting { has_ordered_gaps, some_orientation_has_ordered_gaps }
import ./regions/variations {
  Covered, Variations, are_different_shapes, is_variation, turning_keeps_variation,
}
import ./tolerant/splitting { TolerantSearch }
import ./unrolling { line_orientation_holds_on_track, unrolled }

type Method =
  | line(LineSearch)
  | circle(CircleSearch)
  | tolerant(TolerantSearch)
  | incomplete(IncompleteSearch)

// An iterator over the layouts that fit. It works only when it's asked for the next one.
pub type Search {
  internal readonly measured: Measurements,
  internal readonly variations: Variations,
  method: Method,

  // A method may reach a layout in several orientations, so this remembers those already yielded.
  internal readonly reported: Set<List<Int>> = Set(),
}
  claim every points in @reported.keys() {
    @measured.track.can_hold(points) and points.size == @measured.point_count
  }

  // No shape is a variation on an earlier one. A single point has just one layout.
  claim @method.skips() == (@variations is :skip and @measured.point_count > 1)
  claim if @method.covered() is some(covered) {
    covers_variations(covered, @reported.keys(), @measured)
  }
  claim if @variations is :skip {
    are_different_shapes(@reported.keys(), @measured.track, @measured.tolerance)
  }

  // Each layout that fits has been reported or is still to come, in some orientation.
  claim if has_skipped_nothing(@variations, @reported.keys()) {
    every layout: Layout {
      if is_solution(layout, @measured) {
        has_orientation_of(@reported.keys(), layout.points, @measured.track)
          or @method.has_orientation_left(layout.points, @measured.track)
      }
    }
  }

internal fn Search.new(take measured: Measurements, variations: Variations) -> Search {
  proved require variations is :keep or measured.tolerance > 0
  claim identical(result.measured, measured) and result.variations == variations
  claim result.reported.is_empty()

  // Two lengths that fit the same distance can differ by twice the tolerance.
  covered = Covered.new(measured.track, 2 * measured.tolerance)
  sought = unrolled(measured)
  method = match sought.track {
    _ if sought.missing > 0 => Method.incomplete(IncompleteSearch.new(sought, variations, covered))
    _ if sought.tolerance > 0 and sought.point_count > 1 =>
      Method.tolerant(TolerantSearch.new(sought, variations, covered))
    :line => Method.line(LineSearch.new(sought))
    :circle(circumference) => Method.circle(CircleSearch.new(sought, circumference))
  }

  prove every layout: Layout {
    if is_solution(layout, measured) { method.has_orientation_left(layout.points, measured.track) }
  } by {
    explaining_layout_fits(layout, measured)
    some_unrolling_is_sought(layout.points, measured, sought)
  }

  Search { measured, variations, method }
}

// Whether there's nothing left to try. Until then, there may be more layouts.
pub fn Search.is_finished(self) -> Bool {
  claim if result and has_skipped_nothing(@variations, @reported.keys()) {
    misses_nothing(@reported.keys(), @measured)
  }

  match @method {
    :line(search) => search.is_finished()
    :circle(search) => search.is_finished()
    :tolerant(search) => search.is_finished()
    :incomplete(search) => search.is_finished()
  }
}

// Tries one choice, and returns a layout if that completes one. Unlike `next`, it lets the caller
// stop a long search, as at a deadline.
pub fn Search.step(edit self) -> Layout? {
  claim reports_only(result, old self, self)

  spec track = @measured.track
  spec covered = @method.covered()
  proposed = try @method.step()
  spec given = proposed
  points = canonical(proposed, @measured.track)
  prove every layout: Layout {
    if is_solution(layout, @measured) and is_orientation_of(given, layout.points, track) {
      is_orientation_of(points, layout.points, track)
    }
  } by {
    orientations_compose(points, given, layout.points, track)
  }

  proof if covered is some(before) and @method.covered() is some(after) {
    new_shape_is_covered(points, given, before, after, @reported.keys(), @measured)
  }

  if not @reported.add(points) { return none }
  fit(points, @measured) else panic("a method proposes only points that fit")
}

fn Method.step(edit self) -> List<Int>? {
  claim @skips() == (old self).skips()
  claim if (old self).covered() is some(before) and @covered() is some(after) {
    after.follows(before, result)
  }

  claim if not @skips() or result is none {
    every points: List<Int> {
      if (old self).has_left(points) { @has_left(points) or result == points }
    }
  }

  match edit self {
    :line(search) => search.step()
    :circle(search) => search.step()
    :tolerant(search) => search.step()
    :incomplete(search) => search.step()
  }
}

pub Search is Iterator {
  fn next(edit self) -> Layout? {
    claim reports_only(result, old self, self)
    claim if result is none { @is_finished() }
    claim if result is none and has_skipped_nothing(@variations, @reported.keys()) {
      misses_nothing(@reported.keys(), @measured)
    }

    while not @is_finished() {
      if @step() is some(layout) { return layout }
    }

    none
  }
}

// Whether all that was reported between two states is `found`, which is valid and new.
pub spec fn reports_only(found: Layout?, before: Search, after: Search) -> Bool {
  if not identical(after.measured, before.measured) { return false }
  if after.variations != before.variations { return false }
  layout = found else return after.reported.keys() == before.reported.keys()
  may_report(layout, after.measured)
    and not before.reported.has(layout.points)
    and after.reported.keys() == before.reported.keys() + [layout.points]
}

pub spec fn may_report(layout: Layout, measured: Measurements) -> Bool {
  is_solution(layout, measured)
    and comes_first(layout.points, measured.track)
    and is_in_order(layout.unmeasured)
}

// A layout is only ever skipped as a variation on one that was reported.
pub spec fn has_skipped_nothing(variations: Variations, reported: [List<Int>]) -> Bool {
  variations is :keep or reported.is_empty()
}

// Whether every layout that fits is one of these, or a mirror image or a rotation of one.
pub spec fn misses_nothing(found: [List<Int>], measured: Measurements) -> Bool {
  every layout: Layout {
    if is_solution(layout, measured) { has_orientation_of(found, layout.points, measured.track) }
  }
}

spec fn has_orientation_of(found: [List<Int>], points: [Int], track: Track) -> Bool {
  any other in found { is_orientation_of(other, points, track) }
}
