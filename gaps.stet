// Rebuilds points on a line or a circle from the unlabeled distances between them, and designs
// layouts in which no distance repeats.

pub module

import ./answer { is_complete, layouts_in, respects_limits }
import ./core/layout as pairing
import ./core/measurements { Measurements, is_valid_input }
import ./core/symmetry
import ./core/track as tracks
import ./design/design
import ./regions/variations { Variations, are_different_shapes }
import ./search as searches

pub type Track = tracks.Track
pub type InvalidInput = measurements.InvalidInput
pub type Counts = measurements.Counts
pub type Layout = pairing.Layout
pub type Pair = pairing.Pair
pub type Answer = answer.Answer
pub type Search = searches.Search
pub type Design = design.Design

// These take about a second.
pub const default_design_steps = 50_000_000

// Finds the layouts whose pairs of points have these distances, which may be in any order.
// Each may be off by up to `tolerance`, either way. If `point_count` is stated, up to
// `point_count - 2` distances may be missing, and each layout lists those pairs as unmeasured.
//
// With `skip_variations`, it finds what `shapes` does, and `max_layouts` counts those. Under a
// tolerance the answer is then never `:only`, since a shape's variations may fit too.
//
// Some inputs take exponential time, so set `max_steps` if the call has to end soon.
pub fn rebuild(
  distances: [Int],
  track: Track = :line,
  tolerance: Int = 0,
  max_layouts: Size = 100,
  max_steps: Size? = none,
  point_count: Int? = none,
  skip_variations: Bool = false,
) -> Answer fails InvalidInput {
  spec skips = skip_variations and tolerance > 0

  claim succeeds == is_valid_input(distances, track, tolerance, point_count)
  claim if succeeds {
    every layout in layouts_in(result) {
      is_reportable(layout, distances, track, tolerance, point_count)
    }
  }

  claim if succeeds {
    every layout in layouts_in(result) { pairing.is_in_order(layout.unmeasured) }
  }

  claim if succeeds { layouts_in(result).all_distinct(layout => layout.points) }
  claim if succeeds { respects_limits(result, max_layouts, max_steps, skips) }

  // It never takes more steps than it was allowed, and never gives up with any left.
  claim if max_steps is some(most) { Search.step.calls.size <= most }
  claim if succeeds and result is :unfinished(_) { max_steps == Search.step.calls.size }

  // Unless it skips variations, a complete answer has every layout that fits, in some orientation.
  claim if succeeds and is_complete(result) and not skips {
    every layout: Layout {
      if pairing.explains(layout, distances, track, tolerance, point_count) {
        any found in layouts_in(result) {
          symmetry.is_orientation_of(found.points, layout.points, track)
        }
      }
    }
  }

  // Even with variations skipped, nobody is told that nothing fits unless nothing does.
  claim if succeeds and result is :no_fit {
    every layout: Layout {
      not pairing.explains(layout, distances, track, tolerance, point_count)
    }
  }

  // Nobody is told that there are more layouts unless there are.
  claim if succeeds and result is :too_many(first) {
    any extra: Layout {
      is_reportable(extra, distances, track, tolerance, point_count)
        and every found in first { found.points != extra.points }
    }
  }

  // With variations skipped, the layouts are different shapes, and so is the one too many.
  claim if succeeds and skips {
    are_different_shapes(layouts_in(result).map(layout => layout.points), track, tolerance)
  }

  claim if succeeds and skips and result is :too_many(first) {
    any extra: Layout {
      is_reportable(extra, distances, track, tolerance, point_count)
        and are_different_shapes(
          first.map(layout => layout.points) + [extra.points],
          track,
          tolerance,
        )
    }
  }

  // When different layouts fit, none is presented as the only answer.
  claim if succeeds and are_ambiguous(distances, track, tolerance, point_count) {
    result is not :only(_)
  }

  var search = if skip_variations {
    shapes(distances, track, tolerance, point_count)
  } else {
    layouts(distances, track, tolerance, point_count)
  }

  gathered = answer.gather(edit search, max_layouts, max_steps)
  prove every layout: Layout {
    if gathered is :only(found)
        and is_reportable(layout, distances, track, tolerance, point_count) {
      layout.points == found.points
    }
  } by {
    symmetry.only_one_orientation_is_canonical(layout.points, layouts_in(gathered)[0].points, track)
  }

  gathered
}

// Yields the layouts that `rebuild` finds by default, one at a time and with no limit.
pub fn layouts(
  distances: [Int],
  track: Track = :line,
  tolerance: Int = 0,
  point_count: Int? = none,
) -> Search fails InvalidInput {
  claim succeeds == is_valid_input(distances, track, tolerance, point_count)
  claim if succeeds {
    result.measured.is_exactly(distances, track, tolerance, point_count)
  }

  claim if succeeds { result.reported.is_empty() and result.variations is :keep }

  Search.new(Measurements.new(distances, track, tolerance, point_count), :keep)
}

// Like `layouts`, but skips each layout that is just a variation on an earlier one, meaning that no
// offset between two points differs by more than twice the tolerance.
pub fn shapes(
  distances: [Int],
  track: Track = :line,
  tolerance: Int = 0,
  point_count: Int? = none,
) -> Search fails InvalidInput {
  claim succeeds == is_valid_input(distances, track, tolerance, point_count)
  claim if succeeds {
    result.measured.is_exactly(distances, track, tolerance, point_count)
  }

  claim if succeeds { result.reported.is_empty() }
  claim if succeeds { (result.variations is :skip) == (tolerance > 0) }

  // Without a tolerance, a layout has no variations to skip.
  variations = if tolerance == 0 { Variations.keep } else { Variations.skip }
  Search.new(Measurements.new(distances, track, tolerance, point_count), variations)
}

// Searches for a short line of this many points whose distances are all different. There's always a
// result, and more steps may make it shorter.
pub fn design_line(point_count: Int, max_steps: Size = default_design_steps) -> Design
    fails InvalidInput {
  claim succeeds == (1 <= point_count <= 1_000_000_000)
  claim if succeeds { result.is_valid(point_count) and result.track is :line }
  claim if succeeds and result.is_known_shortest { result.is_shortest() }

  design.on_line(point_count, max_steps)
}

// Like `design_line`, but searches for a small circle.
pub fn design_circle(point_count: Int, max_steps: Size = default_design_steps) -> Design
    fails InvalidInput {
  claim succeeds == (1 <= point_count <= 1_000_000_000)
  claim if succeeds { result.is_valid(point_count) and result.track is :circle(_) }
  claim if succeeds and result.is_known_shortest { result.is_shortest() }

  design.on_circle(point_count, max_steps)
}

// Whether the layout fits, and is the first of its orientations.
spec fn is_reportable(
  layout: Layout,
  distances: [Int],
  track: Track,
  tolerance: Int,
  point_count: Int?,
) -> Bool {
  pairing.explains(layout, distances, track, tolerance, point_count)
    and symmetry.comes_first(layout.points, track)
}

spec fn are_ambiguous(distances: [Int], track: Track, tolerance: Int, point_count: Int?) -> Bool {
  any one: Layout {
    any other: Layout {
      one.points != other.points
        and is_reportable(one, distances, track, tolerance, point_count)
        and is_reportable(other, distances, track, tolerance, point_count)
    }
  }
}
