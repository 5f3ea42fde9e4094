// Rebuilds points on a line or a circle from the unlabeled distances between them, and designs
// layouts in which no distance repeats.

pub module

import ./answer { layouts_in }
import ./core/layout as pairing
import ./core/measurements { Measurements, is_valid_input }
import ./core/symmetry
import ./core/track as tracks
import ./design/design
import ./search as searches

pub type Track = tracks.Track
pub type InvalidInput = measurements.InvalidInput
pub type Layout = pairing.Layout
pub type Pair = pairing.Pair
pub type Answer = answer.Answer
pub type Search = searches.Search
pub type Design = design.Design

// These take about a second.
pub const default_design_steps = 50_000_000

// Finds the layouts whose pairs of points have these distances, which may be in any order.
// Each may be off by up to `tolerance`, either way.
//
// Some inputs take exponential time, so set `max_steps` if the call has to end soon.
pub fn rebuild(
  distances: [Int],
  track: Track = :line,
  tolerance: Int = 0,
  max_layouts: Size = 100,
  max_steps: Size? = none,
) -> Answer fails InvalidInput {
  claim succeeds == is_valid_input(distances, track, tolerance)
  claim if succeeds {
    every layout in layouts_in(result) {
      pairing.explains(layout, distances, track, tolerance)
        and symmetry.comes_first(layout.points, track)
    }
  }

  claim if succeeds { layouts_in(result).all_distinct(layout => layout.points) }

  var search = layouts(distances, track, tolerance)
  answer.gather(edit search, max_layouts, max_steps)
}

// Yields the same layouts as `rebuild`, one at a time and with no limit.
pub fn layouts(distances: [Int], track: Track = :line, tolerance: Int = 0) -> Search
    fails InvalidInput {
  claim succeeds == is_valid_input(distances, track, tolerance)
  claim if succeeds { result.measured.is_exactly(distances, track, tolerance) }
  claim if succeeds { result.reported.is_empty() and result.variations is :keep }

  Search.new(Measurements.new(distances, track, tolerance), :keep)
}

// Like `layouts`, but skips each layout that is just a variation on an earlier one, meaning that no
// offset between two points differs by more than twice the tolerance.
pub fn shapes(distances: [Int], track: Track = :line, tolerance: Int = 0) -> Search
    fails InvalidInput {
  claim succeeds == is_valid_input(distances, track, tolerance)
  claim if succeeds { result.measured.is_exactly(distances, track, tolerance) }

  Search.new(Measurements.new(distances, track, tolerance), :skip)
}

// Searches for a short line of this many points whose distances are all different. There's always a
// result, and more steps may make it shorter.
pub fn design_line(point_count: Int, max_steps: Size = default_design_steps) -> Design
    fails InvalidInput {
  claim succeeds == (1 <= point_count <= 1_000_000_000)
  claim if succeeds { result.is_valid(point_count) and result.track is :line }

  design.on_line(point_count, max_steps)
}

// Like `design_line`, but searches for a small circle.
pub fn design_circle(point_count: Int, max_steps: Size = default_design_steps) -> Design
    fails InvalidInput {
  claim succeeds == (1 <= point_count <= 1_000_000_000)
  claim if succeeds { result.is_valid(point_count) and result.track is :circle(_) }

  design.on_circle(point_count, max_steps)
}
