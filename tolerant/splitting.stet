// Rebuilds points from distances that are only known within a tolerance.
//
// Trying each position would multiply the work by the tolerance for every point. So this search
// places a point in a whole span of positions at once. It splits regions of layouts into parts that
// don't overlap, and shrinks each part, until one holds a single layout or none.

part proofs/splitting

import ../core/distances { fits }
import ../core/measurements { Measurements }
import ../core/track { Track }
import ../regions/arc { Arc }
import ../regions/choice { Choice }
import ../regions/orienting { has_ordered_gaps, limit_orientation }
import ../regions/region { Region }
import ../regions/span { Span }
import ../regions/variations { Covered, Variations }
import ../regions/verdict { judge_center }
import ./windows { Windows, windows_are_not_empty }

pub type TolerantSearch {
  track: Track,
  tolerance: Int,
  pub readonly variations: Variations,
  windows: Windows,
  regions: List<Region>,
  pub readonly covered: Covered,
}

pub fn TolerantSearch.new(
  measured: Measurements,
  variations: Variations,
  take covered: Covered,
) -> TolerantSearch {
  require measured.point_count >= 2
  proved require measured.missing == 0 and covered.is_empty()
  claim result.variations == variations and identical(result.covered, covered)
  claim every layout: List<Int> {
    if fits(layout, measured) and has_ordered_gaps(layout, measured.track) {
      result.has_left(layout)
    }
  }

  (track, tolerance) = (measured.track, measured.tolerance)
  windows = Windows.new(measured)
  prove every layout: List<Int> {
    if fits(layout, measured) {
      measured.track.can_hold(layout) and layout.size == measured.point_count
    }
  }

  var regions = List<Region>()
  if first_region(measured, windows) is some(region) { regions.push(region) }
  TolerantSearch { track, tolerance, variations, windows, regions, covered }
}

fn first_region(measured: Measurements, windows: Windows) -> Region? {
  claim every layout: List<Int> {
    if windows.admit(layout) and is_within_windows(layout, measured, windows) {
      result is some(region) and region.has(layout)
    }
  }

  prove every layout: List<Int> {
    if windows.admit(layout) {
      every span in windows.spans { not span.is_empty() }
    }
  } by {
    windows_are_not_empty(windows, layout)
  }

  // A window is empty if its distance is too long for the circle.
  if windows.spans.any(window => window.is_empty()) { return none }
  length = match measured.track {
    :line => windows.spans[windows.spans.size - 1].high
    :circle(circumference) => circumference - 1
  }

  Region.up_to(length, measured.point_count)
}

pub fn TolerantSearch.is_finished(self) -> Bool {
  claim if result {
    every layout: List<Int> { not @has_left(layout) }
  }

  @regions.is_empty()
}

// Shrinks one region by a round, and splits it once it has settled. That can take thousands of
// rounds, so each is a step of its own. Returns a layout if it comes across one.
pub fn TolerantSearch.step(edit self) -> List<Int>? {
  claim @variations == old @variations
  claim if @variations is :skip { @covered.follows(old @covered, result) }
  claim if @variations is :keep or result is none {
    every layout: List<Int> {
      if (old self).has_left(layout) { @has_left(layout) or result == layout }
    }
  }

  var region = try @regions.pop()

  // A change by orienting alone doesn't earn another round, since each might gain only 1.
  limit_orientation(edit region, @track)
  match @windows.shrink(edit region) {
    :empty => return none
    :shrunk => {
      @regions.push(region)
      return none
    }
    :settled => {}
  }

  // A center is only tried once every point is placed. The whole region is then similar to it, so
  // unlike in the incomplete search, a shape leaves nothing of its region to search.
  verdict = judge_center(region, @variations, edit @covered, center => {
    placement(region, @windows.arcs, @track, @tolerance) else @windows.repair(center, region)
  })

  if verdict.choice() is some(choice) { split(edit @regions, region, choice) }
  verdict.points()
}

// Chooses a place, as wide as one window, for a point that has more room than that.
fn placement(region: Region, arcs: [Arc], track: Track, tolerance: Int) -> Choice? {
  width = 2 * tolerance
  loose = arcs.filter(arc => arc.lengths(region).width() > width)
  match track {
    // The largest unexplained distance goes at one end. The rest of the region has it at the other.
    :line => {
      arc = try loose.max_by(each => each.lengths(region).high)
      high = arc.lengths(region).high
      Choice { arc, lengths: Span { low: high - width, high } }
    }

    // Any two points may be farthest apart, so a circle is filled in outward from its first point.
    :circle(_) => {
      arc = try loose.min_by(each => (min(each.from, each.to), each.lengths(region).low))
      low = arc.lengths(region).low
      Choice { arc, lengths: Span { low, high: low + width } }
    }
  }
}

// Queues the parts of a region, so that the chosen one is searched first.
//
// Unlike the incomplete search's `Parts`, this keeps every part's region, and leaves it for its own
// step to tighten. A region here owes most of its bounds to the windows and not to the choices, so
// it would take many rounds to work one out again.
fn split(edit regions: List<Region>, region: Region, choice: Choice) {
  claim every layout: List<Int> {
    if region.has(layout) or any part in old regions { part.has(layout) } {
      any part in regions { part.has(layout) }
    }
  }

  [longer, shorter] = choice.others(region)
  choices = [longer, shorter, choice]
  for done, each in choices {
    invariant every layout: List<Int> {
      if region.has(layout) and choices[..done].any(earlier => earlier.has(layout)) {
        any part in regions { part.has(layout) }
      }
    }

    if each.lengths.is_empty() { continue }
    var part = region
    each.arc.limit(edit part, each.lengths)
    regions.push(part)
  }
}

// Whether the layout is a solution that the search is still to come to.
pub spec fn TolerantSearch.has_left(self, layout: [Int]) -> Bool {
  @is_seeking(layout) and any region in @regions { region.has(layout) }
}
