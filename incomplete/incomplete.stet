// Rebuilds points from a list of distances that has some missing, with or without a tolerance.
//
// Like the tolerant search, it splits regions of layouts. But any pair may be unmeasured, so a
// pair's bounds can't just be narrowed to the readings. It works from the other side: each reading
// still needs a pair, and a region is dropped once too few of its pairs can meet them. If there
// are only just enough for some readings, those pairs are narrowed.

part proofs/incomplete

import ../core/distances {
  Ordering, circle_goes_the_shorter_way, distances_of, fits, is_within, missing_pair_has_point,
}
import ../core/measurements { Measurements }
import ../core/symmetry { is_orientation_of, orientation_stays_on_track, rotation_of }
import ../core/track { Track }
import ../regions/arc { Arc, forward_arcs, lengths_of }
import ../regions/orienting {
  has_ordered_gaps, narrow_line_orientation, some_orientation_has_ordered_gaps,
}
import ../regions/region { Region, is_line_up_to }
import ../regions/span { Span }
import ../regions/variations { Covered, Variations }
import ../regions/verdict { judge_center }
import ./choosing { Survey }
import ./matching { Matching }
import ./parts { Parts }
import ./readings {
  Readings, Selection, are_inside, distances_over, no_pair_is_far, no_ranks, readings_need_pairs,
}
import ./sketching/sketches { Sketches, can_be_sketched }

pub type IncompleteSearch {
  measured: Measurements,
  pub readonly variations: Variations,
  readings: Readings,
  arcs: List<Arc>,    // One for each pair of points.
  ranks: List<Span>,  // The readings that each arc met in the last step. Most stay the same.
  sketches: Sketches?,
  parts: Parts,
  pub readonly covered: Covered,
}
  claim @readings.are_from(@measured)

pub fn IncompleteSearch.new(
  measured: Measurements,
  variations: Variations,
  take covered: Covered,
) -> IncompleteSearch {
  proved require measured.missing > 0 and covered.is_empty()
  claim result.variations == variations and identical(result.covered, covered)
  claim every layout: List<Int> {
    if fits(layout, measured) and starts_as_searched(layout, measured) { result.has_left(layout) }
  }

  readings = Readings.new(measured)
  largest = measured.distances.max() else panic("not every distance can be missing")
  length = match measured.track {
    // On a longer line, its ends would be unmeasured, and so would each other point and one end.
    :line => 2 * (largest + measured.tolerance)
    :circle(circumference) => circumference - 1
  }

  prove every layout: List<Int> {
    if fits(layout, measured) and starts_as_searched(layout, measured) {
      is_line_up_to(layout, length, measured.point_count) and can_be_sketched(layout, measured)
    }
  } by {
    if measured.track is :line {
      no_pair_is_far(
        0,
        layout[layout.size - 1],
        readings,
        largest + measured.tolerance,
        layout,
        measured,
      )
      line_can_be_sketched(layout, measured)
    }
  }

  var parts = Parts.empty(), sketches: Sketches? = none
  if Region.up_to(length, measured.point_count) is some(whole) {
    if needs_sketches(measured, readings) {
      sketches = Sketches.new(measured, whole)
    } else {
      parts = Parts.of(whole)
    }
  }

  IncompleteSearch {
    measured,
    variations,
    readings,
    arcs: forward_arcs(measured.point_count),
    ranks: List.filled(measured.distances.size + measured.missing, no_ranks),
    sketches,
    parts,
    covered,
  }
}

// With up to this many distances missing, a line is never sketched.
const most_missing_without_sketches = 3

// A line's largest readings belong near its ends, so splitting finds their pairs quickly, however
// crowded it is. That's lost on a circle, and fades with each distance that's missing, though it's
// still the quicker way if the readings run together.
fn needs_sketches(measured: Measurements, readings: Readings) -> Bool {
  measured.track is :circle(_)
    or measured.missing > most_missing_without_sketches and not readings.run_together()
}

pub fn IncompleteSearch.is_finished(self) -> Bool {
  claim if result {
    every layout: List<Int> { not @has_left(layout) }
  }

  @parts.is_empty() and (@sketches is none or @sketches is some(more) and more.is_finished())
}

// Drops or splits one region, or works on the next sketch if there is none. Returns a layout if it
// comes across one.
pub fn IncompleteSearch.step(edit self) -> List<Int>? {
  claim @variations == old @variations
  claim if @variations is :skip { @covered.follows(old @covered, result) }
  claim if @variations is :keep or result is none {
    every layout: List<Int> {
      if (old self).has_left(layout) { @has_left(layout) or result == layout }
    }
  }

  var region = try @next_region()

  // A step doesn't tighten its region, so orienting has to keep it tight. A circle isn't oriented
  // here, since its sketch has already chosen where it starts.
  track = @measured.track
  if track is :line and not narrow_line_orientation(edit region) { return none }

  pairs = pairs_in(region, @arcs, track)
  @ranks = ranks_of(pairs, @readings, guesses: @ranks)
  scarce = scarce_readings(@readings, @ranks, @measured)
  spare_pairs = scarce.spare_pairs()
  if spare_pairs < 0 { return none }

  survey = Survey { readings: @readings, track, region, arcs: @arcs, pairs, ranks: @ranks }
  verdict = judge_center(region, @variations, edit @covered, center => {
    survey.link() else survey.repair(center)
  })

  // A pair's distance on a circle allows two runs of lengths, and a region can hold only one.
  can_narrow = verdict is :needs_repair(_) and track is :line and spare_pairs == 0
  if can_narrow and not narrow_needed_pairs(scarce, @arcs, edit region) { return none }
  if verdict.choice() is some(choice) { @parts.split(region, choice) }
  verdict.points()
}

fn ranks_of(pairs: [Span], readings: Readings, guesses: [Span]) -> List<Span> {
  claim every actual: List<Int> {
    if are_inside(actual, pairs) { readings.are_ranked(result, actual) }
  }

  List.filled_by(pairs.size, i => readings.ranks_of(pairs[i], guesses[i]))
}

// Returns readings that have too few pairs, or if there are none, those that have just enough.
fn scarce_readings(readings: Readings, ranks: [Span], measured: Measurements) -> Selection {
  proved require readings.are_from(measured)
  claim every layout: List<Int> {
    actual = distances_of(layout, measured.track)
    if fits(layout, measured) and readings.are_ranked(ranks, actual) { result.is_served_by(actual) }
  }

  matching = Matching.new(ranks, readings.distances.size)
  is_scarce = if matching.is_complete() { matching.critical() } else { matching.left_over() }
  scarce = readings.select(is_scarce, ranks)
  prove scarce.readings.are_from(measured)
  prove every layout: List<Int> {
    if fits(layout, measured)
        and scarce.readings.are_ranked(scarce.ranks, distances_of(layout, measured.track)) {
      scarce.is_served_by(distances_of(layout, measured.track))
    }
  } by {
    readings_need_pairs(scarce, layout, measured)
  }

  scarce
}

// Narrowing a pair takes time for each other pair, so narrowing them all could take a very long
// step. A step narrows this many for each point, and the rest get their turn in a later one.
const narrowings_per_point = 4

// These readings need every pair that meets them, so none of those can be unmeasured, or explain
// another reading. Narrows a line's region to suit, and returns false if that leaves nothing.
fn narrow_needed_pairs(critical: Selection, arcs: [Arc], edit region: Region) -> Bool {
  claim every layout: List<Int> {
    if (old region).has(layout) and critical.takes_every_pair(lengths_of(arcs, layout)) {
      result and region.has(layout)
    }
  }

  var allowed = narrowings_per_point * region.point_count
  for i, ranks in reverse critical.ranks {
    if ranks.is_empty() { continue }
    window = critical.readings.window(ranks)
    lengths = arcs[i].lengths(region)
    if window.low <= lengths.low and lengths.high <= window.high { continue }
    if not arcs[i].narrow(edit region, window) { return false }
    allowed -= 1
    if allowed == 0 { break }
  }

  true
}

fn IncompleteSearch.next_region(edit self) -> Region? {
  claim every layout: List<Int> {
    if (old self).has_left(layout) {
      @has_left(layout)
        or @is_seeking(layout)
          and @parts.is_at(layout)
          and result is some(region)
          and region.has(layout)
    }
  }

  if @parts.is_empty() and edit @sketches is some(sketches) {
    var whole = try sketches.step()
    if whole.tighten() { @parts = Parts.of(whole) }
  }

  @parts.pop()
}

// Returns the distances that each pair can have.
fn pairs_in(region: Region, arcs: [Arc], track: Track) -> List<Span> {
  claim every layout: List<Int> {
    if region.has(layout) and lengths_of(arcs, layout) == distances_of(layout, :line) {
      are_inside(distances_of(layout, track), result)
    }
  }

  pairs = arcs.map(arc => distances_over(arc.lengths(region), track))
  prove every layout: List<Int> {
    if region.has(layout) and lengths_of(arcs, layout) == distances_of(layout, :line) {
      are_inside(distances_of(layout, track), pairs)
    }
  } by {
    if track is :circle(around) { circle_goes_the_shorter_way(layout, around) }
  }

  pairs
}

// Whether the layout is a solution that the search is still to come to.
pub spec fn IncompleteSearch.has_left(self, layout: [Int]) -> Bool {
  @is_seeking(layout) and (@parts.has(layout) or @sketches is some(more) and more.has_left(layout))
}

// Whether the layout starts where the search has it start: a line at its shorter end gap, and a
// circle at its largest reading.
pub spec fn starts_as_searched(layout: [Int], measured: Measurements) -> Bool {
  if measured.track is :line {
    has_ordered_gaps(layout, :line)
  } else {
    can_be_sketched(layout, measured)
  }
}
