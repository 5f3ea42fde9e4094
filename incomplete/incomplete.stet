// Rebuilds points from a list of distances that has some missing, with or without a tolerance.
//
// Like the tolerant search, it splits regions of layouts. But any pair may be unmeasured, so a
// pair's bounds can't be narrowed to the readings. It works from the other side: each reading still
// needs a pair, and a region is dropped once too few of its pairs can reach them.

part proofs/incomplete

import ../core/distances { Ordering, distances_of, fits, is_within, missing_pair_has_point }
import ../core/measurements { Measurements }
import ../core/symmetry { is_orientation_of, orientation_stays_on_track, rotation_of }
import ../core/track { Track }
import ../tolerant/region { Region, Span, is_line_up_to }
import ../tolerant/similar { Covered }
import ../tolerant/splitting {
  Variations, is_oriented, orient, pin, some_orientation_is_kept, split,
}
import ../tolerant/windows { Arc, Choice, circle_goes_the_shorter_way, forward_arcs, lengths_of }
import ./readings {
  Readings, are_inside, distances_over, line_is_short, only_so_many_miss, spans_miss_no_more,
}
import ./sketches { Sketches, is_anchored }

pub type IncompleteSearch {
  measured: Measurements,
  pub readonly variations: Variations,
  readings: Readings,
  arcs: List<Arc>,  // One for each pair of points.
  sketches: Sketches?,
  regions: List<Region>,
  pub readonly covered: Covered,
}
  claim @readings.are_from(@measured)

pub fn IncompleteSearch.new(
  measured: Measurements,
  variations: Variations,
  take covered: Covered,
) -> IncompleteSearch {
  proved require measured.missing > 0 and covered.is_empty()
  claim result.variations == variations and identical(result.covered, covered)
  claim every layout: List<Int> {
    if fits(layout, measured) and is_turned(layout, measured) { result.has_left(layout) }
  }

  readings = Readings.new(measured)
  largest = measured.distances.max() else panic("not every distance can be missing")
  length = match measured.track {
    // On a longer line, its ends would be unmeasured, and so would each other point and one end.
    :line => 2 * (largest + measured.tolerance)
    :circle(circumference) => circumference - 1
  }

  prove every layout: List<Int> {
    if fits(layout, measured) and is_turned(layout, measured) {
      is_line_up_to(layout, length, measured.point_count) and is_anchored(layout, measured)
    }
  } by {
    if measured.track is :line {
      line_is_short(readings, largest + measured.tolerance, layout, measured)
      line_is_anchored(layout, measured)
    }
  }

  var regions = List<Region>(), sketches: Sketches? = none
  if Region.up_to(length, measured.point_count) is some(whole) {
    if needs_sketches(measured, readings) {
      sketches = Sketches.new(measured, whole)
    } else {
      regions.push(whole)
    }
  }

  IncompleteSearch {
    measured,
    variations,
    readings,
    arcs: forward_arcs(measured.point_count),
    sketches,
    regions,
    covered,
  }
}

// A line's largest readings belong near its ends, so splitting finds their pairs quickly, however
// crowded it is. That's lost on a circle, and fades with each distance that's missing.
fn needs_sketches(measured: Measurements, readings: Readings) -> Bool {
  measured.track is :circle(_) or measured.missing > 3 and not readings.run_together()
}

pub fn IncompleteSearch.is_finished(self) -> Bool {
  claim if result {
    every layout: List<Int> { not @has_left(layout) }
  }

  @regions.is_empty() and (@sketches is none or @sketches is some(more) and more.is_finished())
}

// Drops or splits one region, or works on the next sketch if there is none. Returns a layout if it
// comes across one.
pub fn IncompleteSearch.step(edit self) -> List<Int>? {
  claim @variations == old @variations
  claim if @variations is :skip { @covered.follows(old @covered, result) }
  claim if @variations is :keep or result is none {
    every layout: List<Int> {
      if (old self).has_left(layout) { @has_left(layout) or result == layout }
    }
  }

  var region = try @next_region()

  // A sketch has already chosen where a circle starts.
  if @measured.track is :line { orient(edit region, :line) }
  if not region.tighten() { return none }
  pairs = pairs_in(region, @arcs, @measured.track)
  if not could_explain(pairs, @readings, @measured) { return none }

  center = region.center()
  if @covered.similar_to(center, region) is some(layout) {
    if @covered.close_in_on(layout, region) is some(choice) { split(edit @regions, region, choice) }
    return none
  }

  if @repair(center, pairs, region) is some(choice) {
    split(edit @regions, region, choice)
    return none
  }

  // The center fits. The region may hold other shapes too, so it gets another look.
  if @variations is :skip {
    @covered.add(center)
    @regions.push(region)
  } else if pin(center, region) is some(choice) {
    split(edit @regions, region, choice)
  }

  center
}

fn IncompleteSearch.next_region(edit self) -> Region? {
  claim every layout: List<Int> {
    if (old self).has_left(layout) {
      @has_left(layout) or @is_seeking(layout) and result is some(region) and region.has(layout)
    }
  }

  if @regions.pop() is some(region) { return region }
  edit sketches = @sketches else return none
  sketches.step()
}

// Returns the distances that each pair can have.
fn pairs_in(region: Region, arcs: [Arc], track: Track) -> List<Span> {
  claim every layout: List<Int> {
    if region.has(layout) and lengths_of(arcs, layout) == distances_of(layout, :line) {
      are_inside(distances_of(layout, track), result)
    }
  }

  pairs = arcs.map(arc => distances_over(arc.lengths(region), track))
  prove every layout: List<Int> {
    if region.has(layout) and lengths_of(arcs, layout) == distances_of(layout, :line) {
      are_inside(distances_of(layout, track), pairs)
    }
  } by {
    if track is :circle(around) { circle_goes_the_shorter_way(layout, around) }
  }

  pairs
}

// Whether each reading could have one of the pairs to itself.
fn could_explain(pairs: [Span], readings: Readings, measured: Measurements) -> Bool {
  proved require readings.are_from(measured)
  claim every layout: List<Int> {
    if fits(layout, measured) and are_inside(distances_of(layout, measured.track), pairs) { result }
  }

  left = readings.left_by(pairs)
  meeting = pairs.size - left.count_misses(pairs)
  prove every layout: List<Int> {
    if fits(layout, measured) and are_inside(distances_of(layout, measured.track), pairs) {
      meeting >= left.distances.size
    }
  } by {
    only_so_many_miss(left, layout, measured)
    spans_miss_no_more(left, pairs, distances_of(layout, measured.track))
  }

  meeting >= left.distances.size
}

// Returns a choice that moves a pair to the largest reading that the center leaves without one. If
// it returns none, the center fits.
fn IncompleteSearch.repair(self, center: [Int], pairs: [Span], region: Region) -> Choice? {
  // A pair that has a lot of room meets a reading only by chance, so it doesn't count yet.
  placed = List.filled_by(pairs.size, i => {
    if pairs[i].width() > 4 * @readings.tolerance { return none }
    distance = @measured.track.distance(center[@arcs[i].to] - center[@arcs[i].from])
    some(Span { low: distance, high: distance })
  })

  left = @readings.left_by(placed.filter_map(pair => pair))
  if left.distances.is_empty() { return none }
  spare = List
    .filled_by(pairs.size, i => i)
    .filter(i => not (placed[i] is some(pair) and left.meet(pair)))
  for distance in reverse left.distances {
    window = Span { low: distance - left.tolerance, high: distance + left.tolerance }
    i = spare.filter(each => pairs[each].overlaps(window)).max_by(each => pairs[each].high)
      else continue
    return Choice {
      arc: @arcs[i],
      lengths: lengths_for(window, @arcs[i].lengths(region), @measured.track),
    }
  }

  panic("a region that's kept has a pair for each reading")
}

// Returns lengths that give these distances, and overlap the `possible` ones. On a circle, they may
// have to go the longer way around.
fn lengths_for(distances: Span, possible: Span, track: Track) -> Span {
  :circle(around) = track else return distances
  short = Span { ..distances, high: min(distances.high, around / 2) }
  if short.overlaps(possible) { return short }
  Span { low: around - short.high, high: around - short.low }
}

// Whether the layout is a solution that the search is still to come to.
pub spec fn IncompleteSearch.has_left(self, layout: [Int]) -> Bool {
  @is_seeking(layout)
    and ((any region in @regions { region.has(layout) })
      or @sketches is some(more) and more.has_left(layout))
}

// Whether the layout is turned in a way that the search looks for.
pub spec fn is_turned(layout: [Int], measured: Measurements) -> Bool {
  if measured.track is :line { is_oriented(layout, :line) } else { is_anchored(layout, measured) }
}
