// Rebuilds points from a list of distances that has some missing, with or without a tolerance.
//
// Like the tolerant search, it splits regions of layouts. But any pair may be unmeasured, so a
// pair's bounds can't be narrowed to the readings. It works from the other side: each reading still
// needs a pair, and a region is dropped once too few of its pairs can reach them.

import ../core/measurements { Measurements }
import ../core/track { Track }
import ../tolerant/region { Region, Span }
import ../tolerant/similar { Covered }
import ../tolerant/splitting { Variations, orient, pin, split }
import ../tolerant/windows { Arc, Choice, forward_arcs }
import ./readings { Readings, distances_over }
import ./sketches { Sketches }

pub type IncompleteSearch {
  track: Track,
  variations: Variations,
  readings: Readings,
  arcs: List<Arc>,  // One for each pair of points.
  sketches: Sketches?,
  regions: List<Region>,
  covered: Covered,
}

pub fn IncompleteSearch.new(measured: Measurements, variations: Variations) -> IncompleteSearch {
  (track, tolerance) = (measured.track, measured.tolerance)
  var regions = List<Region>(), sketches: Sketches? = none
  if first_region(measured) is some(whole) {
    if needs_sketches(measured) {
      sketches = Sketches.new(measured, whole)
    } else {
      regions.push(whole)
    }
  }

  IncompleteSearch {
    track,
    variations: if tolerance == 0 { :keep } else { variations },
    readings: Readings.new(measured),
    arcs: forward_arcs(measured.point_count),
    sketches,
    regions,
    covered: Covered.new(track, 2 * tolerance),
  }
}

fn first_region(measured: Measurements) -> Region? {
  largest = measured.distances.max() else panic("not every distance can be missing")
  length = match measured.track {
    // On a longer line, its ends would be unmeasured, and so would each other point and one end.
    :line => 2 * (largest + measured.tolerance)
    :circle(circumference) => circumference - 1
  }

  Region.up_to(length, measured.point_count)
}

// A line's largest readings belong near its ends, so splitting finds their pairs quickly, however
// crowded it is. That's lost on a circle, and fades with each distance that's missing.
fn needs_sketches(measured: Measurements) -> Bool {
  measured.track is :circle(_) or measured.missing > 3
}

pub fn IncompleteSearch.is_finished(self) -> Bool {
  @regions.is_empty() and (@sketches is none or @sketches is some(more) and more.is_finished())
}

// Drops or splits one region, or works on the next sketch if there is none. Returns a layout if it
// comes across one.
pub fn IncompleteSearch.step(edit self) -> List<Int>? {
  var region = try (@regions.pop() else @sketch())

  // A sketch has already chosen where a circle starts.
  if @track is :line { orient(edit region, @track) }
  if not region.tighten() { return none }
  pairs = @arcs.map(arc => distances_over(arc.lengths(region), @track))
  left = @readings.left_by(pairs)
  if pairs.count(pair => left.meet(pair)) < left.distances.size { return none }

  center = region.center()
  if @covered.similar_to(center) is some(layout) {
    if @covered.close_in_on(layout, region) is some(choice) { split(edit @regions, region, choice) }
    return none
  }

  if @repair(center, pairs, region) is some(choice) {
    split(edit @regions, region, choice)
    return none
  }

  // The center fits. The region may hold other shapes too, so it gets another look.
  if @variations is :skip {
    @covered.add(center)
    @regions.push(region)
  } else if pin(center, region) is some(choice) {
    split(edit @regions, region, choice)
  }

  center
}

fn IncompleteSearch.sketch(edit self) -> Region? {
  edit sketches = @sketches else return none
  sketches.step()
}

// Returns a choice that moves a pair to the largest reading that the center leaves without one. If
// it returns none, the center fits.
fn IncompleteSearch.repair(self, center: [Int], pairs: [Span], region: Region) -> Choice? {
  // A pair that has a lot of room meets a reading only by chance, so it doesn't count yet.
  placed = List.filled_by(pairs.size, i => {
    if pairs[i].width() > 4 * @readings.tolerance { return none }
    distance = @track.distance(center[@arcs[i].to] - center[@arcs[i].from])
    some(Span { low: distance, high: distance })
  })

  left = @readings.left_by(placed.filter_map(pair => pair))
  if left.distances.is_empty() { return none }
  spare = List
    .filled_by(pairs.size, i => i)
    .filter(i => not (placed[i] is some(pair) and left.meet(pair)))
  for distance in reverse left.distances {
    window = Span { low: distance - left.tolerance, high: distance + left.tolerance }
    i = spare.filter(each => pairs[each].overlaps(window)).max_by(each => pairs[each].high)
      else continue
    return Choice { arc: @arcs[i], lengths: lengths_for(window, @arcs[i].lengths(region), @track) }
  }

  panic("a region that's kept has a pair for each reading")
}

// Returns lengths that give these distances, and overlap the `possible` ones. On a circle, they may
// have to go the longer way around.
fn lengths_for(distances: Span, possible: Span, track: Track) -> Span {
  :circle(around) = track else return distances
  short = Span { ..distances, high: min(distances.high, around / 2) }
  if short.overlaps(possible) { return short }
  Span { low: around - short.high, high: around - short.low }
}
