// Finds roughly where a layout's points could be, before it's known which comes where in the order.
//
// It starts with the two ends of the largest reading, and adds one point at a time. A pair that
// meets no reading is a miss, and only so many pairs can miss. The points still to come have to
// share what's left of those, so one of them has no more than its share. There are few places for
// such a point, and the search tries the layouts that use one and then those that don't.

part proofs/sketches

import ../../core/distances {
  distances_from, distances_of, fits, fitting_points_are_on_track, is_part_of,
}
import ../../core/measurements { Measurements }
import ../../core/track { Track, ascends }
import ../../regions/region { Region }
import ../../regions/span { Span }
import ../readings {
  Readings, adding_a_point_adds_its_misses, are_inside, misses_add_up, only_so_many_miss,
  spans_miss_no_more, unplaced_in, unplaced_points_complete_it,
}
import ./branches { Branch, limit_memory }
import ./sketch { Sketch, are_in, is_drawn, pairs_among, region_of }
import ./spans { between, covers, cut, edges_around }

pub type Sketches {
  measured: Measurements,
  readings: Readings,
  whole: Region,
  branches: List<Branch>,
}
  claim @readings.are_from(@measured)

// Looks for the layouts in the `whole` region.
pub fn Sketches.new(measured: Measurements, whole: Region) -> Sketches {
  claim every layout: List<Int> {
    if fits(layout, measured) and whole.has(layout) and is_anchored(layout, measured) {
      result.has_left(layout)
    }
  }

  largest = measured.distances.max() else panic("not every distance can be missing")
  length = whole.offset(0, measured.point_count - 1).high
  var far = Span { low: max(largest - measured.tolerance, 1), high: largest + measured.tolerance }
  var before = Span { low: -length, high: far.low - 1 }
  if measured.track is :circle(around) {
    far.high = min(far.high, around / 2)
    before.low = 1
  }

  after = Span { low: far.high + 1, high: length }
  open = [before, after].filter(span => not span.is_empty())
  sketch = Sketch { places: [Span { low: 0, high: 0 }], open, cut_by: 0 }
  first = Branch { sketch, candidates: [far] }
  prove every layout: List<Int> {
    if fits(layout, measured) and whole.has(layout) and is_anchored(layout, measured) {
      not far.is_empty() and first.has(layout)
    }
  } by {
    fitting_points_are_on_track(layout, measured)
    prove every from in layout {
      if starts_reading(from, largest, layout, measured) {
        not far.is_empty() and first.has(layout)
      }
    } by {
      prove first.leads_to(layout, [from])
    }
  }

  branches: List<Branch> = if not far.is_empty() { [first] } else { [] }
  Sketches { measured, readings: Readings.new(measured), whole, branches }
}

pub fn Sketches.is_finished(self) -> Bool {
  claim if result {
    every layout: List<Int> { not @has_left(layout) }
  }

  @branches.is_empty()
}

// Tries one place for the next point. If that's the last point, it returns the sketch's layouts.
pub fn Sketches.step(edit self) -> Region? {
  claim every layout: List<Int> {
    if (old self).has_left(layout) {
      @has_left(layout) or result is some(region) and region.has(layout)
    }
  }

  spec before = self
  var branch = try @branches.pop()
  sketch = try branch.split_off()
  if not branch.candidates.is_empty() { @branches.push(branch) }
  prove every layout: List<Int> {
    if before.has_left(layout) {
      @has_left(layout)
        or sketch.has(layout) and ascends(layout) and layout.size == @measured.point_count
    }
  }

  if sketch.places.size == @measured.point_count { return region_of(sketch, @whole) }
  next = try branch_from(sketch, @readings, @measured)
  limit_memory(edit @branches, @readings.distances.size)
  @branches.push(next)
  none
}

const max_extra_misses = 8

// An open span, and how many of the places a point in it is known to miss.
data Prospect { span: Span, misses: Int }

// Returns the places for the sketch's next point, or none if too many pairs would miss.
fn branch_from(take sketch: Sketch, readings: Readings, measured: Measurements) -> Branch? {
  require sketch.places.size < measured.point_count
  proved require readings.are_from(measured)
  claim every layout: List<Int> {
    if fits(layout, measured) and (old sketch).has(layout) {
      result is some(branch) and branch.has(layout)
    }
  }

  spec given = sketch
  track = measured.track
  pairs = pairs_among(sketch.places, track)
  left = readings.left_by(pairs)
  prove left.are_from(measured)

  // Each of those readings needs a pair, and this many of the pairs to come aren't needed.
  pair_count = measured.distances.size + measured.missing
  spare = pair_count - left.distances.size - left.count_misses(pairs)
  unplaced = measured.point_count - sketch.places.size
  prove every layout: List<Int> {
    every placed: List<Int> {
      if fits(layout, measured) and is_drawn(layout, placed, given.places, given.open) {
        spare >= 0
          and can_spare(spare, left, layout, placed, track)
          and layout.size == measured.point_count
      }
    }
  } by {
    spare_is_enough(spare, left, pairs, layout, placed, measured)
  }

  if spare < 0 { return none }

  // A point that misses at most its share of the places meets one of any `share + 1`.
  share = spare / unplaced
  while sketch.cut_by <= share {
    invariant every layout: List<Int> {
      every placed: List<Int> {
        if is_drawn(layout, placed, given.places, given.open) {
          is_drawn(layout, placed, given.places, sketch.open)
        }
      }
    }

    edges = edges_around(sketch.places[sketch.cut_by], left, track)
    sketch.open = cut(sketch.open, edges, 2 * left.tolerance)
    sketch.cut_by += 1
  }

  // Counting past the share only serves to close a span, which isn't worth a long step.
  prospects = prospects_of(sketch, min(spare, share + max_extra_misses) + 1, left, track)
  prove every layout: List<Int> {
    every placed: List<Int> {
      if fits(layout, measured) and is_drawn(layout, placed, given.places, given.open) {
        are_fair(prospects, left, layout, placed, track)
      }
    }
  }

  if lacks_room(prospects, unplaced, spare, left, track) { return none }

  candidates = prospects.filter(each => each.misses <= share).sorted_by(each => -each.misses)
  others = prospects.filter(each => share < each.misses <= spare)
  branch = Branch {
    sketch: Sketch { ..sketch, open: others.map(each => each.span) },
    candidates: candidates.map(each => each.span),
  }

  prove every each in prospects {
    (if each.misses <= share { branch.candidates.has(each.span) })
      and if each.misses <= spare { (branch.candidates + branch.sketch.open).has(each.span) }
  }

  prove every layout: List<Int> {
    every placed: List<Int> {
      if fits(layout, measured) and is_drawn(layout, placed, given.places, given.open) {
        branch.leads_to(layout, placed)
      }
    }
  } by {
    misses_are_shared(spare, share, left, layout, placed, track)
  }

  if branch.candidates.is_empty() { none } else { branch }
}

// Counts each open span's misses, up to `enough`.
fn prospects_of(sketch: Sketch, enough: Int, left: Readings, track: Track) -> List<Prospect> {
  claim every layout: List<Int> {
    every placed: List<Int> {
      if is_drawn(layout, placed, sketch.places, sketch.open) {
        are_fair(result, left, layout, placed, track)
      }
    }
  }

  var prospects = List<Prospect>()
  for span in sketch.open {
    prospects.push(Prospect {
      span,
      misses: count_misses(span, sketch.places, enough, left, track),
    })
  }

  prospects
}

fn count_misses(span: Span, places: [Span], enough: Int, left: Readings, track: Track) -> Int {
  claim result >= 0
  claim every placed: List<Int> {
    every point: Int {
      if are_in(placed, places) and not placed.has(point) and span.has(point - placed[0]) {
        result <= left.misses_from(point, placed, track)
      }
    }
  }

  var misses = 0
  for i, place in places {
    invariant every placed: List<Int> {
      every point: Int {
        if are_in(placed, places) and not placed.has(point) and span.has(point - placed[0]) {
          misses <= left.misses_from(point, placed[..i], track)
        }
      }
    }

    if misses == enough { break }
    if not left.meet(between(place, span, track)) { misses += 1 }
  }

  misses
}

// A point misses something unless it's the first in a span that misses nothing. That's so if the
// span is too narrow for a reading, since two points in it would then miss each other.
fn lacks_room(
  prospects: [Prospect],
  unplaced: Int,
  spare: Int,
  left: Readings,
  track: Track,
) -> Bool {
  claim every layout: List<Int> {
    every placed: List<Int> {
      if can_spare(spare, left, layout, placed, track)
          and are_fair(prospects, left, layout, placed, track)
          and layout.size == placed.size + unplaced {
        not result
      }
    }
  } by {
    if result {
      perfect_spans_are_needed(
        spare,
        prospects.filter(each => each.misses == 0).map(each => each.span),
        left,
        layout,
        placed,
        track,
      )
    }
  }

  perfect = prospects.filter(each => each.misses == 0).map(each => each.span)
  shortest = left.distances.first() else return false
  perfect.size + spare < unplaced
    and perfect.all(span => span.width() < max(shortest - left.tolerance, 1))
}

// Whether the layout is a solution that's in a sketch that the search is still to come to.
pub spec fn Sketches.has_left(self, layout: [Int]) -> Bool {
  fits(layout, @measured) and @whole.has(layout) and any branch in @branches { branch.has(layout) }
}

// Whether the largest reading has a pair, which on a circle goes the short way forward from 0.
pub spec fn is_anchored(layout: [Int], measured: Measurements) -> Bool {
  every largest in measured.distances {
    (any distance in measured.distances { distance > largest })
      or any from in layout { starts_reading(from, largest, layout, measured) }
  }
}

spec fn starts_reading(from: Int, given: Int, layout: [Int], measured: Measurements) -> Bool {
  any to in layout {
    from < to
      and -measured.tolerance <= to - from - given <= measured.tolerance
      and if measured.track is :circle(around) { from == 0 and 2 * to <= around }
  }
}
