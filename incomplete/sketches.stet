// Finds roughly where a layout's points could be, before it's known which comes where in the order.
//
// It starts with the two ends of the largest reading, and adds one point at a time. A pair that
// meets no reading is a miss, and only so many pairs can miss. The points still to come have to
// share what's left of those, so one of them has no more than its share. There are few places for
// such a point, and the search tries the layouts that use one and then those that don't.

part proofs/sketches

import ../core/distances {
  distances_from, distances_of, fits, fitting_points_are_on_track, is_part_of,
}
import ../core/measurements { Measurements }
import ../core/track { Track, ascends }
import ../regions/region { Region }
import ../regions/span { Span }
import ./readings {
  Readings, adding_a_point_adds_its_misses, are_inside, distances_over, misses_add_up,
  only_so_many_miss, spans_miss_no_more, unplaced_in, unplaced_points_complete_it,
}

// The layouts that have a point of their own in each of the places, and all the rest in the open
// spans. Positions are measured from the first place.
type Sketch {
  places: List<Span>,
  open: List<Span>,
  cut_by: Int,  // How many of the places the open spans have been cut to suit.
}

// A sketch for which the candidates are open too, and one of them has to hold the next point.
type Branch { sketch: Sketch, candidates: List<Span> }

pub type Sketches {
  measured: Measurements,
  readings: Readings,
  whole: Region,
  branches: List<Branch>,
}
  claim @readings.are_from(@measured)

// Looks for the layouts in the `whole` region.
pub fn Sketches.new(measured: Measurements, whole: Region) -> Sketches {
  claim every layout: List<Int> {
    if fits(layout, measured) and whole.has(layout) and is_anchored(layout, measured) {
      result.has_left(layout)
    }
  }

  largest = measured.distances.max() else panic("not every distance can be missing")
  length = whole.offset(0, measured.point_count - 1).high
  var far = Span { low: max(largest - measured.tolerance, 1), high: largest + measured.tolerance }
  var before = Span { low: -length, high: far.low - 1 }
  if measured.track is :circle(around) {
    far.high = min(far.high, around / 2)
    before.low = 1
  }

  after = Span { low: far.high + 1, high: length }
  open = [before, after].filter(span => not span.is_empty())
  sketch = Sketch { places: [Span { low: 0, high: 0 }], open, cut_by: 0 }
  first = Branch { sketch, candidates: [far] }
  prove every layout: List<Int> {
    if fits(layout, measured) and whole.has(layout) and is_anchored(layout, measured) {
      not far.is_empty() and first.has(layout)
    }
  } by {
    fitting_points_are_on_track(layout, measured)
    prove every from in layout {
      if starts_reading(from, largest, layout, measured) {
        not far.is_empty() and first.has(layout)
      }
    } by {
      prove first.leads_to(layout, [from])
    }
  }

  branches: List<Branch> = if not far.is_empty() { [first] } else { [] }
  Sketches { measured, readings: Readings.new(measured), whole, branches }
}

pub fn Sketches.is_finished(self) -> Bool {
  claim if result {
    every layout: List<Int> { not @has_left(layout) }
  }

  @branches.is_empty()
}

// Tries one place for the next point. If that's the last point, it returns the sketch's layouts.
pub fn Sketches.step(edit self) -> Region? {
  claim every layout: List<Int> {
    if (old self).has_left(layout) {
      @has_left(layout) or result is some(region) and region.has(layout)
    }
  }

  spec before = self
  var branch = try @branches.pop()
  sketch = try branch.split_off()
  if not branch.candidates.is_empty() { @branches.push(branch) }
  prove every layout: List<Int> {
    if before.has_left(layout) {
      @has_left(layout)
        or sketch.has(layout) and ascends(layout) and layout.size == @measured.point_count
    }
  }

  if sketch.places.size == @measured.point_count { return region_of(sketch, @whole) }
  next = try branch_from(sketch, @readings, @measured)
  if @holds_too_much() and edit @branches.last() is some(parent) { parent.rejoin() }
  @branches.push(next)
  none
}

// A branch can have several open spans for each reading, and there can be a branch for each point.
// That would take cubic memory, so past this, a branch has its spans joined up while it waits.
fn Sketches.holds_too_much(self) -> Bool {
  spans = @branches.sum(branch => branch.sketch.open.size)
  spans > max(spans_per_reading * @readings.distances.size, few_spans)
}

const spans_per_reading = 16
const few_spans = 200_000

fn Branch.rejoin(edit self) {
  claim every layout: List<Int> {
    if (old self).has(layout) { @has(layout) }
  }

  @sketch.open = joined(@sketch.open.sorted_by(span => span.low))
  @sketch.cut_by = 0
}

// Joins each span to the one before it, if that ends just where it starts.
fn joined(spans: [Span]) -> List<Span> {
  claim every position: Int {
    if covers(spans, position) { covers(result, position) }
  }

  var runs = List<Span>()
  for span in spans {
    if edit runs.last() is some(run) and run.high + 1 == span.low {
      run = Span { low: min(run.low, span.low), high: max(run.high, span.high) }
    } else {
      runs.push(span)
    }
  }

  runs
}

// Takes out the layouts whose next point is in the last candidate.
fn Branch.split_off(edit self) -> Sketch? {
  claim every layout: List<Int> {
    if (old self).has(layout) {
      result is some(sketch) and (sketch.has(layout) or @has(layout) and not @candidates.is_empty())
    }
  }

  spec before = self
  place = try @candidates.pop()

  // The place stays open if it has room for another point.
  var open = @candidates + @sketch.open
  if place.width() > 0 { open.push(place) }
  sketch = Sketch { places: @sketch.places + [place], open, cut_by: @sketch.cut_by }
  prove every layout: List<Int> {
    every placed: List<Int> {
      if before.leads_to(layout, placed) { sketch.has(layout) or @leads_to(layout, placed) }
    }
  } by {
    if layout.first_where(point => not placed.has(point) and place.has(point - placed[0]))
        is some(next) {
      prove is_drawn(layout, placed + [next], sketch.places, sketch.open)
    }
  }

  sketch
}

const max_extra_misses = 8

// An open span, and how many of the places a point in it is known to miss.
data Prospect { span: Span, misses: Int }

// Returns the places for the sketch's next point, or none if too many pairs would miss.
fn branch_from(take sketch: Sketch, readings: Readings, measured: Measurements) -> Branch? {
  require sketch.places.size < measured.point_count
  proved require readings.are_from(measured)
  claim every layout: List<Int> {
    if fits(layout, measured) and (old sketch).has(layout) {
      result is some(branch) and branch.has(layout)
    }
  }

  spec given = sketch
  track = measured.track
  pairs = pairs_among(sketch.places, track)
  left = readings.left_by(pairs)
  prove left.are_from(measured)

  // Each of those readings needs a pair, and this many of the pairs to come aren't needed.
  pair_count = measured.distances.size + measured.missing
  spare = pair_count - left.distances.size - left.count_misses(pairs)
  unplaced = measured.point_count - sketch.places.size
  prove every layout: List<Int> {
    every placed: List<Int> {
      if fits(layout, measured) and is_drawn(layout, placed, given.places, given.open) {
        spare >= 0
          and can_spare(spare, left, layout, placed, track)
          and layout.size == measured.point_count
      }
    }
  } by {
    spare_is_enough(spare, left, pairs, layout, placed, measured)
  }

  if spare < 0 { return none }

  // A point that misses at most its share of the places meets one of any `share + 1`.
  share = spare / unplaced
  while sketch.cut_by <= share {
    invariant every layout: List<Int> {
      every placed: List<Int> {
        if is_drawn(layout, placed, given.places, given.open) {
          is_drawn(layout, placed, given.places, sketch.open)
        }
      }
    }

    edges = edges_around(sketch.places[sketch.cut_by], left, track)
    sketch.open = cut(sketch.open, edges, 2 * left.tolerance)
    sketch.cut_by += 1
  }

  // Counting past the share only serves to close a span, which isn't worth a long step.
  prospects = prospects_of(sketch, min(spare, share + max_extra_misses) + 1, left, track)
  prove every layout: List<Int> {
    every placed: List<Int> {
      if fits(layout, measured) and is_drawn(layout, placed, given.places, given.open) {
        are_fair(prospects, left, layout, placed, track)
      }
    }
  }

  if lacks_room(prospects, unplaced, spare, left, track) { return none }

  candidates = prospects.filter(each => each.misses <= share).sorted_by(each => -each.misses)
  others = prospects.filter(each => share < each.misses <= spare)
  branch = Branch {
    sketch: Sketch { ..sketch, open: others.map(each => each.span) },
    candidates: candidates.map(each => each.span),
  }

  prove every each in prospects {
    (if each.misses <= share { branch.candidates.has(each.span) })
      and if each.misses <= spare { (branch.candidates + branch.sketch.open).has(each.span) }
  }

  prove every layout: List<Int> {
    every placed: List<Int> {
      if fits(layout, measured) and is_drawn(layout, placed, given.places, given.open) {
        branch.leads_to(layout, placed)
      }
    }
  } by {
    misses_are_shared(spare, share, left, layout, placed, track)
  }

  if branch.candidates.is_empty() { none } else { branch }
}

// Counts each open span's misses, up to `enough`.
fn prospects_of(sketch: Sketch, enough: Int, left: Readings, track: Track) -> List<Prospect> {
  claim every layout: List<Int> {
    every placed: List<Int> {
      if is_drawn(layout, placed, sketch.places, sketch.open) {
        are_fair(result, left, layout, placed, track)
      }
    }
  }

  var prospects = List<Prospect>()
  for span in sketch.open {
    prospects.push(Prospect {
      span,
      misses: count_misses(span, sketch.places, enough, left, track),
    })
  }

  prospects
}

fn count_misses(span: Span, places: [Span], enough: Int, left: Readings, track: Track) -> Int {
  claim result >= 0
  claim every placed: List<Int> {
    every point: Int {
      if are_in(placed, places) and not placed.has(point) and span.has(point - placed[0]) {
        result <= left.misses_from(point, placed, track)
      }
    }
  }

  var misses = 0
  for i, place in places {
    invariant every placed: List<Int> {
      every point: Int {
        if are_in(placed, places) and not placed.has(point) and span.has(point - placed[0]) {
          misses <= left.misses_from(point, placed[..i], track)
        }
      }
    }

    if misses == enough { break }
    if not left.meet(between(place, span, track)) { misses += 1 }
  }

  misses
}

// A point misses something unless it's the first in a span that misses nothing. That's so if the
// span is too narrow for a reading, since two points in it would then miss each other.
fn lacks_room(
  prospects: [Prospect],
  unplaced: Int,
  spare: Int,
  left: Readings,
  track: Track,
) -> Bool {
  claim every layout: List<Int> {
    every placed: List<Int> {
      if can_spare(spare, left, layout, placed, track)
          and are_fair(prospects, left, layout, placed, track)
          and layout.size == placed.size + unplaced {
        not result
      }
    }
  } by {
    if result {
      perfect_spans_are_needed(
        spare,
        prospects.filter(each => each.misses == 0).map(each => each.span),
        left,
        layout,
        placed,
        track,
      )
    }
  }

  perfect = prospects.filter(each => each.misses == 0).map(each => each.span)
  shortest = left.distances.first() else return false
  perfect.size + spare < unplaced
    and perfect.all(span => span.width() < max(shortest - left.tolerance, 1))
}

fn pairs_among(places: [Span], track: Track) -> List<Span> {
  claim every placed: List<Int> {
    if are_in(placed, places) and placed.all_distinct(point => point) {
      are_inside(distances_of(placed, track), result)
    }
  }

  var pairs = List<Span>()
  for to, place in places {
    for from in 0..to {
      invariant every placed: List<Int> {
        if are_in(placed, places) and placed.all_distinct(point => point) {
          are_inside(
            distances_of(placed[..to], track) + distances_from(placed[to], placed[..from], track),
            pairs,
          )
        }
      }

      pairs.push(between(places[from], place, track))
    }
  }

  pairs
}

// Returns the distances from a point in one span to a different point in the other.
fn between(a: Span, b: Span, track: Track) -> Span {
  least = max(max(a.low - b.high, b.low - a.high), 1)
  distances_over(Span { low: least, high: max(a.high - b.low, b.high - a.low) }, track)
}

// Returns the positions at which a point starts or stops meeting a reading from the place.
fn edges_around(place: Span, left: Readings, track: Track) -> List<Int> {
  var edges = List<Int>()
  for distance in left.distances {
    for offset in [distance, -distance] {
      for edge in [place.low + offset - left.tolerance, place.high + offset + left.tolerance + 1] {
        edges.push(if track is :circle(around) { edge.floor_mod(around) } else { edge })
      }
    }
  }

  edges.sort()
  edges
}

// Starts a new span at each of the ascending edges, but leaves whole any that's at most `narrow`.
fn cut(spans: [Span], edges: [Int], narrow: Int) -> List<Span> {
  claim every position: Int {
    if covers(spans, position) { covers(result, position) }
  }

  var pieces = List<Span>()
  for done, span in spans {
    invariant every position: Int {
      if covers(spans[..done], position) { covers(pieces, position) }
    }

    var rest = span
    if span.width() > narrow {
      for edge in edges[edges.partition_point(each => each <= span.low)..] {
        if edge > span.high { break }
        if edge <= rest.low { continue }
        pieces.push(Span { ..rest, high: edge - 1 })
        rest.low = edge
      }
    }

    pieces.push(rest)
  }

  pieces
}

// Places may overlap, so their order isn't known. But the point that comes in any position is
// between the low end and the high end that come in that position.
fn region_of(sketch: Sketch, whole: Region) -> Region {
  claim every layout: List<Int> {
    if sketch.has(layout)
        and whole.has(layout)
        and ascends(layout)
        and layout.size == sketch.places.size {
      result.has(layout)
    }
  }

  lows = sketch.places.map(place => place.low).sorted()
  highs = sketch.places.map(place => place.high).sorted()
  prove every layout: List<Int> {
    every placed: List<Int> {
      if is_drawn(layout, placed, sketch.places, sketch.open)
          and ascends(layout)
          and layout.size == lows.size {
        every i, point in layout { lows[i] <= point - placed[0] <= highs[i] }
      }
    }
  } by {
    sorted_ends_hold_it(lows, highs, sketch.places, layout, placed)
  }

  var region = whole
  for to in 0..lows.size {
    for from in 0..to {
      region.limit(from, to, Span { low: lows[to] - highs[from], high: highs[to] - lows[from] })
    }
  }

  region
}

// Whether the layout is a solution that's in a sketch that the search is still to come to.
pub spec fn Sketches.has_left(self, layout: [Int]) -> Bool {
  fits(layout, @measured) and @whole.has(layout) and any branch in @branches { branch.has(layout) }
}

// Whether the largest reading has a pair, which on a circle goes the short way forward from 0.
pub spec fn is_anchored(layout: [Int], measured: Measurements) -> Bool {
  every largest in measured.distances {
    (any distance in measured.distances { distance > largest })
      or any from in layout { starts_reading(from, largest, layout, measured) }
  }
}

spec fn starts_reading(from: Int, given: Int, layout: [Int], measured: Measurements) -> Bool {
  any to in layout {
    from < to
      and -measured.tolerance <= to - from - given <= measured.tolerance
      and if measured.track is :circle(around) { from == 0 and 2 * to <= around }
  }
}
