// Finds roughly where a layout's points could be, before it's known which comes where in the order.
//
// It starts with the two ends of the largest reading, and adds one point at a time. A pair that
// meets no reading is a miss, and only so many pairs can miss. The points still to come have to
// share what's left of those, so one of them has no more than its share. There are few places for
// such a point, and the search tries the layouts that use one and then those that don't.

import ../core/measurements { Measurements }
import ../core/track { Track }
import ../tolerant/region { Region, Span }
import ./readings { Readings, distances_over }

// The layouts that have a point of their own in each of the places, and all the rest in the open
// spans. Positions are measured from the first place.
type Sketch {
  places: List<Span>,
  open: List<Span>,
  cut_by: Int,  // How many of the places the open spans have been cut to suit.
}

// A sketch for which the candidates are open too, and one of them has to hold the next point.
type Branch { sketch: Sketch, candidates: List<Span> }

pub type Sketches { measured: Measurements, readings: Readings, branches: List<Branch> }

pub fn Sketches.new(measured: Measurements) -> Sketches {
  (largest, length) = (measured.largest(), measured.most_length())
  var far = Span { low: max(largest - measured.tolerance, 1), high: largest + measured.tolerance }
  var before = Span { low: -length, high: far.low - 1 }
  if measured.track is :circle(around) {
    far.high = min(far.high, around / 2)
    before.low = 1
  }

  after = Span { low: far.high + 1, high: length }
  open = [before, after].filter(span => span.width() >= 0)
  sketch = Sketch { places: [Span { low: 0, high: 0 }], open, cut_by: 0 }
  var branches = List<Branch>()
  if far.width() >= 0 { branches.push(Branch { sketch, candidates: [far] }) }
  Sketches { measured, readings: Readings.new(measured), branches }
}

pub fn Sketches.is_finished(self) -> Bool { @branches.is_empty() }

// Tries one place for the next point. If that's the last point, it returns the sketch's layouts.
pub fn Sketches.step(edit self) -> Region? {
  var branch = try @branches.pop()
  place = try branch.candidates.pop()
  sketch = branch.with_point_in(place)
  if not branch.candidates.is_empty() { @branches.push(branch) }

  if sketch.places.size == @measured.point_count { return region_of(sketch.places, @measured) }
  @branches.push(try branch_from(sketch, @readings, @measured))
  none
}

// The place stays open if it has room for another point.
fn Branch.with_point_in(self, place: Span) -> Sketch {
  var open = @candidates + @sketch.open
  if place.width() > 0 { open.push(place) }
  Sketch { places: @sketch.places + [place], open, cut_by: @sketch.cut_by }
}

const max_extra_misses = 8

// An open span, and how many of the places a point in it is known to miss.
data Prospect { span: Span, misses: Int }

// Returns the places for the sketch's next point, or none if too many pairs would miss.
fn branch_from(take sketch: Sketch, readings: Readings, measured: Measurements) -> Branch? {
  (places, track) = (sketch.places, measured.track)
  pairs = pairs_among(places, track)
  left = readings.left_by(pairs)

  // Each of those readings needs a pair, and this many of the pairs to come aren't needed.
  pair_count = measured.distances.size + measured.missing
  spare = pair_count - left.distances.size - pairs.count(pair => not left.meet(pair))
  if spare < 0 { return none }
  unplaced = measured.point_count - places.size
  share = spare / unplaced

  // A point that misses at most `share` places meets one of any `share + 1`.
  var open = sketch.open, cut_by = sketch.cut_by
  while cut_by <= share {
    open = cut(open, edges_around(places[cut_by], left, track), 2 * left.tolerance)
    cut_by += 1
  }

  // Counting past the share only serves to close a span, which isn't worth a long step.
  enough = min(spare, share + max_extra_misses) + 1
  prospects =
    open.map(span => Prospect { span, misses: count_misses(span, places, enough, left, track) })

  // A point misses something unless it's the first in a span that meets every place.
  perfect = prospects.filter(each => each.misses == 0).map(each => each.span)
  if perfect.size + spare < unplaced and perfect.all(span => misses_itself(span, left, track)) {
    return none
  }

  candidates = prospects.filter(each => each.misses <= share).sorted_by(each => -each.misses)
  if candidates.is_empty() { return none }
  others = prospects.filter(each => share < each.misses <= spare).map(each => each.span)
  Branch {
    sketch: Sketch { places, open: others, cut_by },
    candidates: candidates.map(each => each.span),
  }
}

// Returns how many of the places a point in the span would miss, or `enough` if that's fewer.
fn count_misses(span: Span, places: [Span], enough: Int, left: Readings, track: Track) -> Int {
  var misses = 0
  for place in places {
    if misses == enough { break }
    if not left.meet(between(place, span, track)) { misses += 1 }
  }

  misses
}

// Whether any two points in the span would be a miss.
fn misses_itself(span: Span, left: Readings, track: Track) -> Bool {
  span.width() == 0 or not left.meet(between(span, span, track))
}

fn pairs_among(places: [Span], track: Track) -> List<Span> {
  var pairs = List<Span>()
  for i, place in places {
    pairs.append(places[..i].map(other => between(other, place, track)))
  }

  pairs
}

// Returns the distances from a point in one span to a different point in the other.
fn between(a: Span, b: Span, track: Track) -> Span {
  least = max(max(a.low - b.high, b.low - a.high), 1)
  distances_over(Span { low: least, high: max(a.high - b.low, b.high - a.low) }, track)
}

// Returns the positions at which a point starts or stops meeting a reading from the place.
fn edges_around(place: Span, left: Readings, track: Track) -> List<Int> {
  var edges = List<Int>()
  for distance in left.distances {
    for offset in [distance, -distance] {
      for edge in [place.low + offset - left.tolerance, place.high + offset + left.tolerance + 1] {
        edges.push(if track is :circle(around) { edge.floor_mod(around) } else { edge })
      }
    }
  }

  edges.sort()
  edges
}

// Starts a new span at each of the ascending edges, but leaves whole any that's at most `narrow`.
fn cut(spans: [Span], edges: [Int], narrow: Int) -> List<Span> {
  var pieces = List<Span>()
  for span in spans {
    var rest = span
    if span.width() > narrow {
      for edge in edges[edges.partition_point(each => each <= span.low)..] {
        if edge > span.high { break }
        if edge <= rest.low { continue }
        pieces.push(Span { ..rest, high: edge - 1 })
        rest.low = edge
      }
    }

    pieces.push(rest)
  }

  pieces
}

// Places may overlap, so their order isn't known. But the point that comes in any position is
// between the low end and the high end that come in that position.
fn region_of(places: [Span], measured: Measurements) -> Region? {
  lows = places.map(place => place.low).sorted()
  highs = places.map(place => place.high).sorted()
  var region = try Region.up_to(measured.most_length(), places.size)
  for to in 0..places.size {
    for from in 0..to {
      region.limit(from, to, Span { low: lows[to] - highs[from], high: highs[to] - lows[from] })
    }
  }

  region
}
