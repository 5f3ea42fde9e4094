// Finds roughly where a layout's points could be, before it's known which comes where in the order.
//
// It starts with the two ends of the largest reading, and adds one point at a time. A pair that
// meets no reading is a miss, and only so many pairs can miss. The points still to come have to
// share what's left of those, so one of them has no more than its share. There are few places for
// such a point, and the search tries the layouts that use one and then those that don't.

import ../../core/distances { fits, fitting_points_are_on_track }
import ../../core/measurements { Measurements }
import ../../core/track { ascends }
import ../../regions/region { Region }
import ../../regions/span { Span }
import ../readings { Readings }
import ./branches { Branch, limit_memory }
import ./misses { Budget, Prospect, misses_are_shared }
import ./sketch { Sketch, is_drawn, region_of }

pub type Sketches {
  measured: Measurements,
  readings: Readings,
  whole: Region,
  branches: List<Branch>,
}
  claim @readings.are_from(@measured)

// Looks for the layouts in the `whole` region.
pub fn Sketches.new(measured: Measurements, whole: Region) -> Sketches {
  claim every layout: List<Int> {
    if fits(layout, measured) and whole.has(layout) and can_be_sketched(layout, measured) {
      result.has_left(layout)
    }
  }

  largest = measured.distances.max() else panic("not every distance can be missing")
  length = whole.offset(0, measured.point_count - 1).high
  var far = Span { low: max(largest - measured.tolerance, 1), high: largest + measured.tolerance }
  var before = Span { low: -length, high: far.low - 1 }
  if measured.track is :circle(around) {
    far.high = min(far.high, around / 2)
    before.low = 1
  }

  after = Span { low: far.high + 1, high: length }
  open = [before, after].filter(span => not span.is_empty())
  sketch = Sketch { places: [Span { low: 0, high: 0 }], open, cut_by: 0 }
  first = Branch { sketch, candidates: [far] }
  prove every layout: List<Int> {
    if fits(layout, measured) and whole.has(layout) and can_be_sketched(layout, measured) {
      not far.is_empty() and first.has(layout)
    }
  } by {
    fitting_points_are_on_track(layout, measured)
    prove every from in layout {
      if starts_reading(from, largest, layout, measured) {
        not far.is_empty() and first.has(layout)
      }
    } by {
      prove first.leads_to(layout, [from])
    }
  }

  branches: List<Branch> = if not far.is_empty() { [first] } else { [] }
  Sketches { measured, readings: Readings.new(measured), whole, branches }
}

pub fn Sketches.is_finished(self) -> Bool {
  claim if result {
    every layout: List<Int> { not @has_left(layout) }
  }

  @branches.is_empty()
}

// Tries one place for the next point. If that's the last point, it returns the sketch's layouts.
pub fn Sketches.step(edit self) -> Region? {
  claim every layout: List<Int> {
    if (old self).has_left(layout) {
      @has_left(layout) or result is some(region) and region.has(layout)
    }
  }

  spec before = self
  var branch = try @branches.pop()
  sketch = try branch.split_off()
  if not branch.candidates.is_empty() { @branches.push(branch) }
  prove every layout: List<Int> {
    if before.has_left(layout) {
      @has_left(layout)
        or sketch.has(layout) and ascends(layout) and layout.size == @measured.point_count
    }
  }

  if sketch.places.size == @measured.point_count { return region_of(sketch, @whole) }
  next = try branch_from(sketch, @readings, @measured)
  limit_memory(edit @branches, @readings.distances.size)
  @branches.push(next)
  none
}

// Returns the places for the sketch's next point, or none if too many pairs would miss.
fn branch_from(take sketch: Sketch, readings: Readings, measured: Measurements) -> Branch? {
  require sketch.places.size < measured.point_count
  proved require readings.are_from(measured)
  claim every layout: List<Int> {
    if fits(layout, measured) and (old sketch).has(layout) {
      result is some(branch) and branch.has(layout)
    }
  }

  budget = try Budget.after(sketch.places, readings, measured)

  // A point that misses at most its share of the places meets one of any `share + 1`.
  sketch.cut_to_suit(budget.share() + 1, budget.left, measured.track)
  prospects = budget.prospects_of(sketch)
  if budget.lacks_room(prospects) { return none }
  choose_candidates(sketch, prospects, budget)
}

// The spans that miss no more than a point's share become the candidates, and the one that misses
// least is tried first. The others stay open, unless they miss more than the whole budget.
fn choose_candidates(take sketch: Sketch, prospects: [Prospect], budget: Budget) -> Branch? {
  claim every layout: List<Int> {
    every placed: List<Int> {
      if is_drawn(layout, placed, sketch.places, sketch.open)
          and budget.allows(layout, placed)
          and budget.finds_fair(prospects, layout, placed) {
        result is some(branch) and branch.leads_to(layout, placed)
      }
    }
  } by {
    misses_are_shared(budget, layout, placed)
  }

  (share, spare) = (budget.share(), budget.spare)
  candidates = prospects.filter(each => each.misses <= share).sorted_by(each => -each.misses)
  others = prospects.filter(each => share < each.misses <= spare)
  branch = Branch {
    sketch: Sketch { ..sketch, open: others.map(each => each.span) },
    candidates: candidates.map(each => each.span),
  }

  prove every each in prospects {
    (if each.misses <= share { branch.candidates.has(each.span) })
      and if each.misses <= spare { (branch.candidates + branch.sketch.open).has(each.span) }
  }

  if branch.candidates.is_empty() { none } else { branch }
}

// Whether the layout is a solution that's in a sketch that the search is still to come to.
pub spec fn Sketches.has_left(self, layout: [Int]) -> Bool {
  fits(layout, @measured) and @whole.has(layout) and any branch in @branches { branch.has(layout) }
}

// Whether the largest reading has a pair, which on a circle goes the short way forward from 0.
pub spec fn can_be_sketched(layout: [Int], measured: Measurements) -> Bool {
  every largest in measured.distances {
    (any distance in measured.distances { distance > largest })
      or any from in layout { starts_reading(from, largest, layout, measured) }
  }
}

spec fn starts_reading(from: Int, given: Int, layout: [Int], measured: Measurements) -> Bool {
  any to in layout {
    from < to
      and -measured.tolerance <= to - from - given <= measured.tolerance
      and if measured.track is :circle(around) { from == 0 and 2 * to <= around }
  }
}
