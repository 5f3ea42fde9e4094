// The sketches that are waiting for their next point, and the limit on their memory.

import ../../regions/span { Span }
import ./sketch { Sketch, is_drawn }
import ./spans { covers, joined }

// A sketch for which the candidates are open too, and one of them has to hold the next point.
pub data Branch { sketch: Sketch, candidates: List<Span> }

// Takes out the layouts whose next point is in the last candidate.
pub fn Branch.split_off(edit self) -> Sketch? {
  claim every layout: List<Int> {
    if (old self).has(layout) {
      result is some(sketch) and (sketch.has(layout) or @has(layout) and not @candidates.is_empty())
    }
  }

  spec before = self
  place = try @candidates.pop()

  // The place stays open if it has room for another point.
  var open = @candidates + @sketch.open
  if place.width() > 0 { open.push(place) }
  sketch = Sketch { places: @sketch.places + [place], open, cut_by: @sketch.cut_by }
  prove every layout: List<Int> {
    every placed: List<Int> {
      if before.leads_to(layout, placed) { sketch.has(layout) or @leads_to(layout, placed) }
    }
  } by {
    if layout.first_where(point => not placed.has(point) and place.has(point - placed[0]))
        is some(next) {
      prove is_drawn(layout, placed + [next], sketch.places, sketch.open)
    }
  }

  sketch
}

// The branches may hold this many open spans for each reading, or `few_spans` if that's more.
const spans_per_reading = 16
const few_spans = 200_000

// A branch can have several open spans for each reading, and there can be a branch for each point.
// That would take cubic memory, so past the limit, the newest has its spans joined up to wait.
pub fn limit_memory(edit branches: List<Branch>, reading_count: Int) {
  claim every layout: List<Int> {
    if any branch in old branches { branch.has(layout) } {
      any branch in branches { branch.has(layout) }
    }
  }

  spans = branches.sum(branch => branch.sketch.open.size)
  if spans <= max(spans_per_reading * reading_count, few_spans) { return }
  if edit branches.last() is some(newest) { newest.rejoin() }
}

pub fn Branch.rejoin(edit self) {
  claim every layout: List<Int> {
    if (old self).has(layout) { @has(layout) }
  }

  @sketch.open = joined(@sketch.open.sorted_by(span => span.low))
  @sketch.cut_by = 0
}

pub spec fn Branch.has(self, layout: [Int]) -> Bool {
  any placed: List<Int> { @leads_to(layout, placed) }
}

pub spec fn Branch.leads_to(self, layout: [Int], placed: [Int]) -> Bool {
  is_drawn(layout, placed, @sketch.places, @candidates + @sketch.open) and any point in layout {
    not placed.has(point) and covers(@candidates, point - placed[0])
  }
}
