// Counts misses, which are pairs that meet no reading: how many a sketch can still afford, and how
// many a point in each open span would add.

part proofs/misses

import ../../core/distances {
  distances_from, distances_of, fits, fitting_points_are_on_track, is_part_of,
}
import ../../core/measurements { Measurements }
import ../../core/track { Track, ascends }
import ../../regions/span { Span }
import ../readings {
  Readings, adding_a_point_adds_its_misses, are_inside, misses_add_up, only_so_many_miss,
  spans_miss_no_more, unplaced_in, unplaced_points_complete_it,
}
import ./sketch { Sketch, are_in, is_drawn, pairs_among }
import ./spans { between, covers }

// The pairs that have an unplaced point have to explain the readings that are `left`. They aren't
// all needed for that, so `spare` of them may miss.
pub type Budget {
  pub readonly left: Readings,
  track: Track,
  pub readonly spare: Int,
  unplaced: Int,
}
  claim @spare >= 0 and @unplaced > 0

// Returns none if too many of the pairs among these places already miss.
pub fn Budget.after(places: [Span], readings: Readings, measured: Measurements) -> Budget? {
  require places.size < measured.point_count
  proved require readings.are_from(measured)
  claim every layout: List<Int> {
    every placed: List<Int> {
      if fits(layout, measured) and is_part_of(placed, layout) and are_in(placed, places) {
        result is some(budget) and budget.allows(layout, placed)
      }
    }
  }

  track = measured.track
  pairs = pairs_among(places, track)
  left = readings.left_by(pairs)

  pair_count = measured.distances.size + measured.missing
  spare = pair_count - left.distances.size - left.count_misses(pairs)
  prove every layout: List<Int> {
    every placed: List<Int> {
      if fits(layout, measured) and is_part_of(placed, layout) and are_in(placed, places) {
        spare >= 0
          and can_spare(spare, left, layout, placed, track)
          and layout.size == measured.point_count
      }
    }
  } by {
    spare_is_enough(spare, left, pairs, layout, placed, measured)
  }

  if spare < 0 { return none }
  Budget { left, track, spare, unplaced: measured.point_count - places.size }
}

// Some unplaced point misses no more than this many of the places.
pub fn Budget.share(self) -> Int { @spare / @unplaced }

// An open span, and how many of the places a point in it is known to miss.
pub data Prospect { span: Span, misses: Int }

// Counting past the share only serves to close a span, which isn't worth a long step.
const max_extra_misses = 8

// Counts the misses of each of the sketch's open spans.
pub fn Budget.prospects_of(self, sketch: Sketch) -> List<Prospect> {
  claim every layout: List<Int> {
    every placed: List<Int> {
      if is_drawn(layout, placed, sketch.places, sketch.open) {
        @finds_fair(result, layout, placed)
      }
    }
  }

  enough = min(@spare, @share() + max_extra_misses) + 1
  sketch.open.map(span => Prospect { span, misses: @places_missed(span, sketch.places, enough) })
}

// Counts the places that every point in the span would miss, up to `enough`.
fn Budget.places_missed(self, span: Span, places: [Span], enough: Int) -> Int {
  claim result >= 0
  claim every placed: List<Int> {
    every point: Int {
      if are_in(placed, places) and not placed.has(point) and span.has(point - placed[0]) {
        result <= @left.misses_from(point, placed, @track)
      }
    }
  }

  var misses = 0
  for i, place in places {
    invariant every placed: List<Int> {
      every point: Int {
        if are_in(placed, places) and not placed.has(point) and span.has(point - placed[0]) {
          misses <= @left.misses_from(point, placed[..i], @track)
        }
      }
    }

    if misses == enough { break }
    if not @left.meet(between(place, span, @track)) { misses += 1 }
  }

  misses
}

// A point misses something unless it's the first in a span that misses nothing. That's so if the
// span is too short for a reading, since two points in it would then miss each other.
pub fn Budget.lacks_room(self, prospects: [Prospect]) -> Bool {
  claim every layout: List<Int> {
    every placed: List<Int> {
      if @allows(layout, placed) and @finds_fair(prospects, layout, placed) { not result }
    }
  } by {
    if result {
      perfect_spans_are_needed(
        @spare,
        prospects.filter(each => each.misses == 0).map(each => each.span),
        @left,
        layout,
        placed,
        @track,
      )
    }
  }

  perfect = prospects.filter(each => each.misses == 0).map(each => each.span)
  shortest = @left.distances.first() else return false
  perfect.size + @spare < @unplaced
    and perfect.all(span => span.width() < max(shortest - @left.tolerance, 1))
}

// Whether the layout, with these of its points placed, stays within the budget.
pub spec fn Budget.allows(self, layout: [Int], placed: [Int]) -> Bool {
  can_spare(@spare, @left, layout, placed, @track) and layout.size == placed.size + @unplaced
}

// Whether the pairs that have an unplaced point miss at most `spare` times.
spec fn can_spare(spare: Int, left: Readings, layout: [Int], placed: [Int], track: Track) -> Bool {
  ascends(layout)
    and is_part_of(placed, layout)
    and left.misses_among(layout, track) <= left.misses_among(placed, track) + spare
}

// Whether each unplaced point is in a prospect that doesn't overstate its misses.
pub spec fn Budget.finds_fair(self, prospects: [Prospect], layout: [Int], placed: [Int]) -> Bool {
  placed.size > 0 and every point in layout {
    placed.has(point) or any prospect in prospects {
      prospect.span.has(point - placed[0])
        and 0 <= prospect.misses <= @left.misses_from(point, placed, @track)
    }
  }
}
