// A sketch says roughly where some of a layout's points are, in no particular order.

part proofs/sketch

import ../../core/distances { distances_from, distances_of, is_part_of }
import ../../core/track { Track, ascends }
import ../../regions/region { Region }
import ../../regions/span { Span }
import ../readings { Readings, are_inside }
import ./spans { between, covers, cut, edges_around }

// The layouts that have a point of their own in each of the places, and all the rest in the open
// spans. Positions are measured from the first place.
pub data Sketch {
  places: List<Span>,
  open: List<Span>,
  cut_by: Int,  // How many of the places the open spans have been cut to suit.
}

// Cuts the open spans wherever a point starts or stops meeting a reading from one of the first
// `count` places, so that the points in a span miss those places alike.
pub fn Sketch.cut_to_suit(edit self, count: Int, readings: Readings, track: Track) {
  claim @places == old @places
  claim every layout: List<Int> {
    every placed: List<Int> {
      if is_drawn(layout, placed, @places, old @open) { is_drawn(layout, placed, @places, @open) }
    }
  }

  while @cut_by < count {
    edges = edges_around(@places[@cut_by], readings, track)
    @open = cut(@open, edges, 2 * readings.tolerance)
    @cut_by += 1
  }
}

// Returns the distances that each pair of the places can have.
pub fn pairs_among(places: [Span], track: Track) -> List<Span> {
  claim every placed: List<Int> {
    if are_in(placed, places) and placed.all_distinct(point => point) {
      are_inside(distances_of(placed, track), result)
    }
  }

  var pairs = List<Span>()
  for to, place in places {
    for from in 0..to {
      invariant every placed: List<Int> {
        if are_in(placed, places) and placed.all_distinct(point => point) {
          are_inside(
            distances_of(placed[..to], track) + distances_from(placed[to], placed[..from], track),
            pairs,
          )
        }
      }

      pairs.push(between(places[from], place, track))
    }
  }

  pairs
}

// Returns the layouts of a sketch that has placed every point.
//
// Places may overlap, so their order isn't known. But the point that comes in any position is
// between the low end and the high end that come in that position.
pub fn region_of(sketch: Sketch, whole: Region) -> Region {
  claim every layout: List<Int> {
    if sketch.has(layout)
        and whole.has(layout)
        and ascends(layout)
        and layout.size == sketch.places.size {
      result.has(layout)
    }
  }

  lows = sketch.places.map(place => place.low).sorted()
  highs = sketch.places.map(place => place.high).sorted()
  prove every layout: List<Int> {
    every placed: List<Int> {
      if is_drawn(layout, placed, sketch.places, sketch.open)
          and ascends(layout)
          and layout.size == lows.size {
        every i, point in layout { lows[i] <= point - placed[0] <= highs[i] }
      }
    }
  } by {
    sorted_ends_hold_it(lows, highs, sketch.places, layout, placed)
  }

  var region = whole
  for to in 0..lows.size {
    for from in 0..to {
      region.limit(from, to, Span { low: lows[to] - highs[from], high: highs[to] - lows[from] })
    }
  }

  region
}

pub spec fn Sketch.has(self, layout: [Int]) -> Bool {
  any placed: List<Int> { is_drawn(layout, placed, @places, @open) }
}

// Whether these of the layout's points are in the places, and its others are in the open spans.
pub spec fn is_drawn(layout: [Int], placed: [Int], places: [Span], open: [Span]) -> Bool {
  is_part_of(placed, layout)
    and are_in(placed, places)
    and every point in layout { placed.has(point) or covers(open, point - placed[0]) }
}

pub spec fn are_in(placed: [Int], places: [Span]) -> Bool {
  placed.size == places.size
    and placed.size > 0
    and every i, place in places { place.has(placed[i] - placed[0]) }
}
