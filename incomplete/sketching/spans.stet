// Arithmetic on spans of positions.

import ../../core/track { Track }
import ../../regions/span { Span }
import ../readings { Readings, distances_over }

// Returns the distances from a point in one span to a different point in the other.
pub fn between(a: Span, b: Span, track: Track) -> Span {
  least = max(max(a.low - b.high, b.low - a.high), 1)
  distances_over(Span { low: least, high: max(a.high - b.low, b.high - a.low) }, track)
}

// Returns the positions at which a point starts or stops meeting a reading from the place.
pub fn edges_around(place: Span, readings: Readings, track: Track) -> List<Int> {
  tolerance = readings.tolerance
  var edges = List<Int>()
  for distance in readings.distances {
    for offset in [distance, -distance] {
      for edge in [place.low + offset - tolerance, place.high + offset + tolerance + 1] {
        edges.push(if track is :circle(around) { edge.floor_mod(around) } else { edge })
      }
    }
  }

  edges.sort()
  edges
}

// Starts a new span at each of the ascending edges, but leaves whole any that's no wider than
// `most_uncut`.
pub fn cut(spans: [Span], edges: [Int], most_uncut: Int) -> List<Span> {
  claim every position: Int {
    if covers(spans, position) { covers(result, position) }
  }

  var pieces = List<Span>()
  for done, span in spans {
    invariant every position: Int {
      if covers(spans[..done], position) { covers(pieces, position) }
    }

    var rest = span
    if span.width() > most_uncut {
      for edge in edges[edges.partition_point(each => each <= span.low)..] {
        if edge > span.high { break }
        if edge <= rest.low { continue }
        pieces.push(Span { ..rest, high: edge - 1 })
        rest.low = edge
      }
    }

    pieces.push(rest)
  }

  pieces
}

// Joins each span to the one before it, if that ends just where it starts.
pub fn joined(spans: [Span]) -> List<Span> {
  claim every position: Int {
    if covers(spans, position) { covers(result, position) }
  }

  var runs = List<Span>()
  for span in spans {
    if edit runs.last() is some(run) and run.high + 1 == span.low {
      run = Span { low: min(run.low, span.low), high: max(run.high, span.high) }
    } else {
      runs.push(span)
    }
  }

  runs
}

pub spec fn covers(spans: [Span], position: Int) -> Bool {
  any span in spans { span.has(position) }
}
