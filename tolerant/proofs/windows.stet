// Why each arc of a layout that fits can have a window of its own.

part of windows

spec fn have_windows(lengths: [Int], spans: [Span]) -> Bool {
  any ranks: List<Int> { is_placing(ranks, lengths, spans) }
}

// Whether `ranks` puts each length in a different one of the windows, which ascend.
spec fn is_placing(ranks: [Int], lengths: [Int], spans: [Span]) -> Bool {
  is_ascending(spans)
    and lengths.size == spans.size
    and is_shuffle(ranks, spans.size)
    and every i, rank in ranks { spans[rank].has(lengths[i]) }
}

spec fn is_ascending(spans: [Span]) -> Bool {
  every j in 0..spans.size {
    every i in 0..j {
      spans[i].low <= spans[j].low and spans[i].high <= spans[j].high
    }
  }
}

spec fn is_shuffle(places: [Int], size: Int) -> Bool {
  places.size == size
    and places.all_distinct(place => place)
    and every place in places { 0 <= place < size }
}

// Where each of the items went when they were reordered.
spec fn places_in(reordered: [Int], items: [Int]) -> [Int] {
  opaque

  decreases items.size

  last = items.last() else return []
  at = reordered.find_where(item => item == last) else return []
  earlier = places_in(reordered.without(at), items[..items.size - 1])
  earlier.map(place => if place < at { place } else { place + 1 }) + [at]
}

proof fn items_have_places(reordered: [Int], items: [Int]) {
  require is_permutation(reordered, items)
  decreases items.size
  claim is_shuffle(places_in(reordered, items), items.size)
  claim every i, place in places_in(reordered, items) { reordered.get(place) == items.get(i) }

  if items.last() is some(last) and reordered.find_where(item => item == last) is some(at) {
    items_have_places(reordered.without(at), items[..items.size - 1])
  }
}

proof fn distances_have_windows(
  layout: [Int],
  measured: Measurements,
  ascending: List<Int>,
  spans: [Span],
) {
  require fits(layout, measured), measured.missing == 0
  require is_permutation(ascending, measured.distances)
  require spans.size == ascending.size, is_ascending(spans)
  require every rank, span in spans {
    span.low == ascending[rank] - measured.tolerance
      and span.high == ascending[rank] + measured.tolerance
  }

  spec distances = distances_of(layout, measured.track)
  claim have_windows(distances, spans)

  prove every order: Ordering {
    if is_permutation(order.distances, distances) and is_within(order.distances, measured) {
      have_windows(distances, spans)
    }
  } by {
    actual = order.distances
    items_have_places(actual, distances)
    items_have_places(ascending, measured.distances)
    ranks =
      places_in(actual, distances).map(k => places_in(ascending, measured.distances).get(k) else 0)
    prove is_shuffle(ranks, spans.size)
    prove is_placing(ranks, distances, spans)
  }
}

pub proof fn windows_are_not_empty(windows: Windows, layout: [Int]) {
  require windows.admit(layout)
  claim every span in windows.spans { not span.is_empty() }

  every_window_is_used(lengths_of(windows.arcs, layout), windows.spans)
}

proof fn every_window_is_used(lengths: [Int], spans: [Span]) {
  require have_windows(lengths, spans)
  claim every span in spans {
    any length in lengths { span.has(length) }
  }

  prove every ranks: List<Int> {
    if is_placing(ranks, lengths, spans) {
      every span in spans {
        any length in lengths { span.has(length) }
      }
    }
  } by {
    pigeonhole_in_range(ranks, rank => rank, 0, spans.size)
  }
}

proof fn line_ends_in_last_window(layout: [Int], spans: [Span]) {
  require Track.line.can_hold(layout),
    spans.size > 0,
    have_windows(distances_of(layout, :line), spans)
  claim every point in layout { point <= spans[spans.size - 1].high }

  length = layout[layout.size - 1]
  missing_point_has_pair([], layout, length, layout[0], :line)
}

spec fn both_ways(lengths: [Int], circumference: Int) -> [Int] {
  lengths + lengths.map(length => circumference - length)
}

// A pair's shorter arc keeps its distance's rank, and its longer one has that rank from the end.
proof fn arcs_have_windows(layout: [Int], spans: [Span], doubled: List<Span>, circumference: Int) {
  require 1 <= circumference <= Int.max_value(), doubled.size == 2 * spans.size

  spec distances = distances_of(layout, :circle(circumference))

  require have_windows(distances, spans)
  require every rank, span in spans {
    (short, long) = (doubled[rank], doubled[doubled.size - 1 - rank])
    short.low == span.low
      and short.high == min(span.high, circumference / 2)
      and long.low == circumference - short.high
      and long.high == circumference - short.low
  }

  spec lengths = both_ways(distances_of(layout, :line), circumference)
  claim have_windows(lengths, doubled)

  circle_goes_the_shorter_way(layout, circumference)
  every_window_is_used(distances, spans)

  prove is_ascending(doubled)
  prove every ranks: List<Int> {
    if is_placing(ranks, distances, spans) { have_windows(lengths, doubled) }
  } by {
    last = doubled.size - 1
    forward = range_list(0, ranks.size).map(i => {
      rank = ranks.get(i) else 0
      if lengths.get(i) == distances.get(i) { rank } else { last - rank }
    })

    all = forward + forward.map(rank => last - rank)

    prove is_placing(all, lengths, doubled)
  }
}
