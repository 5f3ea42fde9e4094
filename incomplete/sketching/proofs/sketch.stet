// Why a finished sketch's region has all of its layouts.

part of sketch

// Once every point is placed, the sorted ends of the places hold the layout's points in order.
proof fn sorted_ends_hold_it(
  lows: [Int],
  highs: [Int],
  places: [Span],
  layout: [Int],
  placed: [Int],
) {
  require ascends(layout),
    is_part_of(placed, layout),
    are_in(placed, places),
    placed.size == layout.size
  require lows.is_sorted(), is_permutation(lows, places.map(place => place.low))
  require highs.is_sorted(), is_permutation(highs, places.map(place => place.high))
  claim every i, point in layout { lows[i] <= point - placed[0] <= highs[i] } by {
    pigeonhole(placed, each => each, layout)
    prove is_permutation(layout, placed)
    sorting_keeps_bounds(places.map(place => place.low), placed, lows, layout, -placed[0], i)
    sorting_keeps_bounds(placed, places.map(place => place.high), layout, highs, placed[0], i)
  }
}

proof fn sorting_keeps_bounds(
  a: [Int],
  b: [Int],
  sorted_a: [Int],
  sorted_b: [Int],
  shift: Int,
  at: Int,
) {
  require a.size == b.size, 0 <= at < a.size, every i in 0..a.size { a[i] <= b[i] + shift }
  require sorted_a.is_sorted(), is_permutation(sorted_a, a)
  require sorted_b.is_sorted(), is_permutation(sorted_b, b)
  claim sorted_a[at] <= sorted_b[at] + shift

  limit = sorted_b[at]
  smaller_ones_count_more(a, b, shift, limit)
  sorted_count(sorted_a, limit + shift, at)
}

proof fn sorted_count(sorted: [Int], limit: Int, at: Int) {
  require sorted.is_sorted(), 0 <= at < sorted.size
  claim (sorted[at] <= limit) == (sorted.count(each => each <= limit) > at)
}

proof fn smaller_ones_count_more(a: [Int], b: [Int], shift: Int, limit: Int) {
  require a.size == b.size, every i in 0..a.size { a[i] <= b[i] + shift }
  decreases a.size
  claim a.count(each => each <= limit + shift) >= b.count(each => each <= limit)

  if a.size > 0 {
    smaller_ones_count_more(a[..a.size - 1], b[..a.size - 1], shift, limit)
  }
}
