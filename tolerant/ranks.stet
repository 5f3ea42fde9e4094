// Each pair of points needs a distance of its own, and its bounds allow it a span of ranks in the
// sorted distances. When some pairs need all of a run of ranks, no other pair can have one of
// those. This is known as bounds consistency for "all different", and such a run as a Hall
// interval.

import ./region { Span }

// Shrinks each span to the ranks that it can have when every span gets a different rank below
// `spans.size`. Returns false if they can't.
pub fn narrow_ranks(edit spans: [Span]) -> Bool {
  last = spans.size - 1

  // The second pass sees the ranks in reverse, and so lowers the high ends.
  for _ in 0..2 {
    if not raise_low_ends(edit spans) { return false }
    for edit span in spans { span = Span { low: last - span.high, high: last - span.low } }
  }

  true
}

// Gives each span the first rank that's free, starting with the spans that end soonest.
fn raise_low_ends(edit spans: [Span]) -> Bool {
  var order = List.filled_by(spans.size, i => i)
  order.sort_by_int(i => spans[i].high)
  var free = RankSet.up_to(spans.size), unreserved = RankSet.up_to(spans.size)

  // For each free rank, this is where the run of taken ranks just before it starts.
  var run_starts = List.filled_by(spans.size + 1, rank => rank)
  for i in order {
    edit span = spans[i]
    taken = free.first_from(span.low)
    if taken > span.high { return false }
    span.low = unreserved.first_from(span.low)
    free.remove_range(taken, taken)
    next_free = free.first_from(taken)
    run_starts[next_free] = run_starts[taken]

    // None of the spans in this run can leave it, so it's reserved for them.
    if next_free > span.high { unreserved.remove_range(run_starts[next_free], span.high) }
  }

  true
}

// A rank that's in the set links to itself, and one that was removed links to a later one.
type RankSet { links: List<Int> }

// `last` must never be removed, so that every search ends.
fn RankSet.up_to(last: Int) -> RankSet { RankSet { links: List.filled_by(last + 1, rank => rank) } }

fn RankSet.first_from(edit self, start: Int) -> Int {
  var rank = start
  while @links[rank] != rank {
    @links[rank] = @links[@links[rank]]
    rank = @links[rank]
  }

  rank
}

fn RankSet.remove_range(edit self, first: Int, last: Int) {
  var rank = @first_from(first)
  while rank <= last {
    @links[rank] = rank + 1
    rank = @first_from(rank)
  }
}
