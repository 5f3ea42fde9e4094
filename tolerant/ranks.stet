// Each pair of points needs a distance of its own, and its bounds allow it a span of ranks in the
// sorted distances. When some pairs need all of a run of ranks, no other pair can have one of
// those. This is known as bounds consistency for "all different", and such a run as a Hall
// interval.

part proofs/ranks

import ../regions/rank_set { RankSet }
import ../regions/span { Span }

// Shrinks each span to the ranks that it can have when every span gets a different rank below
// `spans.size`. Returns false if they can't.
pub fn shrink_ranks(edit spans: [Span]) -> Bool {
  claim spans.size == old spans.size
  claim every ranks: List<Int> {
    if is_assignment(ranks, old spans) { result and is_assignment(ranks, spans) }
  }

  last = spans.size - 1

  // The second pass sees the ranks in reverse, and so lowers the high ends.
  for pass in 0..2 {
    invariant every ranks: List<Int> {
      if is_assignment(ranks, old spans) { is_assignment(as_seen(ranks, pass), spans) }
    }

    if not raise_low_ends(edit spans) { return false }
    for edit span in spans { span = Span { low: last - span.high, high: last - span.low } }
  }

  true
}

// Gives each span the first rank that's free, starting with the spans that end soonest.
fn raise_low_ends(edit spans: [Span]) -> Bool {
  claim every ranks: List<Int> {
    if is_assignment(ranks, old spans) { result and is_assignment(ranks, spans) }
  }

  spec given = spans
  var order = List.filled_by(spans.size, i => i)
  order.sort_by_int(i => spans[i].high)
  prove is_by_high_end(order, given)
  var free = RankSet.up_to(spans.size), unreserved = RankSet.up_to(spans.size)

  // For each free rank, this is where the run of taken ranks just before it starts.
  var run_starts = List.filled_by(spans.size + 1, rank => rank)
  spec var turns = range_list(0, spans.size + 1)
  for turn, i in order {
    invariant run_starts.size == given.size + 1 and turns.size == given.size + 1
    invariant every later in turn..order.size { spans[order[later]] == given[order[later]] }
    invariant every rank in 0..given.size + 1 {
      if free.has(rank) { is_run(run_starts[rank], rank, free) }
    }

    invariant were_taken(free, turns, turn, order, given)
    invariant every ranks: List<Int> {
      if is_assignment(ranks, given) {
        is_assignment(ranks, spans)
          and every later in turn..order.size { unreserved.has(ranks[order[later]]) }
      }
    }

    edit span = spans[i]
    taken = free.first_from(span.low)
    prove every ranks: List<Int> {
      if is_assignment(ranks, given) { taken <= span.high }
    } by {
      run_is_full(run_starts[taken], taken, free, turns, turn, order, given, ranks)
    }

    if taken > span.high { return false }
    span.low = unreserved.first_from(span.low)
    free.remove_range(taken, taken)
    next_free = free.first_from(taken)
    run_starts[next_free] = run_starts[taken]
    spec turns = turns.with_item_at(taken, turn)
    prove every ranks: List<Int> {
      if is_assignment(ranks, given) and next_free > span.high {
        every later in turn + 1..order.size {
          not (run_starts[next_free] <= ranks[order[later]] < next_free)
        }
      }
    } by {
      run_is_full(run_starts[next_free], next_free, free, turns, turn + 1, order, given, ranks)
    }

    // None of the spans in this run can leave it, so it's reserved for them.
    if next_free > span.high { unreserved.remove_range(run_starts[next_free], span.high) }
  }

  true
}

// Whether `ranks` gives each span a different rank inside it.
pub spec fn is_assignment(ranks: [Int], spans: [Span]) -> Bool {
  ranks.size == spans.size
    and ranks.all_distinct(rank => rank)
    and every i, rank in ranks { 0 <= rank < ranks.size and spans[i].has(rank) }
}
