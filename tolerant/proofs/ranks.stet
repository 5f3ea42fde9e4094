// Why the spans that took a run of ranks need all of it, however the ranks are assigned.

part of ranks

spec fn as_seen(ranks: [Int], pass: Int) -> [Int] {
  if pass == 1 { ranks.map(rank => ranks.size - 1 - rank) } else { ranks }
}

spec fn is_by_high_end(order: [Int], spans: [Span]) -> Bool {
  order.size == spans.size
    and order.all_distinct(i => i)
    and (every i in order { 0 <= i < spans.size })
    and every later in 0..order.size {
      every earlier in 0..later { spans[order[earlier]].high <= spans[order[later]].high }
    }
}

// Whether the ranks in `start..end` are taken, and the one before them isn't.
spec fn is_run(start: Int, end: Int, free: RankSet) -> Bool {
  0 <= start <= end
    and (start == 0 or free.has(start - 1))
    and every rank in start..end { not free.has(rank) }
}

// Whether each rank that isn't free was taken in a different one of the turns so far, by a span
// that had no free rank before it. `turns` says which turn that was.
spec fn were_taken(free: RankSet, turns: [Int], done: Int, order: [Int], spans: [Span]) -> Bool {
  every rank, turn in turns {
    if not free.has(rank) {
      turn < done
        and order.get(turn) is some(i)
        and spans.get(i) is some(span)
        and (every earlier in span.low..rank { not free.has(earlier) })
        and every earlier in 0..rank { free.has(earlier) or turns[earlier] != turn }
    }
  }
}

proof fn run_is_full(
  start: Int,
  end: Int,
  free: RankSet,
  turns: [Int],
  done: Int,
  order: [Int],
  spans: [Span],
  ranks: [Int],
) {
  require is_by_high_end(order, spans), is_assignment(ranks, spans), 0 <= done <= order.size
  require is_run(start, end, free), end <= turns.size, were_taken(free, turns, done, order, spans)
  require every turn in 0..done { spans[order[turn]].high < end }
  claim every later in done..order.size { not (start <= ranks[order[later]] < end) }

  needed = turns[start..end].map(turn => ranks.get(order.get(turn) else 0) else 0)
  pigeonhole_in_range(needed, rank => rank, start, end)
}
