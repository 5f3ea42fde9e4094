// Returns every way to give each span a different rank inside it.
fn assignments(spans: [Span]) -> List<List<Int>> {
  span = spans.last() else return [[]]
  var all = List<List<Int>>()
  for earlier in assignments(spans[..spans.size - 1]) {
    for rank in span.low..=span.high {
      if not earlier.has(rank) { all.push(earlier + [rank]) }
    }
  }

  all
}

fn expect_exact_shrinking(spans: [Span]) {
  possible = assignments(spans)
  var shrunk = copy spans
  expect shrink_ranks(edit shrunk) == not possible.is_empty()
  if possible.is_empty() { return }
  for i, span in shrunk {
    ranks = possible.map(assignment => assignment[i])
    expect ranks.min() == span.low and ranks.max() == span.high
  }
}

test "any four spans are shrunk to just the ranks that they can have" {
  var spans = List<Span>()
  for high in 0..4 {
    for low in 0..=high { spans.push(Span { low, high }) }
  }

  for a in spans {
    for b in spans {
      for c in spans {
        for d in spans { expect_exact_shrinking([a, b, c, d]) }
      }
    }
  }
}

type Rank = Int where 0 <= it < 7

test "seven random spans are shrunk to just the ranks that they can have" (
  ends: [(Rank, Rank); 7],
) {
  expect_exact_shrinking(ends.map(((a, b)) => Span { low: min(a, b), high: max(a, b) }))
}

test "an empty span has no rank" {
  expect_exact_shrinking([each(Span { low: 1, high: 0 }, Span { low: 0, high: -1 })])
}
