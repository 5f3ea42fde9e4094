// A set of ranks that only shrinks, and quickly finds the first one that's left from any start.

// A rank that's in the set links to itself, and one that was removed links to a later one.
pub type RankSet { links: List<Int> }
  claim every rank, link in @links {
    link >= rank and every skipped in rank..link { not @has(skipped) }
  }

// `last` must never be removed, so that every search ends.
pub fn RankSet.up_to(last: Int) -> RankSet {
  claim every rank: Int { result.has(rank) == (0 <= rank <= last) }

  RankSet { links: List.filled_by(last + 1, rank => rank) }
}

pub fn RankSet.first_from(edit self, start: Int) -> Int {
  claim every rank: Int { @has(rank) == (old self).has(rank) }
  claim 0 <= start <= result and @has(result) and every rank in start..result { not @has(rank) }

  var rank = start
  while @links[rank] != rank {
    invariant @links.size == old @links.size and (rank == start or 0 <= start < rank)

    @links[rank] = @links[@links[rank]]
    rank = @links[rank]
  }

  rank
}

pub fn RankSet.remove_range(edit self, first: Int, last: Int) {
  claim every rank: Int {
    @has(rank) == ((old self).has(rank) and not (first <= rank <= last))
  }

  var rank = @first_from(first)
  while rank <= last {
    invariant first <= rank and @has(rank)

    @links[rank] = rank + 1
    rank = @first_from(rank)
  }
}

pub spec fn RankSet.has(self, rank: Int) -> Bool { @links.get(rank) == rank }
