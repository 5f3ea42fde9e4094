// Matches as many readings as it can, each with a pair of its own. It knows a reading only by its
// rank, and a pair by the span of ranks that it meets. What it says is a hint, which its callers
// check by counting.

import ../regions/rank_set { RankSet }
import ../regions/span { Span }

type Slot {
  // The ranks that this reading's pair meets. If it has no pair, they go on past the last reading.
  pair_ranks: Span,
  // The lowest rank that's met by a pair that ends at this reading, and was left without one.
  spare_from: Int,
}

pub type Matching { slots: List<Slot>, unmatched: Int }

// Gives each pair the first reading that's free, starting with the pairs that end soonest.
pub fn Matching.new(pairs: [Span], reading_count: Int) -> Matching {
  vacant = Slot { pair_ranks: Span { low: 0, high: reading_count }, spare_from: reading_count }
  var slots = List.filled(reading_count, vacant), unmatched = reading_count
  var free = FreeRanks.up_to(reading_count)
  for ranks in by_high_end(pairs, reading_count) {
    taken = free.first_from(ranks.low)
    if taken <= ranks.high {
      free.remove(taken)
      slots[taken].pair_ranks = ranks
      unmatched -= 1
    } else if ranks.high >= 0 {
      slots[ranks.high].spare_from = min(slots[ranks.high].spare_from, ranks.low)
    }
  }

  Matching { slots, unmatched }
}

pub fn Matching.is_complete(self) -> Bool { @unmatched == 0 }

// Says which readings are left over, in any of the ways to match as many. So if there are any,
// fewer of the pairs meet them than there are readings.
pub fn Matching.left_over(self) -> List<Bool> {
  var is_left = List.filled(@slots.size, false), lowest_left = @slots.size
  for rank, slot in reverse @slots {
    // A matched reading can be left over too, if its pair could move up to another that can.
    if slot.pair_ranks.high < lowest_left { continue }
    is_left[rank] = true
    lowest_left = rank
  }

  is_left
}

// Says which readings are critical, meaning that they have no pair to spare, if all of them are
// matched. Just as many of the pairs meet those as there are readings.
pub fn Matching.critical(self) -> List<Bool> {
  var is_critical = List.filled(@slots.size, true), lowest_spare = @slots.size
  for rank, slot in reverse @slots {
    lowest_spare = min(lowest_spare, slot.spare_from)
    if rank < lowest_spare { continue }

    // A spare pair could take this reading, which would make the reading's own pair spare.
    is_critical[rank] = false
    lowest_spare = min(lowest_spare, slot.pair_ranks.low)
  }

  is_critical
}

// This is a counting sort. A pair that's below every reading ends at -1.
fn by_high_end(pairs: [Span], reading_count: Int) -> List<Span> {
  var starts = List.filled(reading_count + 2, 0), total = 0
  for ranks in pairs { starts[ranks.high + 2] += 1 }
  for edit start in starts {
    total += start
    start = total
  }

  var sorted = copy pairs
  for ranks in pairs {
    sorted[starts[ranks.high + 1]] = ranks
    starts[ranks.high + 1] += 1
  }

  sorted
}

// A bit for each rank, which makes a small search much quicker than a RankSet alone would.
type FreeRanks { words: List<u64>, open_words: RankSet }

// `last` must never be removed, so that every search ends.
fn FreeRanks.up_to(last: Int) -> FreeRanks {
  FreeRanks {
    words: List.filled(last / 64 + 1, u64.max_value()),
    open_words: RankSet.up_to(last / 64),
  }
}

inline fn FreeRanks.first_from(edit self, start: Int) -> Int {
  rest = @words[start >> 6] >> (start & 63)
  if rest != 0 { return start + rest.trailing_zeros() }
  word = @open_words.first_from((start >> 6) + 1)
  64 * word + @words[word].trailing_zeros()
}

inline fn FreeRanks.remove(edit self, rank: Int) {
  word = rank >> 6
  @words[word] ^= u64(1) << (rank & 63)
  if @words[word] == 0 { @open_words.remove_range(word, word) }
}
