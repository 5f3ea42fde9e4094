// Some of the given distances, each of which needs a pair of points to itself. A pair is known only
// by a span of the distances that it could have.

import ../core/measurements { Measurements }
import ../core/track { Track }
import ../tolerant/ranks { RankSet }
import ../tolerant/region { Span }

// The distances ascend.
pub type Readings { pub readonly distances: List<Int>, pub readonly tolerance: Int }

pub fn Readings.new(measured: Measurements) -> Readings {
  Readings { distances: measured.distances.sorted(), tolerance: measured.tolerance }
}

// Whether a pair with this span could explain any of the readings.
pub fn Readings.meet(self, pair: Span) -> Bool {
  rank = @distances.partition_point(distance => distance + @tolerance < pair.low)
  @distances.get(rank) is some(distance) and distance - @tolerance <= pair.high
}

// Returns the readings that these pairs leave over, in any of the ways to match as many as they
// can. So if there are any, fewer of the pairs meet them than there are readings.
pub fn Readings.left_by(self, pairs: [Span]) -> Readings {
  reaches = @match_with(pairs)

  // A matched reading can be left over too, if its pair could move up to another that can.
  var left = List<Int>(), lowest_left = @distances.size
  for rank, distance in reverse @distances {
    if reaches[rank] is some(reach) and reach < lowest_left { continue }
    left.push(distance)
    lowest_left = rank
  }

  left.reverse()
  Readings { distances: left, tolerance: @tolerance }
}

// Gives each pair the first reading that's free, starting with the pairs that end soonest. For each
// reading that gets a pair, it returns the rank of the last one that the pair meets.
fn Readings.match_with(self, pairs: [Span]) -> List<Int?> {
  var choices = pairs.map(pair => Span {
    low: @distances.partition_point(distance => distance + @tolerance < pair.low),
    high: @distances.partition_point(distance => distance - @tolerance <= pair.high) - 1,
  })

  choices.sort_by_int(ranks => ranks.high)
  var free = RankSet.up_to(@distances.size), reaches = List<Int?>.filled(@distances.size, none)
  for ranks in choices {
    taken = free.first_from(ranks.low)
    if taken > ranks.high { continue }
    free.remove_range(taken, taken)
    reaches[taken] = ranks.high
  }

  reaches
}

// Returns the distances of two points, one of which is ahead of the other by one of these lengths.
pub fn distances_over(lengths: Span, track: Track) -> Span {
  :circle(around) = track else return lengths
  Span {
    low: min(lengths.low, around - lengths.high),
    high: min(min(lengths.high, around - lengths.low), around / 2),
  }
}
