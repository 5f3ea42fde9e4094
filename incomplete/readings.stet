// Some of the given distances, each of which needs a pair of points to itself. A pair is known only
// by a span of the distances that it could have.

part proofs/readings

import ../core/distances {
  Ordering, distances_from, distances_of, fits, fitting_points_are_on_track, is_part_of, is_within,
  missing_point_has_pair, order_is_ignored,
}
import ../core/measurements { Measurements }
import ../core/track { Track, ascends }
import ../tolerant/ranks { RankSet }
import ../tolerant/region { Span }

pub type Readings { pub readonly distances: List<Int>, pub readonly tolerance: Int }
  claim @distances.is_sorted()

pub fn Readings.new(measured: Measurements) -> Readings {
  claim result.are_from(measured) and is_permutation(result.distances, measured.distances)

  Readings { distances: measured.distances.sorted(), tolerance: measured.tolerance }
}

// Whether a pair with this span could explain any of the readings.
pub fn Readings.meet(self, pair: Span) -> Bool {
  claim result == @reach(pair)

  least = pair.low - @tolerance
  rank = @distances.partition_point(distance => distance < least)
  @distances.get(rank) is some(distance) and distance - @tolerance <= pair.high
}

// Whether noise blurs many of the readings into their neighbors. A sketch places a point only to
// within the tolerance, so it can't tell such readings apart.
pub fn Readings.run_together(self) -> Bool {
  gaps = List.filled_by(@distances.size - 1, rank => @distances[rank + 1] - @distances[rank])
  @tolerance > 0 and 3 * gaps.count(gap => gap <= 4 * @tolerance) > gaps.size
}

// Returns how many of the pairs could explain none of the readings.
pub fn Readings.count_misses(self, pairs: [Span]) -> Int {
  claim result == pairs.count(pair => not @reach(pair))

  pairs.count(pair => not @meet(pair))
}

// Returns the readings that these pairs leave over, in any of the ways to match as many as they
// can. So if there are any, fewer of the pairs meet them than there are readings.
pub fn Readings.left_by(self, pairs: [Span]) -> Readings {
  claim result.tolerance == @tolerance and is_among(result.distances, @distances)

  reaches = @match_with(pairs)

  // A matched reading can be left over too, if its pair could move up to another that can.
  var left = List<Int>(), lowest_left = @distances.size
  for rank, distance in reverse @distances {
    invariant is_among(left, @distances[rank..])

    if reaches[rank] is some(reach) and reach < lowest_left { continue }
    left.push(distance)
    lowest_left = rank
  }

  left.reverse()
  Readings { distances: left, tolerance: @tolerance }
}

// Gives each pair the first reading that's free, starting with the pairs that end soonest. For each
// reading that gets a pair, it returns the rank of the last one that the pair meets.
fn Readings.match_with(self, pairs: [Span]) -> List<Int?> {
  var choices = pairs.map(pair => Span {
    low: @distances.partition_point(distance => distance + @tolerance < pair.low),
    high: @distances.partition_point(distance => distance - @tolerance <= pair.high) - 1,
  })

  choices.sort_by_int(ranks => ranks.high)
  var free = RankSet.up_to(@distances.size), reaches = List<Int?>.filled(@distances.size, none)
  for ranks in choices {
    taken = free.first_from(ranks.low)
    if taken > ranks.high { continue }
    free.remove_range(taken, taken)
    reaches[taken] = ranks.high
  }

  reaches
}

// Returns the distances of two points, one of which is ahead of the other by one of these lengths.
pub fn distances_over(lengths: Span, track: Track) -> Span {
  :circle(around) = track else return lengths
  Span {
    low: min(lengths.low, around - lengths.high),
    high: min(min(lengths.high, around - lengths.low), around / 2),
  }
}

// Whether each reading is a different one of the measured distances.
pub spec fn Readings.are_from(self, measured: Measurements) -> Bool {
  @tolerance == measured.tolerance and is_among(@distances, measured.distances)
}

pub spec fn is_among(some_of: [Int], all: [Int]) -> Bool {
  every distance in some_of { some_of.count_of(distance) <= all.count_of(distance) }
}

pub spec fn Readings.is_close(self, actual: Int, given: Int) -> Bool {
  -@tolerance <= actual - given <= @tolerance
}

pub spec fn Readings.is_near(self, actual: Int) -> Bool {
  any given in @distances { @is_close(actual, given) }
}

pub spec fn Readings.reach(self, pair: Span) -> Bool {
  any given in @distances {
    pair.low <= given + @tolerance and given - @tolerance <= pair.high
  }
}

pub spec fn Readings.misses_in(self, actual: [Int]) -> Int {
  actual.count(distance => not @is_near(distance))
}

pub spec fn Readings.misses_among(self, points: [Int], track: Track) -> Int {
  @misses_in(distances_of(points, track))
}

pub spec fn Readings.misses_from(self, position: Int, points: [Int], track: Track) -> Int {
  @misses_in(distances_from(position, points, track))
}

pub spec fn are_inside(values: [Int], spans: [Span]) -> Bool {
  values.size == spans.size and every i, span in spans { span.has(values[i]) }
}
