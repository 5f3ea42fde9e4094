// Some of the given distances, each of which needs a pair of points to itself. A pair is known only
// by a span of the distances that it could have.

part proofs/readings

import ../core/distances {
  Ordering, distances_from, distances_of, fits, fitting_points_are_on_track, is_part_of, is_within,
  order_is_ignored,
}
import ../core/measurements { Measurements }
import ../core/track { Track, ascends }
import ../regions/span { Span }
import ./matching { Matching }

pub type Readings { pub readonly distances: List<Int>, pub readonly tolerance: Int }
  claim @distances.is_sorted()

pub fn Readings.new(measured: Measurements) -> Readings {
  claim result.are_from(measured) and is_permutation(result.distances, measured.distances)

  Readings { distances: measured.distances.sorted(), tolerance: measured.tolerance }
}

// Whether a pair with this span could explain any of the readings.
pub fn Readings.meet(self, pair: Span) -> Bool {
  claim result == @is_met_by(pair)

  least = pair.low - @tolerance
  rank = @distances.partition_point(distance => distance < least)
  @distances.get(rank) is some(distance) and distance - @tolerance <= pair.high
}

// Readings are crowded if more than this share of the gaps between them are at most so many
// tolerances wide.
data Crowding { tolerances: Int, numerator: Int, denominator: Int }

// A search takes about as long with sketches as without at these shares. A gel merges its closest
// readings, so only the second may show that it's crowded.
const close_crowding = Crowding { tolerances: 4, numerator: 1, denominator: 3 }
const wide_crowding = Crowding { tolerances: 8, numerator: 5, denominator: 9 }

// Whether noise blurs many of the readings into their neighbors. A sketch places a point only to
// within the tolerance, so it can't tell such readings apart.
pub fn Readings.run_together(self) -> Bool {
  gaps = List.filled_by(@distances.size - 1, rank => @distances[rank + 1] - @distances[rank])
  @tolerance > 0 and [close_crowding, wide_crowding].any(crowding => {
    small = gaps.count(gap => gap <= crowding.tolerances * @tolerance)
    small * crowding.denominator > crowding.numerator * gaps.size
  })
}

// Returns how many of the pairs could explain none of the readings.
pub fn Readings.count_misses(self, pairs: [Span]) -> Int {
  claim result == pairs.count(pair => not @is_met_by(pair))

  pairs.count(pair => not @meet(pair))
}

// Returns the readings that these pairs leave over, in any of the ways to match as many as they
// can. So if there are any, fewer of the pairs meet them than there are readings.
pub fn Readings.left_by(self, pairs: [Span]) -> Readings {
  claim result.tolerance == @tolerance and is_among(result.distances, @distances)

  ranks = pairs.map(pair => @ranks_of(pair))
  is_left = Matching.new(ranks, @distances.size).left_over()
  var distances = List<Int>()
  distances.reserve(@distances.size)
  for rank, distance in @distances {
    invariant is_among(distances, @distances[..rank])
    invariant every left in distances { rank > 0 and left <= @distances[rank - 1] }

    if is_left[rank] { distances.push(distance) }
  }

  Readings { distances, tolerance: @tolerance }
}

// Returns the ranks of the readings that a pair with this span could explain. A right guess saves
// searching for them.
pub inline fn Readings.ranks_of(self, pair: Span, guess: Span = no_ranks) -> Span {
  claim every actual: Int {
    if pair.has(actual) { @is_ranked(result, actual) }
  }

  Span {
    low: @count_below(pair.low - @tolerance, guess.low),
    high: @count_below(pair.high + @tolerance + 1, guess.high + 1) - 1,
  }
}

pub const no_ranks = Span { low: 0, high: -1 }

inline fn Readings.count_below(self, limit: Int, guess: Int) -> Int {
  claim every rank, distance in @distances { (rank < result) == (distance < limit) }

  is_right = (guess == 0 or @distances[guess - 1] < limit)
    and (guess == @distances.size or @distances[guess] >= limit)
  if is_right { guess } else { @distances.partition_point(distance => distance < limit) }
}

// Returns the distances that could explain a reading with one of these ranks.
pub fn Readings.window(self, ranks: Span) -> Span {
  claim every actual: Int {
    if @is_near(actual) and @is_ranked(ranks, actual) { result.has(actual) }
  }

  Span { low: @distances[ranks.low] - @tolerance, high: @distances[ranks.high] + @tolerance }
}

// Some of the readings, and the ranks among those that each pair meets.
pub data Selection { readings: Readings, ranks: List<Span> }

// `ranks` has the ranks that each pair meets among all of the readings.
pub fn Readings.select(self, is_chosen: [Bool], ranks: [Span]) -> Selection {
  claim result.readings.tolerance == @tolerance and is_among(result.readings.distances, @distances)
  claim every actual: List<Int> {
    if @are_ranked(ranks, actual) { result.readings.are_ranked(result.ranks, actual) }
  }

  var distances = List<Int>(), chosen_before = List.filled(@distances.size + 1, 0)
  distances.reserve(@distances.size)
  for rank, distance in @distances {
    invariant is_among(distances, @distances[..rank])
    invariant chosen_before.size == @distances.size + 1
    invariant every chosen in distances { rank > 0 and chosen <= @distances[rank - 1] }
    invariant every done in 0..=rank {
      chosen_before[done] <= distances.size and every k, chosen in distances {
        if k < chosen_before[done] {
          done > 0 and chosen <= @distances[done - 1]
        } else {
          done < rank and chosen >= @distances[done]
        }
      }
    }

    if is_chosen[rank] { distances.push(distance) }
    chosen_before[rank + 1] = distances.size
  }

  Selection {
    readings: Readings { distances, tolerance: @tolerance },
    ranks: ranks.map(each => Span {
      low: chosen_before[each.low],
      high: chosen_before[each.high + 1] - 1,
    }),
  }
}

// Returns how many more pairs meet the readings than they need.
pub fn Selection.spare_pairs(self) -> Int {
  @ranks.count(each => not each.is_empty()) - @readings.distances.size
}

// Returns the distances of two points, one of which is ahead of the other by one of these lengths.
pub fn distances_over(lengths: Span, track: Track) -> Span {
  :circle(around) = track else return lengths
  Span {
    low: min(lengths.low, around - lengths.high),
    high: min(min(lengths.high, around - lengths.low), around / 2),
  }
}

// Whether each reading is a different one of the measured distances.
pub spec fn Readings.are_from(self, measured: Measurements) -> Bool {
  @tolerance == measured.tolerance and is_among(@distances, measured.distances)
}

pub spec fn is_among(some_of: [Int], all: [Int]) -> Bool {
  every distance in some_of { some_of.count_of(distance) <= all.count_of(distance) }
}

pub spec fn Readings.is_close(self, actual: Int, given: Int) -> Bool {
  -@tolerance <= actual - given <= @tolerance
}

pub spec fn Readings.is_near(self, actual: Int) -> Bool {
  any given in @distances { @is_close(actual, given) }
}

// Whether the readings before these ranks are too short for the distance, and those after too long.
pub spec fn Readings.is_ranked(self, ranks: Span, actual: Int) -> Bool {
  every rank, given in @distances {
    (if rank < ranks.low { given + @tolerance < actual })
      and if rank > ranks.high { given - @tolerance > actual }
  }
}

pub spec fn Readings.are_ranked(self, ranks: [Span], actual: [Int]) -> Bool {
  ranks.size == actual.size and every i, each in ranks { @is_ranked(each, actual[i]) }
}

// Whether enough of the pairs meet the readings, and if none is to spare, each explains one.
pub spec fn Selection.is_served_by(self, actual: [Int]) -> Bool {
  meeting = @ranks.count(each => not each.is_empty())
  meeting > @readings.distances.size
    or meeting == @readings.distances.size and @takes_every_pair(actual)
}

pub spec fn Selection.takes_every_pair(self, actual: [Int]) -> Bool {
  @readings.are_ranked(@ranks, actual)
    and every i, each in @ranks { each.is_empty() or @readings.is_near(actual[i]) }
}

pub spec fn Readings.is_met_by(self, pair: Span) -> Bool {
  any given in @distances {
    pair.low <= given + @tolerance and given - @tolerance <= pair.high
  }
}

pub spec fn Readings.misses_in(self, actual: [Int]) -> Int {
  actual.count(distance => not @is_near(distance))
}

pub spec fn Readings.misses_among(self, points: [Int], track: Track) -> Int {
  @misses_in(distances_of(points, track))
}

pub spec fn Readings.misses_from(self, position: Int, points: [Int], track: Track) -> Int {
  @misses_in(distances_from(position, points, track))
}

pub spec fn are_inside(values: [Int], spans: [Span]) -> Bool {
  values.size == spans.size and every i, span in spans { span.has(values[i]) }
}
