// Chooses where to split a region. No choice loses a layout, but a good one saves a lot of work.

import ../core/track { Track }
import ../regions/arc { Arc }
import ../regions/choice { Choice }
import ../regions/region { Region }
import ../regions/span { Span }
import ./matching { Matching }
import ./readings { Readings, no_ranks }

// A region in which each reading can have a pair. For each arc, it has the distances that the pair
// can have, and the ranks of the readings that those meet.
pub data Survey {
  readings: read Readings,
  track: Track,
  region: read Region,
  arcs: [Arc],
  pairs: [Span],
  ranks: [Span],
}

fn Survey.missing(self) -> Int { @pairs.size - @readings.distances.size }

// The room that a placed pair may have, counted in tolerances. It starts at the width of one
// reading's window. The more distances are missing, the less it rules out to pin a pair down, so
// each adds to it, up to the room that did best on gels. Trials set the last two numbers.
const least_room = 2
const room_per_missing = 2
const most_room = 16

// A pair that has a lot of room meets a reading only by chance.
fn Survey.is_placed(self, pair: Int) -> Bool {
  room = min(least_room + room_per_missing * @missing(), most_room)
  @pairs[pair].width() <= room * i128(@readings.tolerance)
}

// How many more pairs two groups need between them than could be unmeasured, to be worth linking.
const surplus_to_link = 8

// Where a line's ends are unmeasured, each large reading can go at either end, and its points form
// two groups that slide past each other. Nothing rules out a wrong end until they stop sliding, so
// the work would double with each point. This returns a choice that halves the readings that a pair
// between the groups could meet.
pub fn Survey.link(self) -> Choice? {
  if @track is :circle(_) { return none }

  // Each point is in the group of an earlier one that it's placed against.
  var groups = List.filled_by(@region.point_count, point => point)
  var can_miss = @missing()
  for i, arc in @arcs {
    can_miss -= Int(@ranks[i].is_empty())
    if @is_placed(i) { groups[arc.to] = groups[arc.from] }
  }

  var sizes = List.filled(groups.size, 0)
  for group in groups { sizes[group] += 1 }
  largest = try sizes.find_max_by(size => size)
  largest_size = replace(edit sizes[largest], 0)
  second = try sizes.find_max_by(size => size)
  if sizes[second] < 2 or largest_size * sizes[second] < can_miss + surplus_to_link { return none }

  // Of the pairs between the groups, take the one with the fewest readings left to try.
  var best: Int? = none, fewest = @readings.distances.size
  for i, arc in @arcs {
    ends = (groups[arc.from], groups[arc.to])
    if ends != (largest, second) and ends != (second, largest) or @is_placed(i) { continue }
    ranks = @ranks[i]
    if not ranks.is_empty() and ranks.width() < fewest { (best, fewest) = (some(i), ranks.width()) }
  }

  pair = try best
  @move_to(@ranks[pair].high - fewest / 2, pair)
}

// Returns a choice that moves a pair to the largest reading that the placed pairs leave without
// one. If it returns none, the center fits.
pub fn Survey.repair(self, center: [Int]) -> Choice? {
  placed = List.filled_by(@pairs.size, i => if @is_placed(i) { @ranks[i] } else { no_ranks })
  if @fill_largest(placed) is some(choice) { return choice }

  // They could explain every reading, but perhaps not where the center has them.
  @fill_largest(List.filled_by(@pairs.size, i => {
    if not @is_placed(i) { return no_ranks }
    distance = @track.distance(center[@arcs[i].to] - center[@arcs[i].from])
    @readings.ranks_of(Span { low: distance, high: distance })
  }))
}

// `counted` has the ranks that each pair is taken to meet. Returns none if those are enough.
fn Survey.fill_largest(self, counted: [Span]) -> Choice? {
  matching = Matching.new(counted.filter(ranks => not ranks.is_empty()), @readings.distances.size)
  if matching.is_complete() { return none }
  is_left = matching.left_over()
  for rank in reverse 0..is_left.size {
    if not is_left[rank] { continue }
    if @longest_spare_pair(rank, counted, is_left) is some(pair) { return @move_to(rank, pair) }
  }

  panic("a region that's kept has a pair for each reading")
}

// Finds a pair that could meet this reading, and isn't counted for any that's left.
fn Survey.longest_spare_pair(self, rank: Int, counted: [Span], is_left: [Bool]) -> Int? {
  var longest: Int? = none, length = 0
  for i, ranks in @ranks {
    if not (ranks.low <= rank <= ranks.high and @pairs[i].high > length) { continue }
    if is_left[counted[i].low..counted[i].high + 1].has(true) { continue }
    longest = i
    length = @pairs[i].high
  }

  longest
}

// With up to this many distances missing, a split goes straight to one reading's window, which is
// two or three times as quick on a crowded line. This was tuned apart from the threshold for
// sketches in incomplete.stet, and applies with or without them, so the two needn't be equal.
const most_missing_for_fine_splits = 3

fn Survey.move_to(self, rank: Int, pair: Int) -> Choice {
  possible = @arcs[pair].lengths(@region)
  var lengths = lengths_for(@readings.window(Span { low: rank, high: rank }), possible, @track)

  // With many missing, most regions hold nothing, and ruling out the shorter lengths often shows
  // it.
  is_coarse = @missing() > most_missing_for_fine_splits
  if is_coarse and possible.low < lengths.low { lengths.high = possible.high }
  Choice { arc: @arcs[pair], lengths }
}

// Returns lengths that give these distances, and overlap the `possible` ones. On a circle, they may
// have to go the longer way around.
fn lengths_for(distances: Span, possible: Span, track: Track) -> Span {
  :circle(around) = track else return distances
  short = Span { ..distances, high: min(distances.high, around / 2) }
  if short.overlaps(possible) { return short }
  Span { low: around - short.high, high: around - short.low }
}
