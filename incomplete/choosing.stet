// Chooses where to split a region. No choice loses a layout, but a good one saves a lot of work.

import ../core/track { Track }
import ../tolerant/region { Region, Span }
import ../tolerant/windows { Arc, Choice }
import ./matching { Matching }
import ./readings { Readings, no_ranks }

// A region in which each reading can have a pair. For each arc, it has the distances that the pair
// can have, and the ranks of the readings that those meet.
pub data Survey {
  readings: read Readings,
  track: Track,
  region: read Region,
  arcs: [Arc],
  pairs: [Span],
  ranks: [Span],
}

// How many tolerances a pair's distance may vary by, and still count as placed. Each link between
// its points adds two. This value did best on gels.
const placed_width = 16

// A pair that has a lot of room meets a reading only by chance.
fn Survey.is_placed(self, pair: Int) -> Bool {
  @pairs[pair].width() <= placed_width * i128(@readings.tolerance)
}

// Returns a choice that moves a pair to the largest reading that the placed pairs leave without
// one. If it returns none, the center fits.
pub fn Survey.repair(self, center: [Int]) -> Choice? {
  placed = List.filled_by(@pairs.size, i => if @is_placed(i) { @ranks[i] } else { no_ranks })
  if @fill_largest(placed) is some(choice) { return choice }

  // They could explain every reading, but perhaps not where the center has them.
  @fill_largest(List.filled_by(@pairs.size, i => {
    if not @is_placed(i) { return no_ranks }
    distance = @track.distance(center[@arcs[i].to] - center[@arcs[i].from])
    @readings.ranks_of(Span { low: distance, high: distance })
  }))
}

// `counted` has the ranks that each pair is taken to meet. Returns none if those are enough.
fn Survey.fill_largest(self, counted: [Span]) -> Choice? {
  matching = Matching.new(counted.filter(ranks => ranks.width() >= 0), @readings.distances.size)
  if matching.is_complete() { return none }
  is_left = matching.left_over()
  for rank in reverse 0..is_left.size {
    if not is_left[rank] { continue }
    pair = @longest_spare_pair(rank, counted, is_left) else continue
    possible = @arcs[pair].lengths(@region)
    var lengths = lengths_for(@readings.window(Span { low: rank, high: rank }), possible, @track)

    // Ruling out the shorter lengths is often enough to show that the pair can't be this long.
    if possible.low < lengths.low { lengths.high = possible.high }
    return Choice { arc: @arcs[pair], lengths }
  }

  panic("a region that's kept has a pair for each reading")
}

// Finds a pair that could meet this reading, and isn't counted for any that's left.
fn Survey.longest_spare_pair(self, rank: Int, counted: [Span], is_left: [Bool]) -> Int? {
  var longest: Int? = none, length = 0
  for i, ranks in @ranks {
    if not ((ranks.low <= rank) & (rank <= ranks.high) & (@pairs[i].high > length)) { continue }
    if is_left[counted[i].low..counted[i].high + 1].has(true) { continue }
    longest = i
    length = @pairs[i].high
  }

  longest
}

// Returns lengths that give these distances, and overlap the `possible` ones. On a circle, they may
// have to go the longer way around.
fn lengths_for(distances: Span, possible: Span, track: Track) -> Span {
  :circle(around) = track else return distances
  short = Span { ..distances, high: min(distances.high, around / 2) }
  if short.overlaps(possible) { return short }
  Span { low: around - short.high, high: around - short.low }
}
