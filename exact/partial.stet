// The points that an exact search has placed so far, and the distances that they leave unexplained.

import ../core/measurements { Measurements }
import ../core/track { Track }

type Tally { distance: Int, unexplained: Int }

pub type Partial {
  pub readonly track: Track,
  pub readonly points: List<Int>,  // In the order that they were placed.
  tallies: List<Tally>,            // Largest distance first.
  index_of: Map<Int, Int>,
  scanned: Int,  // Every tally before this index is used up.
}

pub fn Partial.new(measured: Measurements) -> Partial {
  var tallies = List<Tally>(), index_of = Map<Int, Int>()
  for distance in reverse measured.distances.sorted() {
    if not index_of.has(distance) {
      index_of[distance] = tallies.size
      tallies.push(Tally { distance, unexplained: 0 })
    }

    tallies[tallies.size - 1].unexplained += 1
  }

  Partial { track: measured.track, points: [], tallies, index_of, scanned: 0 }
}

// Adds a point, or changes nothing and returns false if a distance that it needs is missing.
pub fn Partial.place(edit self, position: Int) -> Bool {
  for i in 0..@points.size {
    index = @find_unexplained(position, @points[i]) else {
      @give_back(position, i)
      return false
    }

    @tallies[index].unexplained -= 1
  }

  @points.push(position)
  true
}

// Whether each distance from `position` to a placed point is unexplained. Placing it can still
// fail, if it needs one of them twice.
pub fn Partial.allows(self, position: Int) -> Bool {
  // The newest point is the likeliest to rule it out.
  for point in reverse @points {
    if @find_unexplained(position, point) is none { return false }
  }

  true
}

// Takes back all but the first `count` points.
pub fn Partial.back_up_to(edit self, count: Int) {
  while @points.size > count {
    position = @points.remove(@points.size - 1)
    @give_back(position, @points.size)
  }
}

// Returns none once every distance is explained.
pub fn Partial.largest_unexplained(edit self) -> Int? {
  while @scanned < @tallies.size {
    if @tallies[@scanned].unexplained > 0 { return @tallies[@scanned].distance }
    @scanned += 1
  }

  none
}

fn Partial.find_unexplained(self, a: Int, b: Int) -> Int? {
  index = try @find(a, b)
  if a != b and @tallies[index].unexplained > 0 { index } else { none }
}

fn Partial.find(self, a: Int, b: Int) -> Int? { @index_of.get(@track.distance((a - b).abs())) }

// Marks the distances from `position` to the first `count` points as unexplained again.
fn Partial.give_back(edit self, position: Int, count: Int) {
  for i in 0..count {
    index = @find(position, @points[i]) else panic("a distance that was taken has a tally")
    @tallies[index].unexplained += 1
    @scanned = min(@scanned, index)
  }
}
