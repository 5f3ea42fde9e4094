// The points that an exact search has placed so far, and the distances that they leave unexplained.

part proofs/partial

import ../core/distances {
  adding_a_point, distances_from, has_exactly, is_part_of, missing_pair_has_point,
  missing_point_has_pair, pairs_at, part_has_fewer_pairs,
}
import ../core/measurements { Measurements }
import ../core/track { Track }
import ./tallies { Tallies }

pub type Partial {
  pub readonly track: Track,
  pub readonly points: List<Int>,  // In the order that they were placed.
  pub readonly given: ProofOnly<List<Int>>,
  unexplained: Tallies,
}
  claim is_left_over(@unexplained, @given, @points, @track)
  claim every method { @track == old @track and @given == old @given }

pub fn Partial.new(measured: Measurements) -> Partial {
  claim result.track == measured.track and result.given == measured.distances
  claim result.points.is_empty()

  unexplained = Tallies.new(measured.distances)
  Partial { track: measured.track, points: [], given: proof_only(measured.distances), unexplained }
}

// Adds a point, or changes nothing and returns false if a distance that it needs is missing.
pub fn Partial.place(edit self, position: Int) -> Bool {
  claim @points == if result { old @points + [position] } else { old @points }
  claim if (old self).could_add(position) { result }

  spec before = self
  for i in 0..@points.size {
    invariant every distance: Int {
      @unexplained.count_of(distance)
        == before.unexplained.count_of(distance)
          - distances_from(position, @points[..i], @track).count_of(distance)
    }

    point = @points[i]
    if point == position or not @unexplained.remove(@track.distance((position - point).abs())) {
      proof if before.could_add(position) { has_distance_for(before, position, i) }
      give_back(edit @unexplained, position, @points[..i], @track)
      return false
    }
  }

  proof adding_a_point(@points, position, @track)
  @points.push(position)
  true
}

// Adds the points in turn, and returns false at the first that can't be placed.
pub fn Partial.place_all(edit self, positions: [Int]) -> Bool {
  claim if result { @points == old @points + positions }
  claim every layout: List<Int> {
    if @is_solved_by(layout) and is_part_of(old @points + positions, layout) { result }
  }

  spec placed = @points
  for i, position in positions {
    invariant @points == placed + positions[..i]

    if not @place(position) { return false }
  }

  true
}

// Whether each distance from `position` to a placed point is unexplained. Placing it can still
// fail, if it needs one of them twice.
pub fn Partial.allows(self, position: Int) -> Bool {
  claim if @could_add(position) { result }

  // The newest point is the likeliest to rule it out.
  for i, point in reverse @points {
    if point == position or not @unexplained.has(@track.distance((position - point).abs())) {
      proof if @could_add(position) { has_distance_for(self, position, i) }
      return false
    }
  }

  true
}

// Takes back all but the first `count` points.
pub fn Partial.back_up_to(edit self, count: Int) {
  claim if 0 <= count <= old @points.size { @points == (old @points)[..count] }

  while @points.size > count {
    position = @points.remove(@points.size - 1)
    proof adding_a_point(@points, position, @track)
    give_back(edit @unexplained, position, @points, @track)
  }
}

// Returns none once every distance is explained.
pub fn Partial.largest_unexplained(edit self) -> Int? {
  claim @points == old @points
  claim every layout: List<Int> {
    if @points.size > 0 and @can_become(layout) {
      is_largest_missing(result, @points, layout, @track)
    }
  }

  largest = @unexplained.largest()
  prove every layout: List<Int> {
    if @points.size > 0 and @can_become(layout) {
      is_largest_missing(largest, @points, layout, @track)
    }
  } by {
    largest_is_missing(self, largest, layout)
  }

  largest
}

pub fn Partial.in_order(self) -> List<Int> {
  claim every layout: List<Int> {
    if @can_become(layout) and is_largest_missing(none, @points, layout, @track) {
      result == layout
    }
  }

  points = @points.sorted()
  prove every layout: List<Int> {
    if @can_become(layout) and is_largest_missing(none, @points, layout, @track) {
      points == layout
    }
  } by {
    same_members_sorted(points, layout, (a, b) => a < b)
  }

  points
}

// Marks the distances from `position` to the points as unexplained again.
fn give_back(edit unexplained: Tallies, position: Int, points: [Int], track: Track) {
  claim every distance: Int {
    unexplained.count_of(distance)
      == (old unexplained).count_of(distance)
        + distances_from(position, points, track).count_of(distance)
  }

  for i, point in points {
    invariant every distance: Int {
      unexplained.count_of(distance)
        == (old unexplained).count_of(distance)
          + distances_from(position, points[..i], track).count_of(distance)
    }

    unexplained.put_back(track.distance((position - point).abs()))
  }
}

pub spec fn Partial.is_solved_by(self, layout: [Int]) -> Bool {
  has_exactly(layout, @given, @track)
}

pub spec fn Partial.can_become(self, layout: [Int]) -> Bool {
  @is_solved_by(layout) and is_part_of(@points, layout)
}

pub spec fn Partial.could_add(self, position: Int) -> Bool {
  any layout: List<Int> {
    @can_become(layout) and is_missing(position, @points, layout)
  }
}

pub spec fn is_missing(position: Int, placed: [Int], layout: [Int]) -> Bool {
  layout.has(position) and not placed.has(position)
}

// Whether this is the farthest that a missing point is from another, or none if none is missing.
pub spec fn is_largest_missing(distance: Int?, placed: [Int], layout: [Int], track: Track) -> Bool {
  largest = distance else return every point in layout { placed.has(point) }
  (any missing in layout {
    not placed.has(missing) and any other in layout {
      other != missing and track.between(missing, other) == largest
    }
  })
    and every missing in layout {
      placed.has(missing)
        or every other in layout { other == missing or track.between(missing, other) <= largest }
    }
}

spec fn is_left_over(unexplained: Tallies, given: [Int], points: [Int], track: Track) -> Bool {
  every distance: Int {
    unexplained.count_of(distance) == given.count_of(distance) - pairs_at(distance, points, track)
  }
}
