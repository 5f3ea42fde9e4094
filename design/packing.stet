// An exhaustive search for points that fit in a given room without repeating a distance.

import ../core/track { Track }

pub data OutOfSteps {}
pub data Budget { steps_left: Int }

pub fn Budget.spend(edit self, steps: Int) {
  if steps > @steps_left { fail OutOfSteps {} }
  @steps_left -= steps
}

type Packing {
  track: Track,
  point_count: Int,
  room: Int,  // The greatest length of a line, or a circle's circumference.
  points: List<Int>,
  is_used: List<Bool>,  // By distance.
}

// Returns none only if no such layout is `max_length` long or shorter.
pub fn pack_line(point_count: Int, max_length: Size, edit budget: Budget) -> List<Int>? {
  Packing.new(:line, point_count, max_length).complete(edit budget)
}

// Returns none only if the circle has no such layout.
pub fn pack_circle(point_count: Int, circumference: Size, edit budget: Budget) -> List<Int>? {
  Packing.new(:circle(circumference), point_count, circumference).complete(edit budget)
}

fn Packing.new(track: Track, point_count: Int, room: Int) -> Packing {
  Packing { track, point_count, room, points: [0], is_used: List.filled(room + 1, false) }
}

// Adds points from left to right. Trying a position is one step.
fn Packing.complete(take self, edit budget: Budget) -> List<Int>? {
  var start = 1
  while @points.size < @point_count {
    if @place_from(start, edit budget) {
      start = @points[@points.size - 1] + 1
    } else {
      if @points.size == 1 { return none }
      position = @points.remove(@points.size - 1)
      @release(position, 0)
      start = position + 1
    }
  }

  @points
}

fn Packing.place_from(edit self, start: Int, edit budget: Budget) -> Bool {
  last = @farthest_position()
  for position in start..=last {
    budget.spend(1)
    if @place(position) { return true }
  }

  false
}

// The gaps after the next point all differ, so they take at least the smallest unused distances.
fn Packing.farthest_position(self) -> Int {
  var gaps_left = @point_count - @points.size - 1, farthest = @room, gap = 0
  while gaps_left > 0 and gap < farthest {
    gap += 1
    if @is_used[gap] { continue }
    farthest -= gap
    gaps_left -= 1
  }

  // A circle can be rotated so that the gap that closes it is the largest.
  if @track is :circle(_) {
    for i in 1..@points.size { gap = max(gap, @points[i] - @points[i - 1]) }
    farthest -= gap + 1
  }

  // A layout can be mirrored so that its middle point is in the first half.
  if 2 * @points.size < @point_count { min(farthest, @room / 2) } else { farthest }
}

// Adds a point, or changes nothing and returns false if it would repeat a distance.
fn Packing.place(edit self, position: Int) -> Bool {
  // Short distances are the likeliest to be used already.
  for i in reverse 0..@points.size {
    distance = @track.distance(position - @points[i])
    if @is_used[distance] {
      @release(position, i + 1)
      return false
    }

    @is_used[distance] = true
  }

  @points.push(position)
  true
}

// Frees the distances between `position` and the points from index `first` on.
fn Packing.release(edit self, position: Int, first: Int) {
  for i in first..@points.size { @is_used[@track.distance(position - @points[i])] = false }
}
