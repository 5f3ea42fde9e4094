// An exhaustive search for points that fit in a given room without repeating a distance.

part proofs/packing

import ../core/symmetry {
  gap_after, index_after, mirror_of, mirror_reverses_gaps, rotation_of, rotation_shifts_gaps,
}
import ../core/track { Track, ascends }
import ./distinct { is_design, orientation_is_design }

pub data OutOfSteps {}
pub data Budget { steps_left: Int }

pub fn Budget.spend(edit self, steps: Int) {
  if steps > @steps_left { fail OutOfSteps {} }
  @steps_left -= steps
}

type Packing {
  track: Track,
  point_count: Int,
  room: Int,  // The greatest length of a line, or a circle's circumference.
  points: List<Int>,
  is_used: List<Bool>,  // By distance.
}

pub fn pack_line(point_count: Int, max_length: Size, edit budget: Budget) -> List<Int>? {
  claim if succeeds and result is some(points) { points.size == max(point_count, 1) }
  claim if succeeds and result is none { not has_room(:line, point_count, max_length) }

  proof some_design_is_tidy(:line, point_count, max_length)
  Packing.new(:line, point_count, max_length).complete(edit budget)
}

pub fn pack_circle(point_count: Int, circumference: Size, edit budget: Budget) -> List<Int>? {
  claim if succeeds and result is some(points) { points.size == max(point_count, 1) }
  claim if succeeds and result is none {
    not has_room(:circle(circumference), point_count, circumference)
  }

  proof some_design_is_tidy(:circle(circumference), point_count, circumference)
  Packing.new(:circle(circumference), point_count, circumference).complete(edit budget)
}

fn Packing.new(track: Track, point_count: Int, room: Int) -> Packing {
  Packing { track, point_count, room, points: [0], is_used: List.filled(room + 1, false) }
}

// Adds points from left to right. Trying a position is one step.
fn Packing.complete(take self, edit budget: Budget) -> List<Int>? {
  proved require @points == [0] and @is_consistent()
  claim if succeeds and result is some(points) { points.size == max(@point_count, 1) }
  claim if succeeds and result is none {
    every layout: List<Int> { not @is_seeking(layout) }
  }

  spec first = self
  var start = 1
  while @points.size < @point_count {
    // The search goes in dictionary order, and hasn't passed any layout that it seeks.
    invariant every layout: List<Int> {
      if first.is_seeking(layout) { is_ahead(layout, @points, start) }
    }

    if @place_from(start, edit budget) {
      start = @points[@points.size - 1] + 1
    } else {
      if @points.size == 1 { return none }
      position = @points.remove(@points.size - 1)
      @release(position, 0)
      start = position + 1
    }
  }

  @points
}

fn Packing.place_from(edit self, start: Int, edit budget: Budget) -> Bool {
  spec placed = old @points
  proved require @is_consistent() and start > @points[@points.size - 1]
  claim if succeeds { @has_goal_of(old self) and @is_consistent() }
  claim if succeeds {
    @points.size == placed.size + Int(result) and placed.is_prefix_of(@points)
  }

  // It takes the first position that can lead to a layout, or an earlier one.
  claim every layout: List<Int> {
    if succeeds and (old self).next_point(layout) is some(next) and next >= start {
      result and @points[placed.size] <= next
    }
  }

  last = @farthest_position()
  for position in start..=last {
    invariant @has_goal_of(old self) and @is_consistent() and @points == placed
    invariant every layout: List<Int> {
      if (old self).next_point(layout) is some(next) and next >= start { next >= position }
    }

    budget.spend(1)
    if @place(position) { return true }
  }

  false
}

// The gaps after the next point all differ, so they take at least the smallest unused distances.
fn Packing.farthest_position(self) -> Int {
  proved require @is_consistent()
  claim every layout: List<Int> {
    if @next_point(layout) is some(next) { next <= result }
  }

  var gaps_left = @point_count - @points.size - 1, farthest = @room, gap = 0
  while gaps_left > 0 and gap < farthest {
    invariant gap >= 0
    invariant every layout: List<Int> {
      if @next_point(layout) is not none {
        take_at_least(gaps_from(@points.size, layout), @room - farthest, gaps_left, gap)
      }
    }

    prove every layout: List<Int> {
      if @next_point(layout) is not none {
        gaps = gaps_from(@points.size, layout)
        if @is_used.get(gap + 1) == true {
          take_at_least(gaps, @room - farthest, gaps_left, gap + 1)
        } else {
          take_at_least(gaps, @room - farthest + gap + 1, gaps_left - 1, gap + 1)
        }
      }
    } by {
      later_gaps_are_new(self, layout, gap + 1)
      one_more_length(gaps_from(@points.size, layout), gap)
    }

    gap += 1
    if @is_used[gap] { continue }
    farthest -= gap
    gaps_left -= 1
  }

  prove every layout: List<Int> {
    if @next_point(layout) is some(next) {
      next + @room - farthest <= layout[layout.size - 1] and @closes_wider_than(gap, layout)
    }
  } by {
    gaps_add_up(@points.size, layout, gap)
    closing_gap_is_largest(layout, @track, @point_count, @room)
  }

  // A circle can be rotated so that the gap that closes it is the largest.
  if @track is :circle(_) {
    for i in 1..@points.size {
      invariant every layout: List<Int> {
        if @next_point(layout) is not none { @closes_wider_than(gap, layout) }
      }

      prove every layout: List<Int> {
        if @next_point(layout) is not none {
          @closes_wider_than(@points[i] - @points[i - 1], layout)
        }
      } by {
        closing_gap_is_largest(layout, @track, @point_count, @room)
        prove layout[i] == @points[i] and layout[i - 1] == @points[i - 1]
      }

      gap = max(gap, @points[i] - @points[i - 1])
    }

    farthest -= gap + 1
  }

  // A layout can be mirrored so that its middle point is in the first half.
  if 2 * @points.size < @point_count { min(farthest, @room / 2) } else { farthest }
}

// Adds a point, or changes nothing and returns false if it would repeat a distance.
fn Packing.place(edit self, position: Int) -> Bool {
  proved require @is_consistent() and position > @points[@points.size - 1]
  claim @has_goal_of(old self) and @is_consistent()
  claim @points == if result { old @points + [position] } else { old @points }
  claim every layout: List<Int> {
    if (old self).next_point(layout) == position { result }
  }

  // Short distances are the likeliest to be used already.
  for i in reverse 0..@points.size {
    invariant @has_goal_of(old self) and @points == old @points and @is_trying(position, i)

    distance = @track.distance(position - @points[i])
    if @is_used[distance] {
      prove every layout: List<Int> { (old self).next_point(layout) != position } by {
        next_distance_is_new(self, layout, i)
      }

      @release(position, i + 1)
      return false
    }

    @is_used[distance] = true
  }

  @points.push(position)
  true
}

// Frees the distances between `position` and the points from index `first` on.
fn Packing.release(edit self, position: Int, first: Int) {
  proved require 0 <= first <= @points.size and @is_trying(position, first)
  claim @has_goal_of(old self) and @points == old @points and @is_consistent()

  for i in first..@points.size { @is_used[@track.distance(position - @points[i])] = false }
}

// Whether some design fits on this circle, or on a line that's no longer than `room`.
pub spec fn has_room(track: Track, point_count: Int, room: Int) -> Bool {
  any points: List<Int> {
    is_design(points, point_count, track) and points[point_count - 1] <= room
  }
}
