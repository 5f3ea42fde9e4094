// Rebuilds points on a circle from exact distances, which is known as the beltway problem.
//
// A circle has no ends, so the largest unexplained distance may start at any point, even one that
// isn't placed yet. The search fixes the largest distance of all, and keeps a list of the positions
// that are still open. It picks one that could explain the largest distance left, and tries the
// layouts that have it and then those that don't.

part proofs/circle

import ../core/distances {
  distances_of, has_exactly, is_part_of, missing_pair_has_point, missing_point_has_pair,
  orientation_keeps_distances,
}
import ../core/measurements { Measurements }
import ../core/symmetry { is_orientation_of, orientation_stays_on_track, rotation_of }
import ../core/track { Track, ascends }
import ./partial { Partial, is_largest_missing, is_missing }

// The layouts that have the first `depth` points, and the rest among the ascending `open`
// positions.
type Branch { depth: Int, open: List<Int> }

pub type CircleSearch {
  circumference: Int,
  point_count: Int,
  partial: Partial,
  branches: List<Branch>,
}
  claim every j, branch in @branches {
    1 <= branch.depth <= @partial.points.size
      and ascends(branch.open)
      and every i in 0..j { @branches[i].depth <= branch.depth }
  }

pub fn CircleSearch.new(measured: Measurements, circumference: Int) -> CircleSearch {
  proved require measured.track == :circle(circumference) and measured.missing == 0
  claim every layout: List<Int> {
    if is_anchored(layout, measured.distances, circumference) { result.has_left(layout) }
  }

  var partial = Partial.new(measured), branches = List<Branch>()
  anchors: List<Int> = if measured.distances.max() is some(largest) { [0, largest] } else { [0] }
  prove every layout: List<Int> {
    if is_anchored(layout, measured.distances, circumference) {
      is_part_of(anchors, layout)
        and anchors.all(position => 2 * position <= circumference)
        and layout.size == measured.point_count
    }
  } by {
    prove distances_of(layout, measured.track).size == measured.distances.size
    if anchors.size == 2 {
      distance_is_short(layout, measured.distances, anchors[1], circumference)
    }
  }

  if anchors.all(position => 2 * position <= circumference) and partial.place_all(anchors) {
    var open = measured.distances + measured.distances.map(distance => circumference - distance)
    prove partial.points == anchors
    prove every layout: List<Int> {
      if is_anchored(layout, measured.distances, circumference) {
        is_open_to(open, anchors, layout)
      }
    } by {
      points_are_at_distances(layout, measured.distances, circumference)
    }

    open.retain(position => position < circumference and partial.allows(position))
    prove every layout: List<Int> {
      if is_anchored(layout, measured.distances, circumference) {
        is_open_to(open, anchors, layout)
      }
    }

    open.sort()
    open.dedup()
    prove every layout: List<Int> {
      if is_anchored(layout, measured.distances, circumference) {
        is_open_to(open, anchors, layout)
      }
    }

    branches.push(Branch { depth: anchors.size, open })
  }

  CircleSearch { circumference, point_count: measured.point_count, partial, branches }
}

pub fn CircleSearch.is_finished(self) -> Bool {
  claim if result {
    every layout: List<Int> { not @has_left(layout) }
  }

  @branches.is_empty()
}

// Takes up one branch, and returns its points if they explain every distance.
pub fn CircleSearch.step(edit self) -> List<Int>? {
  claim every layout: List<Int> {
    if (old self).has_left(layout) { @has_left(layout) or result == layout }
  }

  spec before = self
  var branch = try @branches.pop()
  depth = branch.depth
  @partial.back_up_to(depth)
  prove every layout: List<Int> {
    if before.has_left(layout) { @has_left(layout) or @is_exploring(branch.open, layout) }
  }

  largest = @partial.largest_unexplained() else return @partial.in_order()
  prove every layout: List<Int> {
    if @is_exploring(branch.open, layout) {
      depth + branch.open.size >= @point_count
        and (spans(largest, @partial.points, branch.open, @circumference)
          or spans(largest, branch.open, branch.open, @circumference))
    }
  } by {
    pigeonhole(layout, point => point, @partial.points + branch.open)
    largest_has_open_end(largest, @partial.points, branch.open, layout, @circumference)
  }

  if depth + branch.open.size < @point_count { return none }
  spec all_open = branch.open
  position = branch.open.remove(try @find_end_of(largest, branch.open))
  spec placed = @partial.points
  prove every layout: List<Int> {
    if @is_exploring(all_open, layout) {
      is_open_to(branch.open, placed + [position], layout)
        and (is_missing(position, placed, layout) or @is_exploring(branch.open, layout))
    }
  }

  spec backed_up = self
  if @partial.place(position) {
    open = branch.open.filter(other => @partial.allows(other))
    prove every layout: List<Int> {
      if backed_up.is_exploring(all_open, layout) and is_missing(position, placed, layout) {
        @is_exploring(open, layout)
      }
    }

    @branches.push(branch)
    @branches.push(Branch { depth: depth + 1, open })
  } else {
    @branches.push(branch)
  }

  none
}

// Finds an open position that is `distance` from a placed point, or else from another open one.
fn CircleSearch.find_end_of(self, distance: Int, open: [Int]) -> Int? {
  proved require ascends(open)
  claim if result is none {
    not spans(distance, @partial.points, open, @circumference)
      and not spans(distance, open, open, @circumference)
  }

  @find_at_distance(distance, @partial.points, open) else @find_at_distance(distance, open, open)
}

fn CircleSearch.find_at_distance(self, distance: Int, starts: [Int], open: [Int]) -> Int? {
  proved require ascends(open)
  claim if result is none { not spans(distance, starts, open, @circumference) }

  for start in starts {
    for offset in [distance, @circumference - distance] {
      end = (start + offset) % @circumference
      index = open.partition_point(position => position < end)
      if open.get(index) == end { return index }
    }
  }

  none
}

// Whether the layout is a solution that the search is still to come to.
pub spec fn CircleSearch.has_left(self, layout: [Int]) -> Bool {
  @is_seeking(layout) and any branch in @branches { leads_to(branch, @partial.points, layout) }
}

// Whether the layout is a solution, turned so that the largest distance starts at 0.
pub spec fn is_anchored(layout: [Int], distances: [Int], circumference: Int) -> Bool {
  has_exactly(layout, distances, :circle(circumference)) and every largest in distances {
    layout.has(largest) or any distance in distances { distance > largest }
  }
}
