// Rebuilds points on a circle from exact distances, which is known as the beltway problem.
//
// A circle has no ends, so the largest unexplained distance may start at any point, even one that
// isn't placed yet. The search fixes the largest distance of all, and keeps a list of the positions
// that are still open. It picks one that could explain the largest distance left, and tries the
// layouts that have it and then those that don't.

import ../core/measurements { Measurements }
import ./partial { Partial }

// The layouts that have the first `depth` points, and the rest among the ascending `open`
// positions.
type Branch { depth: Int, open: List<Int> }

pub type CircleSearch {
  circumference: Int,
  point_count: Int,
  partial: Partial,
  branches: List<Branch>,
}

pub fn CircleSearch.new(measured: Measurements, circumference: Int) -> CircleSearch {
  var partial = Partial.new(measured), branches = List<Branch>()
  anchors: List<Int> = if measured.distances.max() is some(largest) { [0, largest] } else { [0] }
  if anchors.all(position => 2 * position <= circumference and partial.place(position)) {
    var open = measured.distances + measured.distances.map(distance => circumference - distance)
    open.retain(position => position < circumference and partial.allows(position))
    open.sort()
    open.dedup()
    branches.push(Branch { depth: anchors.size, open })
  }

  CircleSearch { circumference, point_count: measured.point_count, partial, branches }
}

pub fn CircleSearch.is_finished(self) -> Bool { @branches.is_empty() }

// Takes up one branch, and returns its points if they explain every distance.
pub fn CircleSearch.step(edit self) -> List<Int>? {
  var branch = try @branches.pop()
  depth = branch.depth
  @partial.back_up_to(depth)
  largest = @partial.largest_unexplained() else return @partial.points.sorted()
  if depth + branch.open.size < @point_count { return none }
  position = branch.open.remove(try @find_end_of(largest, branch.open))
  if @partial.place(position) {
    open = branch.open.filter(other => @partial.allows(other))
    @branches.push(branch)
    @branches.push(Branch { depth: depth + 1, open })
  } else {
    @branches.push(branch)
  }

  none
}

// Finds an open position that is `distance` from a placed point, or else from another open one.
fn CircleSearch.find_end_of(self, distance: Int, open: [Int]) -> Int? {
  @find_at_distance(distance, @partial.points, open) else @find_at_distance(distance, open, open)
}

fn CircleSearch.find_at_distance(self, distance: Int, starts: [Int], open: [Int]) -> Int? {
  for start in starts {
    for offset in [distance, @circumference - distance] {
      end = (start + offset) % @circumference
      index = open.partition_point(position => position < end)
      if open.get(index) == end { return index }
    }
  }

  none
}
