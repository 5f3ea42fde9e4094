// Rebuilds points on a line from exact distances, which is known as the turnpike problem.
//
// Once both ends are placed, the largest unexplained distance has to start at one of them. The
// search tries each, and backtracks when the new point needs a distance that's missing.

part proofs/line

import ../core/distances { has_exactly, is_part_of }
import ../core/measurements { Measurements }
import ../core/track { Track }
import ./partial { Partial, is_largest_missing, is_missing }

// A position to try, after the first `depth` points.
type Move { depth: Int, position: Int }

pub type LineSearch { partial: Partial, moves: List<Move> }
  claim every j, move in @moves {
    0 <= move.depth <= @partial.points.size and every i in 0..j { @moves[i].depth <= move.depth }
  }

pub fn LineSearch.new(measured: Measurements) -> LineSearch {
  claim every layout: List<Int> {
    if measured.track is :line and has_exactly(layout, measured.distances, :line) {
      result.has_left(layout)
    }
  }

  LineSearch { partial: Partial.new(measured), moves: [Move { depth: 0, position: 0 }] }
}

pub fn LineSearch.is_finished(self) -> Bool {
  claim if result {
    every layout: List<Int> { not @has_left(layout) }
  }

  @moves.is_empty()
}

// Tries one position, and returns the points if that explains the last distance.
pub fn LineSearch.step(edit self) -> List<Int>? {
  claim every layout: List<Int> {
    if (old self).has_left(layout) { @has_left(layout) or result == layout }
  }

  spec before = self
  move = try @moves.pop()
  @partial.back_up_to(move.depth)
  prove every layout: List<Int> {
    if before.has_left(layout) {
      @has_left(layout) or is_sought(@partial, layout) and leads_to(move, @partial.points, layout)
    }
  }

  if not @partial.place(move.position) { return none }
  prove every layout: List<Int> {
    if before.has_left(layout) {
      @has_left(layout) or is_sought(@partial, layout) and is_path_to(@partial.points, layout)
    }
  }

  largest = @partial.largest_unexplained() else return @partial.in_order()

  depth = move.depth + 1
  length = @partial.points.get(1) else {
    prove every layout: List<Int> {
      if is_sought(@partial, layout) and is_path_to(@partial.points, layout) {
        leads_to(Move { depth, position: largest }, @partial.points, layout)
      }
    } by {
      far_end_is_next(@partial.points, largest, layout)
    }

    @moves.push(Move { depth, position: largest })
    return none
  }

  prove every layout: List<Int> {
    if is_sought(@partial, layout) and is_path_to(@partial.points, layout) {
      has_next_point(@partial.points, largest, layout)
    }
  } by {
    largest_starts_at_an_end(@partial.points, largest, layout)
  }

  if length - largest != largest { @moves.push(Move { depth, position: length - largest }) }

  // If a layout has a point at this distance from each end, they're placed in one order only.
  if length - largest != move.position { @moves.push(Move { depth, position: largest }) }
  none
}

// Whether the layout is a solution that the search is still to come to.
pub spec fn LineSearch.has_left(self, layout: [Int]) -> Bool {
  is_sought(@partial, layout) and any move in @moves { leads_to(move, @partial.points, layout) }
}
