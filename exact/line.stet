// Rebuilds points on a line from exact distances, which is known as the turnpike problem.
//
// Once both ends are placed, the largest unexplained distance has to start at one of them. The
// search tries each, and backtracks when the new point needs a distance that's missing.

import ../core/measurements { Measurements }
import ./partial { Partial }

// A position to try, after the first `depth` points.
type Move { depth: Int, position: Int }

pub type LineSearch { partial: Partial, moves: List<Move> }

pub fn LineSearch.new(measured: Measurements) -> LineSearch {
  LineSearch { partial: Partial.new(measured), moves: [Move { depth: 0, position: 0 }] }
}

pub fn LineSearch.is_finished(self) -> Bool { @moves.is_empty() }

// Tries one position, and returns the points if that explains the last distance.
pub fn LineSearch.step(edit self) -> List<Int>? {
  move = try @moves.pop()
  @partial.back_up_to(move.depth)
  if not @partial.place(move.position) { return none }
  largest = @partial.largest_unexplained() else return @partial.points.sorted()

  depth = move.depth + 1
  length = @partial.points.get(1) else {
    @moves.push(Move { depth, position: largest })
    return none
  }

  if length - largest != largest { @moves.push(Move { depth, position: length - largest }) }

  // If a layout has a point at this distance from each end, they're placed in one order only.
  if length - largest != move.position { @moves.push(Move { depth, position: largest }) }
  none
}
