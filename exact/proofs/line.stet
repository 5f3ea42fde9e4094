// Which layouts a move stands for, and why the next moves stand for all of them.

part of line

spec fn is_sought(partial: Partial, layout: [Int]) -> Bool {
  partial.track is :line and partial.is_solved_by(layout)
}

spec fn leads_to(move: Move, placed: [Int], layout: [Int]) -> Bool {
  0 <= move.depth <= placed.size and is_path_to(placed[..move.depth] + [move.position], layout)
}

// Whether the search would place these points first on its way to the layout. It starts with the
// ends, and of two points that mirror each other, it places the farther one first.
spec fn is_path_to(path: [Int], layout: [Int]) -> Bool {
  opaque

  claim if result { is_part_of(path, layout) }

  newest = path.last() else return false
  length = layout.last() else return false
  is_part_of(path, layout)
    and path[0] == 0
    and (path.size == 1 or path[1] == length)
    and (path.size <= 2 or 2 * newest >= length or not is_missing(length - newest, path, layout))
}

proof fn far_end_is_next(path: [Int], largest: Int, layout: [Int]) {
  require Track.line.can_hold(layout), is_path_to(path, layout), path.size == 1
  require is_largest_missing(largest, path, layout, :line)
  claim is_path_to(path + [largest], layout)
}

spec fn has_next_point(path: [Int], largest: Int, layout: [Int]) -> Bool {
  length = path.get(1) else return false
  is_path_to(path + [largest], layout) and length - largest != path[path.size - 1]
    or is_path_to(path + [length - largest], layout) and length - largest != largest
}

proof fn largest_starts_at_an_end(path: [Int], largest: Int, layout: [Int]) {
  require Track.line.can_hold(layout), is_path_to(path, layout), path.size >= 2
  require is_largest_missing(largest, path, layout, :line)
  claim has_next_point(path, largest, layout)

  // Both ends are placed, and no point is farther from a missing one than one of them is.
  prove is_missing(largest, path, layout) or is_missing(path[1] - largest, path, layout)
}
