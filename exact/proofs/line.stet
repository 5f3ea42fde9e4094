// Which layouts a move stands for, and why the next moves stand for all of them.

part of line

spec fn is_sought(partial: Partial, layout: [Int]) -> Bool {
  partial.track is :line and partial.is_solved_by(layout)
}

spec fn leads_to(move: Move, placed: [Int], layout: [Int]) -> Bool {
  0 <= move.depth <= placed.size and is_path_to(placed[..move.depth] + [move.position], layout)
}

// Whether the search would place these points first on its way to the layout. It starts with the
// ends, and of two points that mirror each other, it places the farther one first.
spec fn is_path_to(path: [Int], layout: [Int]) -> Bool {
  opaque

  claim if result { is_part_of(path, layout) }

  newest = path.last() else return false
  length = layout.last() else return false
  is_part_of(path, layout)
    and path[0] == 0
    and (path.size == 1 or path[1] == length)
    and (path.size <= 2 or 2 * newest >= length or not is_missing(length - newest, path, layout))
}

proof fn far_end_is_next(path: [Int], largest: Int, layout: [Int]) {
  require Track.line.can_hold(layout), is_path_to(path, layout), path.size == 1
  require is_largest_missing(largest, path, layout, :line)
  claim is_path_to(path + [largest], layout)

  length = layout[layout.size - 1]
  prove every point in layout { 0 <= point <= length }
  prove Track.line.between(length, layout[0]) <= largest
  prove largest == length
}

spec fn has_next_point(path: [Int], largest: Int, layout: [Int]) -> Bool {
  length = path.get(1) else return false
  is_path_to(path + [largest], layout) and length - largest != path[path.size - 1]
    or is_path_to(path + [length - largest], layout) and length - largest != largest
}

proof fn largest_starts_at_an_end(path: [Int], largest: Int, layout: [Int]) {
  require Track.line.can_hold(layout), is_path_to(path, layout), path.size >= 2
  require is_largest_missing(largest, path, layout, :line)
  claim has_next_point(path, largest, layout)

  length = layout[layout.size - 1]
  prove path[0] == 0 and path[1] == length
  prove every point in layout { 0 <= point <= length }
  prove every point in layout { path.has(point) or length - largest <= point <= largest } by {
    prove Track.line.between(point, layout[0]) <= largest or path.has(point)
    prove Track.line.between(point, length) <= largest or path.has(point)
  }

  prove is_missing(largest, path, layout) or is_missing(length - largest, path, layout)
  if is_missing(largest, path, layout) {
    prove is_path_to(path + [largest], layout)
  } else {
    prove is_path_to(path + [length - largest], layout)
  }
}
