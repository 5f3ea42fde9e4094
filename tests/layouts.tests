// The iterator over layouts, given a complete list of exact distances.

import gaps { Track }
import ./helpers { found }
import ./model

expect found([]) == [[0]]
expect found([5]) == [[0, 5]]
expect found([2, 2, 3, 3, 4, 5, 6, 7, 8, 10]) == [[0, 2, 4, 7, 10]]
expect found([1, 2, 4]).is_empty()

test "two points never share a position" {
  track = each(Track.line, Track.circle(10))
  expect found([0], track).is_empty() and found([0, 5, 5], track).is_empty()
}

test "Bloom's two rulers have the same distances, and both are found" {
  distances = model.measure([0, 1, 4, 10, 12, 17], :line)
  expect found(distances) == [[0, 1, 4, 10, 12, 17], [0, 1, 8, 11, 13, 17]]
}

test "no distance on a circle is more than half of the way around" {
  expect found([5], :circle(10)) == [[0, 5]]
  expect found([each(6, 10, 15)], :circle(10)).is_empty()
}

test "the two chords that have every interval of the octave are both found" {
  expect found([1, 2, 3, 4, 5, 6], :circle(12)) == [[0, 1, 3, 7], [0, 1, 4, 6]]
}

test "every small layout is rebuilt, along with all that share its distances" {
  size = each(1..=13)
  track = each(Track.line, Track.circle(size))
  var families = Map<List<Int>, Set<List<Int>>>()
  for count in 1..=size {
    for points in model.arrangements(count, size - 1) {
      edit family = families.get_or_insert(model.measure(points, track), Set())
      family.add(model.normalized(points, track))
    }
  }

  for distances, family in families { expect found(distances, track) == family.keys().sorted() }
}

test "an iterator can be copied midway, and driven by steps or by a loop" {
  var search = gaps.layouts([1, 2, 3, 4, 5, 6, 7, 8, 9, 10, 11, 12, 13, 16, 17])
  expect search.next() is some(first) and first.points == [0, 1, 4, 10, 12, 17]
  copied = copy search

  var stepped = List<List<Int>>(), looped = List<List<Int>>()
  while not search.is_finished() {
    if search.step() is some(layout) { stepped.push(layout.points) }
  }

  for layout in copied { looped.push(layout.points) }
  expect stepped == [[0, 1, 8, 11, 13, 17]] and looped == stepped

  expect search.step() is none and search.is_finished()
  expect search.next() is none and search.is_finished()
}
