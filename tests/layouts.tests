import gaps
import ./model

fn found(distances: [Int]) -> List<List<Int>> {
  gaps.layouts(distances).map(layout => layout.points).sorted()
}

expect found([]) == [[0]]
expect found([5]) == [[0, 5]]
expect found([2, 2, 3, 3, 4, 5, 6, 7, 8, 10]) == [[0, 2, 4, 7, 10]]
expect found([1, 2, 4]).is_empty()

test "two points never share a position" {
  expect found([0]).is_empty() and found([0, 5, 5]).is_empty()
}

test "Bloom's two rulers have the same distances, and both are found" {
  distances = model.measure([0, 1, 4, 10, 12, 17], :line)
  expect found(distances) == [[0, 1, 4, 10, 12, 17], [0, 1, 8, 11, 13, 17]]
}

test "every small layout is rebuilt, along with all that share its distances" {
  count = each(1..=14)
  var families = Map<List<Int>, Set<List<Int>>>()
  for points in model.arrangements(count, 13) {
    families.get_or_insert(model.measure(points, :line), Set()).add(model.normalized(points, :line))
  }

  for distances, family in families { expect found(distances) == family.keys().sorted() }
}
