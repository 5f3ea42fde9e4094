// The tests of readings.stet compare small matchings with brute force.

test "a pair finds the one free reading, however far along it is" {
  count = each(1, 63, 64, 65, 128, 200)
  pairs = List.filled(count, Span { low: 0, high: count - 1 })
  expect Matching.new(pairs, count).is_complete()
  expect Matching.new(pairs[1..], count).left_over() == List.filled(count, true)
  expect Matching.new(pairs, count + 1).left_over().find(true) == count
}
