// The construction often starts at or next to the best design, which would hide a search that gives
// up too soon. So these start from a poor one.

// Six points fit on a circle of 31, but not on one of 33.
test "a circle is shrunk past the sizes that have no layout" {
  var best = Design { points: [0, 1, 3, 7, 15, 31], track: :circle(64) }
  var budget = Budget { steps_left: 1_000_000 }
  expect pack_circle(6, 33, edit budget) is none
  shrink_circle(edit best, edit budget)
  expect best.length() == 31 and best.is_known_shortest
}

test "a line is shortened past the best stretch of a perfect circle" {
  var best = Design { points: [0, 1, 3, 7, 15, 31, 63, 127], track: :line }
  var budget = Budget { steps_left: 1_000_000 }
  perfect = PerfectCircle.with_at_least(8)
  shorten_line(edit best, perfect, edit budget)
  expect best.length() == 34 and best.is_known_shortest
}
