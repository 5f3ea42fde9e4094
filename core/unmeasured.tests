expect best_to_leave_out([96, 100, 196], [100, 196], 5) == [0]
expect best_to_leave_out([96, 100, 196], [97, 196], 5) == [1]
expect best_to_leave_out([96, 100, 196], [90, 196], 5) is none
expect best_to_leave_out([1, 2], [], 0) == [1, 0]

test "the nearest distance is passed over if the total is then smaller" {
  expect best_to_leave_out([8, 11, 17], [10, 12], 5) == [2]
}

test "a smaller total doesn't excuse an error that's over the tolerance" {
  expect best_to_leave_out([7, 10, 17], [10, 13], 4) == [0]
  expect best_to_leave_out([7, 10, 17], [10, 13], 3) == [2]
}

test "the total may be too large for an Int" {
  most = 1_000_000_000_000_000_000
  actual = List.filled_by(21, i => i + 1)
  expect best_to_leave_out(actual, List.filled(20, most), most) == [0]
}
