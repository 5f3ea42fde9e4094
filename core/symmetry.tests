test "of a line's two directions, the one that starts with the smaller gaps is reported" {
  expect canonical(each([0, 1, 4, 6], [0, 2, 5, 6]), :line) == [0, 1, 4, 6]
  expect canonical(each([0, 1, 3, 8, 9], [0, 1, 6, 8, 9]), :line) == [0, 1, 3, 8, 9]
}

test "one of a triangle's six orientations is reported" {
  points = each([0, 1, 3], [0, 2, 9], [0, 7, 8], [0, 2, 3], [0, 7, 9], [0, 1, 8])
  expect canonical(points, :circle(10)) == [0, 1, 3]
}

test "a layout that is its own mirror image or rotation is still reported" {
  track = each(Track.line, Track.circle(9))
  expect canonical([0], track) == [0] and canonical([0, 3, 6], track) == [0, 3, 6]
}
