test "of a line's two directions, the one that starts with the smaller gaps is reported" {
  expect is_canonical([0, 1, 4, 6], :line) and not is_canonical([0, 2, 5, 6], :line)
  expect is_canonical([0, 1, 3, 8, 9], :line) and not is_canonical([0, 1, 6, 8, 9], :line)
}

test "one of a triangle's six orientations is reported" {
  orientations = [[0, 1, 3], [0, 2, 9], [0, 7, 8], [0, 2, 3], [0, 7, 9], [0, 1, 8]]
  expect orientations.filter(points => is_canonical(points, :circle(10))) == [[0, 1, 3]]
  expect orientations.all(points => canonical_on_circle(points, 10) == [0, 1, 3])
}

test "a layout that is its own mirror image or rotation is still reported" {
  track = each(Track.line, Track.circle(9))
  expect is_canonical([0], track) and is_canonical([0, 3, 6], track)
}
