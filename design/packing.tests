import ../tests/model

test "points are packed exactly when some arrangement has no repeats" {
  count = each(1..=5)
  room = each(1..=23)
  track = each(Track.line, Track.circle(room))
  var budget = Budget { steps_left: 1_000_000 }
  (packed, last) = match track {
    :line => (pack_line(count, room, edit budget), room)
    :circle(_) => (pack_circle(count, room, edit budget), room - 1)
  }

  possible = model.arrangements(count, last).filter(points => model.never_repeats(points, track))
  expect if packed is some(points) { possible.has(points) } else { possible.is_empty() }
}

// The construction often finds these first, which would hide a search that misses them.
test "the search alone finds the published shortest lines and circles" {
  (count, length, circumference) = each((6, 17, 31), (7, 25, 48), (8, 34, 57), (9, 44, 73))
  var budget = Budget { steps_left: 10_000_000 }
  expect pack_line(count, length, edit budget) is not none
  expect pack_circle(count, circumference, edit budget) is not none
}

test "running out of steps isn't mistaken for there being no layout" {
  var budget = Budget { steps_left: 10 }
  expect pack_line(8, 34, edit budget) fails OutOfSteps {}
}
