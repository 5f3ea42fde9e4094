import ../tests/model

fn is_perfect(circle: PerfectCircle) -> Bool {
  model.measure(circle.points, :circle(circle.circumference))
    == List.filled_by(circle.circumference / 2, i => i + 1)
}

test "each prime power gives a circle that has every distance once" {
  order = each(2, 3, 4, 5, 7, 8, 9, 11, 16, 25, 27, 32, 49, 64, 81, 101)
  circle = PerfectCircle.with_at_least(order + 1)
  expect circle.points.size == order + 1 and is_perfect(circle)
}

test "a size that isn't one more than a prime power is rounded up" {
  expect [1, 7, 15].map(count => PerfectCircle.with_at_least(count).points.size) == [3, 8, 17]
}

test "multiplying keeps a circle perfect" {
  factor = each(1..21)
  match PerfectCircle.with_at_least(5).multiplied(factor) {
    some(circle) => expect is_perfect(circle)
    none => expect factor % 3 == 0 or factor % 7 == 0
  }
}

test "the shortest stretch may pass 0" {
  circle = PerfectCircle { circumference: 13, points: [0, 2, 8, 12] }
  expect circle.shortest_stretch(3) == [0, 1, 3]
}
