// Designing layouts in which no distance repeats.

import gaps
import ./model

test "small lines are as short as the published Golomb rulers" {
  for i, length in [0, 1, 3, 6, 11, 17, 25, 34, 44] {
    design = gaps.design_line(i + 1)
    expect design.length() == length and design.is_known_shortest
    expect design.points.size == i + 1 and model.never_repeats(design.points, :line)
  }
}

// One distance may be exactly half of the way around, which allows 2, 6 and 12.
test "small circles are as small as they can be" {
  for i, circumference in [1, 2, 6, 12, 21, 31, 48, 57] {
    design = gaps.design_circle(i + 1)
    expect design.track == :circle(circumference) and design.is_known_shortest
    expect design.points.size == i + 1 and model.never_repeats(design.points, design.track)
  }
}

test "a design whose steps ran out isn't called the shortest" {
  max_steps = each(0, 1, 10, 100, 1000)
  for design in [gaps.design_line(7, max_steps), gaps.design_circle(7, max_steps)] {
    expect not design.is_known_shortest
    expect design.points.size == 7 and model.never_repeats(design.points, design.track)
  }
}

test "lines of 12 to 28 points reach the published records" {
  (count, record) = each((12, 85), (14, 127), (20, 283), (24, 425), (28, 585))
  expect gaps.design_line(count, max_steps: 50_000).length() == record
}

test "large designs are short" {
  count = each(33, 64, 100)
  line = gaps.design_line(count, max_steps: 10_000)
  expect line.length() < count * count and model.never_repeats(line.points, :line)
  circle = gaps.design_circle(count, max_steps: 10_000)
  expect circle.length() < count * (count + 4) and model.never_repeats(circle.points, circle.track)
}

test "a design can be rebuilt from its distances" {
  design = each(gaps.design_line(20, 0), gaps.design_circle(6, 0))
  distances = model.measure(design.points, design.track)
  expect gaps.layouts(distances, design.track).any(layout => layout.points == design.points)
}

test "a number of points that's out of range is refused" {
  count = each(Int.min_value(), 0, 1_000_000_001)
  expect gaps.design_line(count) fails :point_count_out_of_range(_)
  expect gaps.design_circle(count) fails :point_count_out_of_range(_)
}

fn refusal(count: Int, is_circle: Bool) -> Text {
  _ = (if is_circle { gaps.design_circle(count) } else { gaps.design_line(count) }) catch e {
    return "{e}"
  }

  panic("the count is invalid")
}

test "a refused design says how many points it may have" {
  expect refusal(0, each(false, true)) == "a design must have from 1 to 10^9 points, not 0"
}

test "a design of 2,049 points doesn't take far longer than its neighbors" {
  expect gaps.design_line(2049, max_steps: 0).points.size == 2049
}

// The construction differs for each kind of prime power. A slow one would go over stet's limit on a
// test's work, which is counted and not timed.
test "every kind of size is quick to construct" {
  prime = each(2, 3, 5, 7, 11, 13, 47, 2999)
  var power = prime
  while power * prime < 3200 { power *= prime }
  design = gaps.design_circle(power + 1, max_steps: 0)
  expect design.points.size == power + 1 and design.length() == power * power + power + 1
}
