// A program that uses the package.

import gaps { Answer }

fn describe(answer: Answer) -> Text {
  match answer {
    :no_fit => "nothing fits"
    :only(layout) => "only {layout.points} fits"
    :several(layouts) => layouts.map(layout => "{layout.points}").join(" or ")
    :too_many(layouts) => "more than {layouts.size} layouts fit"
    :unfinished(layouts) => "gave up after finding {layouts.size}"
  }
}

fn main() {
  fragments = [2, 2, 3, 3, 4, 5, 6, 7, 8, 10]
  Console.print("Fragments: {describe(gaps.rebuild(fragments))}")

  intervals = [1, 2, 3, 4, 5, 6]
  Console.print("Around a clock: {describe(gaps.rebuild(intervals, :circle(12)))}")

  // A tolerance lets the points wobble, so many layouts fit. Those variations can be skipped.
  echoes = [1205, 3098, 4296, 5703, 8797, 10_004]
  Console.print("Echoes: {describe(gaps.rebuild(echoes, tolerance: 10))}")
  shapes = gaps.rebuild(echoes, tolerance: 10, skip_variations: true)
  Console.print("Their shapes: {describe(shapes)}")
  for shape in gaps.shapes(echoes, tolerance: 10) {
    Console.print("  near {shape.points}")
    for k, pair in shape.pairs {
      Console.print("    {echoes[k]} is from point {pair.first} to point {pair.second}")
    }
  }

  for design in [gaps.design_line(7), gaps.design_circle(5)] {
    verdict = if design.is_known_shortest { "the shortest" } else { "the best found" }
    Console.print("No repeats on a {design.track}: {design.points}, which is {verdict}")
  }
}
