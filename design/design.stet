// Designs short layouts in which no distance repeats, which on a line are known as Golomb rulers.
// A construction gives a good one at once, and a search shortens it for as long as its steps last.

import ../core/measurements { InvalidInput, max_length, pair_count }
import ../core/symmetry { canonical }
import ../core/track { Track }
import ./distinct { design_needs_room, has_no_repeats, is_design }
import ./packing { Budget, OutOfSteps, has_room, pack_circle, pack_line }
import ./singer { PerfectCircle }

// The points ascend from 0. `is_known_shortest` is true if everything shorter was ruled out, and
// false if the steps ran out first.
pub data Design { points: List<Int>, track: Track, is_known_shortest: Bool = false }

// Returns the distance between a line's ends, or a circle's circumference.
pub fn Design.length(self) -> Int {
  claim result == length_of(self)

  match @track {
    :line => @points[@points.size - 1]
    :circle(circumference) => circumference
  }
}

pub fn on_line(point_count: Int, max_steps: Size) -> Design {
  claim succeeds == (1 <= point_count <= 1_000_000_000)
  claim if succeeds { result.is_valid(point_count) and result.track is :line }
  claim if succeeds and result.is_known_shortest { result.is_shortest() }

  perfect = starting_circle(point_count)
  var best = Design { points: perfect.shortest_stretch(point_count), track: :line }
  var budget = Budget { steps_left: max_steps }
  shorten_line(edit best, perfect, edit budget) catch OutOfSteps(_) {}
  checked(best, point_count)
}

pub fn on_circle(point_count: Int, max_steps: Size) -> Design {
  claim succeeds == (1 <= point_count <= 1_000_000_000)
  claim if succeeds { result.is_valid(point_count) and result.track is :circle(_) }
  claim if succeeds and result.is_known_shortest { result.is_shortest() }

  perfect = starting_circle(point_count)
  track = Track.circle(perfect.circumference)
  var best = Design { points: perfect.shortest_stretch(point_count), track }
  var budget = Budget { steps_left: max_steps }
  shrink_circle(edit best, edit budget) catch OutOfSteps(_) {}
  checked(best, point_count)
}

fn starting_circle(point_count: Int) -> PerfectCircle {
  // A design's length is about the square of its number of points.
  if not (1 <= point_count <= max_length.isqrt()) {
    fail InvalidInput.point_count_out_of_range(point_count)
  }

  PerfectCircle.with_at_least(point_count)
}

fn shorten_line(edit best: Design, perfect: PerfectCircle, edit budget: Budget) {
  proved require best.track is :line
  claim best.points.size == old best.points.size and best.track is :line
  claim if succeeds {
    best.is_shortest()
  } else {
    old best.is_known_shortest or not best.is_known_shortest
  }

  point_count = best.points.size
  try_stretches(edit best, perfect, edit budget)
  try_stretches(edit best, PerfectCircle.with_at_least(perfect.points.size + 1), edit budget)
  while best.length() > pair_count(point_count) {
    best.points = pack_line(point_count, best.length() - 1, edit budget) else break
  }

  prove every other: Design {
    if other.is_valid(point_count) and other.track is :line { length_of(other) >= length_of(best) }
  } by {
    design_needs_room(other.points, point_count, :line)
  }

  best.is_known_shortest = true
}

fn try_stretches(edit best: Design, perfect: PerfectCircle, edit budget: Budget) {
  claim best.points.size == old best.points.size and best.track == old best.track
  claim best.is_known_shortest == old best.is_known_shortest

  // The larger factors give the mirror images of these.
  for factor in 1..=perfect.circumference / 2 {
    circle = perfect.multiplied(factor) else continue
    budget.spend(circle.points.size)
    points = circle.shortest_stretch(best.points.size)
    if points[points.size - 1] < best.length() { best.points = points }
  }
}

fn shrink_circle(edit best: Design, edit budget: Budget) {
  proved require best.track is :circle(_) and best.points.size > 0
  claim best.points.size == old best.points.size and best.track is :circle(_)
  claim if succeeds {
    best.is_shortest()
  } else {
    old best.is_known_shortest or not best.is_known_shortest
  }

  point_count = best.points.size

  // Each pair needs its own distance, and none is more than half of the way around.
  smallest = max(2 * pair_count(point_count), 1)

  // A circle can have a layout though a larger one has none, so every size is tried.
  for circumference in reverse smallest..best.length() {
    invariant every larger in circumference..length_of(best) {
      not has_room(:circle(larger), point_count, larger)
    }

    points = pack_circle(point_count, circumference, edit budget) else continue
    best = Design { points, track: :circle(circumference) }
  }

  prove every other: Design {
    if other.is_valid(point_count) and other.track is :circle(_) {
      length_of(other) >= length_of(best)
    }
  } by {
    design_needs_room(other.points, point_count, other.track)
    prove has_room(:circle(length_of(other)), point_count, length_of(other))
  }

  best.is_known_shortest = true
}

fn checked(design: Design, point_count: Int) -> Design {
  require design.track.holds(design.points)
  claim result.is_valid(point_count) and result.track == design.track
  claim result.is_known_shortest == design.is_known_shortest
  claim if design.is_shortest() { result.is_shortest() }

  points = canonical(design.points, design.track)
  if points.size != point_count or not has_no_repeats(points, design.track) {
    panic("a design has all of its points, and repeats no distance")
  }

  Design { ..design, points }
}

pub spec fn Design.is_valid(self, point_count: Int) -> Bool {
  is_design(@points, point_count, @track)
}

// Whether no design with as many points, on the same kind of track, is shorter.
pub spec fn Design.is_shortest(self) -> Bool {
  every other: Design {
    if other.is_valid(@points.size) and (other.track is :line) == (@track is :line) {
      length_of(other) >= length_of(self)
    }
  }
}

spec fn length_of(design: Design) -> Int {
  if design.track is :circle(circumference) { circumference } else { design.points.last() else 0 }
}
