// Singer's construction. If q is a power of a prime, it puts q + 1 points on a circle of q^2 + q +
// 1 so that every distance appears exactly once. Many of the shortest known layouts on a line are
// stretches of such a circle.

import ./distinct { has_no_repeats }
import ./field { Field }

// The points ascend from 0.
pub data PerfectCircle { circumference: Int, points: List<Int> }

// Returns the smallest of these circles that has at least `point_count` points.
pub fn PerfectCircle.with_at_least(point_count: Int) -> PerfectCircle {
  var order = max(point_count - 1, 2)
  loop {
    if as_prime_power(order) is some((prime, exponent)) { return construct(prime, exponent) }
    order += 1
  }
}

// Returns another perfect circle, or none if the factor would put two points in one place.
pub fn PerfectCircle.multiplied(self, factor: Int) -> PerfectCircle? {
  if factor.gcd(@circumference) != 1 { return none }
  points = @points.map(position => Int(i128(position) * factor % @circumference)).sorted()
  PerfectCircle { circumference: @circumference, points }
}

// Returns the `count` neighboring points that take the least room, measured from the first of them.
pub fn PerfectCircle.shortest_stretch(self, count: Int) -> List<Int> {
  require 1 <= count <= @points.size
  claim result.size == count

  laps = @points + @points.map(position => position + @circumference)
  var best = 0
  for start in 1..@points.size {
    if laps[start + count - 1] - laps[start] < laps[best + count - 1] - laps[best] { best = start }
  }

  laps[best..best + count].map(position => position - laps[best])
}

fn as_prime_power(number: Int) -> (Int, Int)? {
  require number >= 2

  var prime = 2, rest = number, exponent = 0
  while number % prime != 0 { prime += 1 }
  while rest % prime == 0 {
    rest /= prime
    exponent += 1
  }

  if rest == 1 { (prime, exponent) } else { none }
}

// Any primitive cubic over the field gives a perfect circle. They're common, so this tries each
// cubic in turn and tests what comes out.
fn construct(prime: Int, exponent: Int) -> PerfectCircle {
  order = prime.pow(exponent)
  circumference = order * order + order + 1

  // `has_no_repeats` takes this much memory. Running out now is better than in an hour.
  _ = List.filled(circumference, false)

  field = Field.new(prime, exponent)
  for a in 0..order {
    for b in 1..order {
      for c in 1..order {
        cubic = Cubic { a, b, c }
        if cubic.has_root(field) { continue }
        points = cubic.zeros(field, circumference)
        if points.size == order + 1 and has_no_repeats(points, :circle(circumference)) {
          return PerfectCircle { circumference, points }
        }
      }
    }
  }

  panic("every finite field has a primitive cubic")
}

// The equation x^3 = ax^2 + bx + c, or the recurrence that has those coefficients.
type Cubic { a: Int, b: Int, c: Int }

fn Cubic.next_term(self, field: Field, first: Int, second: Int, third: Int) -> Int {
  field.sum(
    field.product(@a, third),
    field.sum(field.product(@b, second), field.product(@c, first)),
  )
}

fn Cubic.has_root(self, field: Field) -> Bool {
  for x in 1..field.size {
    square = field.product(x, x)
    if @next_term(field, 1, x, square) == field.product(square, x) { return true }
  }

  false
}

// Returns the positions at which the recurrence is zero, starting with 0 and 1.
fn Cubic.zeros(self, field: Field, circumference: Int) -> List<Int> {
  var zeros = List<Int>(), terms = (0, 0, 1)
  for position in 0..circumference {
    if terms.0 == 0 { zeros.push(position) }
    terms = (terms.1, terms.2, @next_term(field, terms.0, terms.1, terms.2))
  }

  zeros
}
