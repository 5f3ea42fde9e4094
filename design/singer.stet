// Singer's construction. If q is a power of a prime, it puts q + 1 points on a circle of q^2 + q +
// 1 so that every distance appears exactly once. Many of the shortest known layouts on a line are
// stretches of such a circle.

import ./distinct { has_no_repeats }

// The points ascend from 0.
pub data PerfectCircle { circumference: Int, points: List<Int> }

// Returns the smallest of these circles that has at least `point_count` points.
pub fn PerfectCircle.with_at_least(point_count: Int) -> PerfectCircle {
  var order = max(point_count - 1, 2)
  loop {
    if as_prime_power(order) is some((prime, exponent)) { return construct(prime, exponent) }
    order += 1
  }
}

// Returns another perfect circle, or none if the factor would put two points in one place.
pub fn PerfectCircle.multiplied(self, factor: Int) -> PerfectCircle? {
  if factor.gcd(@circumference) != 1 { return none }
  points = @points.map(position => Int(i128(position) * factor % @circumference)).sorted()
  PerfectCircle { circumference: @circumference, points }
}

// Returns the `count` neighboring points that take the least room, measured from the first of them.
pub fn PerfectCircle.shortest_stretch(self, count: Int) -> List<Int> {
  require 1 <= count <= @points.size
  claim result.size == count

  laps = @points + @points.map(position => position + @circumference)
  var best = 0
  for start in 1..@points.size {
    if laps[start + count - 1] - laps[start] < laps[best + count - 1] - laps[best] { best = start }
  }

  laps[best..best + count].map(position => position - laps[best])
}

fn as_prime_power(number: Int) -> (Int, Int)? {
  require number >= 2

  var prime = 2, rest = number, exponent = 0
  while number % prime != 0 { prime += 1 }
  while rest % prime == 0 {
    rest /= prime
    exponent += 1
  }

  if rest == 1 { (prime, exponent) } else { none }
}

// Any primitive polynomial of degree 3 * exponent gives a perfect circle. They're common, so this
// tries each polynomial in turn and tests what comes out.
fn construct(prime: Int, exponent: Int) -> PerfectCircle {
  order = prime.pow(exponent)
  circumference = order * order + order + 1

  // The coefficients are this number's digits. A single digit never works.
  var code = prime
  loop {
    code += 1
    if code % prime == 0 { continue }
    points = common_zeros(digits(code, prime), prime, exponent, circumference)
    if points.size == order + 1 and has_no_repeats(points, :circle(circumference)) {
      return PerfectCircle { circumference, points }
    }
  }
}

// Winds a linear recurrence modulo `prime` around the circle `laps` times, and returns the
// positions where it's zero on every lap, measured from the first of them.
fn common_zeros(coefficients: [Int], prime: Int, laps: Int, circumference: Int) -> List<Int> {
  var terms = Deque<Int>(), is_zero = List.filled(circumference, true)
  for i in 0..3 * laps {
    terms.push_back(if i == 0 { 1 } else { 0 })
  }

  for _ in 0..laps {
    for position in 0..circumference {
      var sum = 0
      for i, coefficient in coefficients { sum += coefficient * terms[i] }
      if terms.pop_front() != 0 { is_zero[position] = false }
      terms.push_back(sum % prime)
    }
  }

  var zeros = List<Int>()
  for position in 0..circumference {
    if is_zero[position] { zeros.push(position) }
  }

  zeros.map(position => position - zeros[0])
}

// The least significant digit comes first.
fn digits(number: Int, base: Int) -> List<Int> {
  var found = List<Int>(), rest = number
  while rest > 0 {
    found.push(rest % base)
    rest /= base
  }

  found
}
