// The line or circle that points lie on, and how distance is measured along it.

// A circle holds its circumference. A distance on it is measured the shorter way around.
pub type Track = line | circle(Int)

// Returns the distance between two points, one of which is `ahead` of the other by that much.
pub fn Track.distance(self, ahead: Int) -> Int {
  match self {
    :line => ahead
    :circle(circumference) => min(ahead, circumference - ahead)
  }
}

// The distance between two positions as the claims define it, apart from the code above.
pub spec fn Track.between(self, a: Int, b: Int) -> Int {
  direct = max(a, b) - min(a, b)
  if self is :circle(circumference) and 2 * direct > circumference {
    circumference - direct
  } else {
    direct
  }
}

// Whether the points start at 0, ascend, and go less than once around a circle.
pub fn Track.holds(self, points: [Int]) -> Bool {
  claim result == @can_hold(points)

  last = points.last() else return false
  if self is :circle(circumference) and last >= circumference { return false }
  points[0] == 0 and every i in 1..points.size { points[i - 1] < points[i] }
}

// The same, as the claims define it.
pub spec fn Track.can_hold(self, points: [Int]) -> Bool {
  points.size > 0
    and points[0] == 0
    and ascends(points)
    and (if self is :circle(circumference) { points[points.size - 1] < circumference })
}

pub spec fn ascends(points: [Int]) -> Bool {
  every j in 0..points.size {
    every i in 0..j { points[i] < points[j] }
  }
}

expect Track.line.distance(7) == 7
expect [3, 5, 7].map(ahead => Track.circle(10).distance(ahead)) == [3, 5, 3]
expect Track.circle(4).holds([0, 1, 3]) and not Track.circle(3).holds([0, 1, 3])
expect not Track.line.holds([0, 1, 1]) and not Track.line.holds([1, 2])
