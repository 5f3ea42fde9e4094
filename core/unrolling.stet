// Points that take up only a short arc of a circle lie just as they would on a line, and a line is
// far quicker to search.

import ./measurements { Measurements }

// Returns the measurements as they'd be on a line, if the same layouts fit there.
pub fn unrolled(measured: Measurements) -> Measurements {
  if is_short_arc(measured) { measured.on_line() } else { measured }
}

// It takes three distances to reach around a circle. Where pairs can be unmeasured, so few of them
// are that four distances have to.
fn is_short_arc(measured: Measurements) -> Bool {
  :circle(around) = measured.track else return false
  largest = measured.distances.max() else return false
  (if measured.missing == 0 { 3 } else { 4 }) * (largest + measured.tolerance) < around
}
