// Points that take up only a short arc of a circle lie just as they would on a line, and a line is
// far quicker to search.

part proofs/unrolling

import ./core/distances {
  distances_of, fits, fitting_points_are_on_track, missing_point_has_pair, orientation_fits,
}
import ./core/measurements { Measurements }
import ./core/symmetry { is_orientation_of, rotation_of }
import ./core/track { Track }
import ./incomplete/readings {
  Readings, each_other_point_misses, no_pair_is_far, only_so_many_miss,
}

// Returns the measurements as they'd be on a line, if the same layouts fit there.
pub fn unrolled(measured: Measurements) -> Measurements {
  claim result.is_like(measured) and (result.track == measured.track or result.track is :line)
  claim every layout: List<Int> {
    if fits(layout, measured) {
      any turned: List<Int> {
        is_orientation_of(turned, layout, measured.track) and fits(turned, result)
      }
    }
  }

  :circle(around) = measured.track else return measured
  largest = measured.distances.max() else return measured
  longest = largest + measured.tolerance

  // It takes three distances to go around a circle. Where pairs can be unmeasured, so few of
  // them are that it takes four.
  if (if measured.missing == 0 { 3 } else { 4 }) * longest >= around { return measured }
  flat = measured.on_line()
  spec readings = Readings.new(measured)
  prove every layout: List<Int> {
    if fits(layout, measured) {
      any turned: List<Int> {
        is_orientation_of(turned, layout, measured.track) and fits(turned, flat)
      }
    }
  } by {
    some_rotation_fits_on_line(layout, readings, longest, around, measured, flat)
  }

  flat
}
