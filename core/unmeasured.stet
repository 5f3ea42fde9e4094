// Chooses the pairs to leave unmeasured, when there are more pairs than distances.

// Both lists ascend. Returns the indexes of the `actual` distances to leave out, last first, so
// that the rest match the `given` ones with the least total error. Returns none if no choice is
// within the tolerance.
//
// Swapping two matches that cross adds to neither the total error nor the largest. So the rest can
// be matched in order, and this is an alignment of two sequences.
pub fn best_to_leave_out(actual: [Int], given: [Int], tolerance: Int) -> List<Int>? {
  require actual.size >= given.size

  missing = actual.size - given.size

  // `totals[skips]` is the least error so far, with at most that many left out.
  var totals = List<i128?>.filled(missing + 1, 0)
  var is_matched = List<Bool>()  // A row of `totals`' choices for each given distance.
  for k, distance in given {
    var best: i128? = none
    for skips in 0..=missing {
      error = (actual[k + skips] - distance).abs()
      total = if error <= tolerance { totals[skips].map(before => before + error) } else { none }
      is_best = total is some(sum) and (best is none or best is some(least) and sum < least)
      if is_best { best = total }
      totals[skips] = best
      is_matched.push(is_best)
    }
  }

  if totals[missing] is none { return none }
  var left_out = List<Int>(), unmatched = given.size
  for index in reverse 0..actual.size {
    skips = missing - left_out.size
    if unmatched > 0 and is_matched[(unmatched - 1) * (missing + 1) + skips] {
      unmatched -= 1
    } else {
      left_out.push(index)
    }
  }

  left_out
}
