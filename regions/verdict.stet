// A search learns about a region by trying one layout in it, its center. This decides what to
// yield, and where to split the region.

import ./choice { Choice, pin }
import ./region { Region }
import ./variations { Covered, Variations }

// Each case has the choice to split on. Where that's none, the search is done with the region.
pub type Verdict =
  // The center is a variation on a shape that was already yielded.
  | covered(Choice?)
  // The search has to split the region further before it can say that the center fits.
  | needs_repair(Choice)
  // This center fits, and the region may hold other layouts or shapes too.
  | found(List<Int>, Choice?)

// The region has to be tight. `repair` is the search's own test of a center: it returns none if
// that fits, and otherwise a choice that gets closer to one that does.
pub fn judge_center(
  region: Region,
  variations: Variations,
  edit covered: Covered,
  repair: fn([Int]) -> Choice?,
) -> Verdict {
  claim if variations is :skip { covered.follows(old covered, result.points()) }
  claim if variations is :keep or result is not :found(_, _) { identical(covered, old covered) }

  // Until something is covered, a region is given up only if its one layout was found.
  claim if (old covered).is_empty() and variations is :keep and result.choice() is none {
    every layout: List<Int> {
      if region.has(layout) and layout.first() == 0 { result.points() == layout }
    }
  }

  claim if (old covered).is_empty() { result is not :covered(_) }

  center = region.center()
  if covered.similar_to(center, region) is some(shape) {
    return :covered(covered.close_in_on(shape, region))
  }

  if repair(center) is some(choice) { return :needs_repair(choice) }
  rest = match variations {
    :skip => {
      covered.add(center)
      covered.close_in_on(center, region)
    }

    // The center is yielded now, though it may come up again. If it waited until it was pinned,
    // orienting could drop it, and then a vast region's layouts one by one, with nothing to show.
    :keep => pin(center, region)
  }

  :found(center, rest)
}

pub fn Verdict.choice(self) -> Choice? {
  match self {
    :covered(rest) | :found(_, rest) => rest
    :needs_repair(choice) => choice
  }
}

// Returns the points to yield, if there are any.
pub fn Verdict.points(take self) -> List<Int>? {
  :found(center, _) = take self else return none
  center
}
