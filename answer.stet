// Gathers a search's layouts into an answer that says whether there could be others.

import ./core/layout { Layout }
import ./regions/variations { are_different_shapes }
import ./search { Search, may_report, misses_nothing }

pub type Answer =
  // No layout fits.
  | no_fit
  // This layout fits, and no other does.
  | only(Layout)
  // These two or more layouts fit, and no other does. If variations were skipped under a tolerance,
  // these are all of the shapes, and there may be just one.
  | several(List<Layout>)
  // There are more layouts, or shapes, than `max_layouts`. These are the first that were found.
  | too_many(List<Layout>)
  // `max_steps` ran out. These fit, and others may.
  | unfinished(List<Layout>)

internal fn gather(edit search: Search, max_layouts: Size, max_steps: Size?) -> Answer {
  require search.reported.is_empty()

  spec layouts = layouts_in(result)
  spec points = layouts.map(layout => layout.points)
  spec skips = old search.variations is :skip
  spec track = (old search).measured.track
  spec tolerance = (old search).measured.tolerance

  claim identical(search.measured, old search.measured)
  claim every layout in layouts { may_report(layout, search.measured) }
  claim layouts.all_distinct(layout => layout.points)
  claim if skips { are_different_shapes(points, track, tolerance) }

  // An answer that looks complete comes from a finished search, and holds all that it found.
  claim match result {
    :no_fit | :only(_) | :several(_) =>
      search.is_finished() and layouts.size == search.reported.size
    :too_many(_) => layouts.size == max_layouts and search.reported.size > max_layouts
    :unfinished(_) => max_steps is not none and not search.is_finished()
  }

  claim if result is :no_fit or is_complete(result) and not skips {
    misses_nothing(points, search.measured)
  }

  claim respects_limits(result, max_layouts, max_steps, skips)
  claim if max_steps is some(most) { Search.step.calls.size <= most }
  claim if result is :unfinished(_) { max_steps == Search.step.calls.size }
  claim if result is :too_many(_) {
    any extra: Layout {
      may_report(extra, search.measured)
        and every layout in layouts { layout.points != extra.points }
    }
  }

  claim if skips and result is :too_many(_) {
    any extra: Layout {
      may_report(extra, search.measured)
        and are_different_shapes(points + [extra.points], track, tolerance)
    }
  }

  var found = List<Layout>(), steps = 0
  while not search.is_finished() {
    invariant search.reported.keys() == found.map(layout => layout.points)

    if max_steps == steps { return :unfinished(found) }
    steps += 1
    layout = search.step() else continue
    if found.size == max_layouts { return :too_many(found) }
    found.push(layout)
  }

  match found {
    [] => :no_fit

    // A single shape isn't the only layout, since its variations may fit too.
    [layout] if search.variations is :keep => :only(layout)
    else => :several(found)
  }
}

pub spec fn layouts_in(answer: Answer) -> [Layout] {
  match answer {
    :no_fit => []
    :only(layout) => [layout]
    :several(layouts) | :too_many(layouts) | :unfinished(layouts) => layouts
  }
}

// Whether the answer says that the search found all that it was looking for.
pub spec fn is_complete(answer: Answer) -> Bool { answer is :no_fit | :only(_) | :several(_) }

// Whether the answer is of the right kind for its size, and stops short only at a limit.
pub spec fn respects_limits(
  answer: Answer,
  max_layouts: Int,
  max_steps: Int?,
  skips: Bool,
) -> Bool {
  match answer {
    :no_fit => true
    :only(_) => not skips and 1 <= max_layouts
    :several(layouts) => (if skips { 1 } else { 2 }) <= layouts.size <= max_layouts
    :too_many(layouts) => layouts.size == max_layouts
    :unfinished(layouts) => layouts.size <= max_layouts and max_steps is not none
  }
}
