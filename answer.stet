// Gathers a search's layouts into an answer that says whether there could be others.

import ./core/layout { Layout }
import ./search { Search, may_report }

pub type Answer =
  // No layout fits.
  | no_fit
  // This layout fits, and no other does.
  | only(Layout)
  // These two or more layouts fit, and no other does.
  | several(List<Layout>)
  // More than `max_layouts` fit, and these are the first that were found.
  | too_many(List<Layout>)
  // `max_steps` ran out. These fit, and others may.
  | unfinished(List<Layout>)

internal fn gather(edit search: Search, max_layouts: Size, max_steps: Size?) -> Answer {
  require search.reported.is_empty()

  spec layouts = layouts_in(result)

  claim identical(search.measured, old search.measured)
  claim every layout in layouts { may_report(layout, search.measured) }
  claim layouts.all_distinct(layout => layout.points)

  // An answer that looks complete comes from a finished search, and holds all that it found.
  claim match result {
    :no_fit | :only(_) => search.is_finished() and layouts.size == search.reported.size
    :several(_) =>
      search.is_finished() and layouts.size == search.reported.size and layouts.size > 1
    :too_many(_) => layouts.size == max_layouts and search.reported.size > max_layouts
    :unfinished(_) => max_steps is not none and not search.is_finished()
  }

  var found = List<Layout>(), steps = 0
  while not search.is_finished() {
    invariant search.reported.keys() == found.map(layout => layout.points)

    if max_steps == steps { return :unfinished(found) }
    steps += 1
    layout = search.step() else continue
    if found.size == max_layouts { return :too_many(found) }
    found.push(layout)
  }

  match found {
    [] => :no_fit
    [layout] => :only(layout)
    else => :several(found)
  }
}

pub spec fn layouts_in(answer: Answer) -> [Layout] {
  match answer {
    :no_fit => []
    :only(layout) => [layout]
    :several(layouts) | :too_many(layouts) | :unfinished(layouts) => layouts
  }
}
