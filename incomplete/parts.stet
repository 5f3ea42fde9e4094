// The parts of a region that are still to be searched.
//
// A search goes about as deep as there are points, and a region has a bound for each pair, so
// keeping one for each part would take cubic memory. Only the newest parts keep theirs. The others
// are worked out again, from the choices that led to them.

import ../regions/choice { Choice }
import ../regions/region { Region }

const regions_kept = 32

// The layouts that meet the first `depth` choices of the path, and then this one.
type Part { depth: Int, choice: Choice, region: Region? }

pub type Parts {
  whole: Region?,
  is_whole_waiting: Bool = false,  // No choice leads to the whole, so it isn't in `waiting`.
  path: List<Choice>,              // The choices that lead to the region that was popped last.
  waiting: List<Part>,
}
  claim if @is_whole_waiting { @path.is_empty() }
  claim every j, part in @waiting {
    0 <= part.depth <= @path.size and every i in 0..j { @waiting[i].depth <= part.depth }
  }

pub fn Parts.empty() -> Parts { Parts { whole: none, path: [], waiting: [] } }

// The region has to be tight.
pub fn Parts.of(take whole: Region) -> Parts {
  claim every layout: List<Int> {
    if whole.has(layout) { result.has(layout) }
  }

  Parts { whole, is_whole_waiting: true, path: [], waiting: [] }
}

pub fn Parts.is_empty(self) -> Bool {
  claim if result {
    every layout: List<Int> { not @has(layout) }
  }

  not @is_whole_waiting and @waiting.is_empty()
}

// Takes out the newest part, and returns it as a tight region if it holds anything.
pub fn Parts.pop(edit self) -> Region? {
  claim every layout: List<Int> {
    if (old self).has(layout) {
      @has(layout) or @is_at(layout) and result is some(region) and region.has(layout)
    }
  }

  if @is_whole_waiting {
    @is_whole_waiting = false
    return @whole
  }

  Part { depth, choice, region } = try @waiting.pop()
  @path.truncate(depth)
  @path.push(choice)
  region else @retrace()
}

fn Parts.retrace(self) -> Region? {
  claim every layout: List<Int> {
    if @is_at(layout) { result is some(region) and region.has(layout) }
  }

  var region = try @whole
  for choice in @path { choice.arc.limit(edit region, choice.lengths) }
  if region.tighten() { region } else { none }
}

// Queues the parts of the region that was popped last, so that the chosen one is searched first.
pub fn Parts.split(edit self, take region: Region, choice: Choice) {
  claim every layout: List<Int> {
    if (old self).has(layout) or (old self).is_at(layout) and region.has(layout) { @has(layout) }
  }

  [longer, shorter] = choice.others(region)
  if not longer.lengths.is_empty() { @push(region, longer) }
  if not shorter.lengths.is_empty() { @push(region, shorter) }
  @push(region, choice)
}

fn Parts.push(edit self, take region: Region, choice: Choice) {
  claim identical(@whole, old @whole) and @path == old @path
  claim every layout: List<Int> {
    if (old self).has(layout)
        or @is_at(layout) and (old region).has(layout) and choice.has(layout) {
      @has(layout)
    }
  }

  if not choice.arc.narrow(edit region, choice.lengths) { return }
  if @waiting.size >= regions_kept { @waiting[@waiting.size - regions_kept].region = none }
  @waiting.push(Part { depth: @path.size, choice, region })
}

// Whether the layout is in a part that's waiting.
pub spec fn Parts.has(self, layout: [Int]) -> Bool {
  @whole is some(whole)
    and whole.has(layout)
    and (@is_whole_waiting
      or any part in @waiting { part.has(layout) and follows(layout, @path, part.depth) })
}

// Whether the layout meets the choices that lead to the region that was popped last.
pub spec fn Parts.is_at(self, layout: [Int]) -> Bool {
  @whole is some(whole) and whole.has(layout) and follows(layout, @path, @path.size)
}

spec fn Part.has(self, layout: [Int]) -> Bool {
  @choice.has(layout) and if @region is some(region) { region.has(layout) }
}

spec fn follows(layout: [Int], path: [Choice], depth: Int) -> Bool {
  every i, choice in path { i >= depth or choice.has(layout) }
}
