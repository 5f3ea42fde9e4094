// The parts of a region that are still to be searched. Each of them is tight.

import ../tolerant/region { Region, Span }
import ../tolerant/windows { Choice }

pub type Parts { waiting: List<Region> }

pub fn Parts.empty() -> Parts { Parts { waiting: [] } }

pub fn Parts.of(take whole: Region) -> Parts { Parts { waiting: [whole] } }

pub fn Parts.is_empty(self) -> Bool { @waiting.is_empty() }

pub fn Parts.pop(edit self) -> Region? { @waiting.pop() }

// Queues the parts of the region that was popped last, so that the chosen one is searched first.
pub fn Parts.split(edit self, take region: Region, choice: Choice) {
  all = choice.arc.lengths(region)
  longer = Span { ..all, low: choice.lengths.high + 1 }
  shorter = Span { ..all, high: choice.lengths.low - 1 }
  if longer.width() >= 0 { @push(region, Choice { ..choice, lengths: longer }) }
  if shorter.width() >= 0 { @push(region, Choice { ..choice, lengths: shorter }) }
  @push(region, choice)
}

fn Parts.push(edit self, take region: Region, choice: Choice) {
  if choice.arc.narrow(edit region, choice.lengths) { @waiting.push(region) }
}

pub spec fn Parts.has(self, layout: [Int]) -> Bool {
  any region in @waiting { region.has(layout) }
}
