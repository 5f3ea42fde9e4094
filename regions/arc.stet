// Reads and bounds a region by the lengths of arcs, which work alike on a line and on a circle.

import ../core/distances { distances_of }
import ../core/track { ascends }
import ./region { Region }
import ./span { Span }

// The way forward from one point to another. Its length is their offset plus `wrap`, which is the
// circumference if it passes 0 on a circle.
pub data Arc { from: Int, to: Int, wrap: Int = 0 }

pub fn Arc.lengths(self, region: Region) -> Span {
  claim every layout: List<Int> {
    if region.has(layout) { result.has(@length_in(layout)) }
  }

  region.offset(@from, @to).shifted(@wrap)
}

pub fn Arc.limit(self, edit region: Region, lengths: Span) -> ignorable Bool {
  claim region.point_count == old region.point_count
  claim every layout: List<Int> {
    if (old region).has(layout) and lengths.has(@length_in(layout)) { region.has(layout) }
  }

  region.limit(@from, @to, lengths.shifted(-@wrap))
}

pub fn Arc.narrow(self, edit region: Region, lengths: Span) -> Bool {
  claim region.point_count == old region.point_count
  claim every layout: List<Int> {
    if (old region).has(layout) and lengths.has(@length_in(layout)) {
      result and region.has(layout)
    }
  }

  region.narrow(@from, @to, lengths.shifted(-@wrap))
}

pub fn forward_arcs(point_count: Int) -> List<Arc> {
  claim every arc in result { arc.wrap == 0 }
  claim every layout: List<Int> {
    if layout.size == point_count and ascends(layout) {
      lengths_of(result, layout) == distances_of(layout, :line)
    }
  }

  var arcs = List<Arc>()
  for to in 0..point_count {
    invariant every layout: List<Int> {
      if layout.size == point_count and ascends(layout) {
        lengths_of(arcs, layout) == distances_of(layout[..to], :line)
      }
    }

    spec earlier = arcs
    for from in 0..to {
      invariant arcs.size == earlier.size + from and earlier.is_prefix_of(arcs)
      invariant every i in 0..from { arcs[earlier.size + i] == Arc { from: i, to } }

      arcs.push(Arc { from, to })
    }
  }

  arcs
}

pub spec fn Arc.length_in(self, layout: [Int]) -> Int {
  (layout.get(@to) else 0) - (layout.get(@from) else 0) + @wrap
}

pub spec fn lengths_of(arcs: [Arc], layout: [Int]) -> [Int] {
  arcs.map(arc => arc.length_in(layout))
}
