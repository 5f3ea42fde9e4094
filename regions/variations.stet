// Keeps track of the layouts that are just small variations on one that was already yielded.

part proofs/variations

import ../core/symmetry {
  is_orientation_of, is_turn_of, mirror_of, orientation_stays_on_track, orientations,
  orientations_compose, rotation_of,
}
import ../core/track { Track }
import ./arc { Arc }
import ./choice { Choice }
import ./region { Region }
import ./span { Span }

// Whether to yield a layout that is similar to an earlier one.
pub type Variations = keep | skip

// Two layouts are similar if, in some orientation, no offset between two points differs by more
// than `margin`.
pub type Covered { pub readonly track: Track, pub readonly margin: Int, layouts: List<List<Int>> }

pub fn Covered.new(track: Track, margin: Int) -> Covered { Covered { track, margin, layouts: [] } }

pub fn Covered.add(edit self, points: [Int]) {
  claim if points.first() == 0 { @adds(points, old self) }

  @layouts.append(orientations(points, @track))
}

pub spec fn Covered.is_empty(self) -> Bool { @layouts.is_empty() }

// Returns a covered layout that these points are similar to, in the same orientation as they are.
// Of several, it's the one that leaves the least of the region still to be searched.
pub fn Covered.similar_to(self, points: [Int], region: Region) -> List<Int>? {
  claim if @is_empty() { result is none }
  claim if result is none and points.first() == 0 { not @covers(points) }

  @layouts
    .filter(layout => are_similar(points, layout, @margin))
    .min_by(layout => @total_overhang(layout, region))
}

fn are_similar(points: [Int], layout: [Int], margin: Int) -> Bool {
  claim if points.first() == 0 and layout.first() == 0 and is_near(points, layout, margin) {
    result
  }

  var least = 0, most = 0
  for i, position in points {
    invariant least == 0 or any k in 0..i { layout.get(k) == points[k] - least }
    invariant most == 0 or any k in 0..i { layout.get(k) == points[k] - most }

    least = min(least, position - layout[i])
    most = max(most, position - layout[i])
    if most - least > margin { return false }
  }

  true
}

// Given a region that has something similar to `layout`, returns a choice that keeps all of that
// and cuts off as much as it can of the rest. Returns none if there's nothing else in the region.
pub fn Covered.close_in_on(self, layout: [Int], region: Region) -> Choice? {
  var choice: Choice? = none, most = 0
  for to in 0..layout.size {
    for from in 0..to {
      lengths = @similar_offsets(layout, from, to)
      cut = overhang(region.offset(from, to), lengths)
      if cut <= most { continue }
      choice = Choice { arc: Arc { from, to }, lengths }
      most = cut
    }
  }

  choice
}

fn Covered.total_overhang(self, layout: [Int], region: Region) -> i128 {
  var total: i128 = 0
  for to in 0..layout.size {
    for from in 0..to {
      total += overhang(region.offset(from, to), @similar_offsets(layout, from, to))
    }
  }

  total
}

fn Covered.similar_offsets(self, layout: [Int], from: Int, to: Int) -> Span {
  Span { low: -@margin, high: @margin }.shifted(layout[to] - layout[from])
}

// Returns how much of `all` is outside `kept`.
fn overhang(all: Span, kept: Span) -> Int {
  max(kept.low - all.low, 0) + max(all.high - kept.high, 0)
}
