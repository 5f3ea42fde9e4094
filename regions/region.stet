// A set of layouts, described by a lower and an upper bound on the offset between each two points.
// The points are numbered from 0 in ascending order. A region is tight if no bound is looser than
// the others imply.

import ../core/track { Track }
import ./span { Span }

// `most[from * point_count + to]` is the most that point `to` can be ahead of point `from`.
pub type Region { pub readonly point_count: Int, most: List<Int> }
  claim every method { @point_count == old @point_count }

// Returns all the layouts that are no longer than `length`, or none if the points don't fit in
// that.
pub fn Region.up_to(length: Int, point_count: Int) -> Region? {
  claim if result is some(region) { region.point_count == point_count }
  claim every layout: List<Int> {
    if is_line_up_to(layout, length, point_count) { result is some(region) and region.has(layout) }
  }

  prove every layout: List<Int> {
    if is_line_up_to(layout, length, point_count) { is_spread_out(layout) }
  }

  slack = length - (point_count - 1)
  if slack < 0 { return none }
  var most = List<Int>()
  for from in 0..point_count {
    for to in 0..point_count {
      invariant most.size == from * point_count + to
      invariant every i in 0..point_count {
        every j in 0..point_count {
          if (i, j) < (from, to) {
            most.get(cell(i, j, point_count)) is some(bound)
              and bound == j - i + if j > i { slack } else { 0 }
          }
        }
      }

      most.push(if to > from { to - from + slack } else { to - from })
    }
  }

  Region { point_count, most }
}

// Returns how far `to` can be ahead of `from`, which is negative if it's behind.
pub fn Region.offset(self, from: Int, to: Int) -> Span {
  require 0 <= from < @point_count, 0 <= to < @point_count
  claim every layout: List<Int> {
    if @has(layout) { result.has(layout[to] - layout[from]) }
  }

  claim if from == 0 { result.high - result.low == @room_for(to) }

  Span { low: -@most[to * @point_count + from], high: @most[from * @point_count + to] }
}

// Keeps an offset inside `span`, and returns whether that changed it. The other bounds only follow
// at the next `tighten`.
pub fn Region.limit(edit self, from: Int, to: Int, span: Span) -> ignorable Bool {
  require 0 <= from < @point_count, 0 <= to < @point_count
  claim every layout: List<Int> {
    if (old self).has(layout) and span.has(layout[to] - layout[from]) { @has(layout) }
  }

  before = @offset(from, to)
  forward = from * @point_count + to
  backward = to * @point_count + from
  @most[forward] = min(@most[forward], span.high)
  @most[backward] = min(@most[backward], -span.low)
  @offset(from, to) != before
}

// Does what `limit` and then `tighten` would to a region that's already tight, in far less time.
pub fn Region.narrow(edit self, from: Int, to: Int, span: Span) -> Bool {
  require 0 <= from < @point_count, 0 <= to < @point_count
  claim every layout: List<Int> {
    if (old self).has(layout) and span.has(layout[to] - layout[from]) { result and @has(layout) }
  }

  @lower(from, to, span.high) and @lower(to, from, -span.low)
}

// Lowers one bound, and each other bound that's lower by way of it.
fn Region.lower(edit self, from: Int, to: Int, most: Int) -> Bool {
  proved require 0 <= from < @point_count, 0 <= to < @point_count
  claim every layout: List<Int> {
    if (old self).has(layout) and layout[to] - layout[from] <= most { result and @has(layout) }
  }

  count = @point_count
  if most >= @most[from * count + to] { return true }
  if most < -@most[to * count + from] { return false }
  for start in 0..count {
    first_legs = @most[start * count + from] + most
    if first_legs >= @most[start * count + to] { continue }
    for end in 0..count {
      bound = first_legs + @most[to * count + end]
      @most[start * count + end] = min(@most[start * count + end], bound)
    }
  }

  true
}

// Makes each bound as tight as the others imply, by the Floyd-Warshall algorithm. Returns false if
// no layout meets them all.
pub fn Region.tighten(edit self) -> Bool {
  claim every layout: List<Int> {
    if (old self).has(layout) { result and @has(layout) }
  }

  for via in 0..@point_count {
    if not @tighten_through(via) { return false }
  }

  true
}

fn Region.tighten_through(edit self, via: Int) -> Bool {
  proved require 0 <= via < @point_count
  claim every layout: List<Int> {
    if (old self).has(layout) { result and @has(layout) }
  }

  count = @point_count
  for from in 0..count {
    first_leg = @most[from * count + via]
    for to in 0..count {
      invariant every layout: List<Int> {
        if (old self).has(layout) { @has(layout) and layout[via] - layout[from] <= first_leg }
      }

      most = first_leg + @most[via * count + to]
      if most >= @most[from * count + to] { continue }

      // Stopping at the first bounds that cross also keeps the sums from overflowing.
      if most + @most[to * count + from] < 0 { return false }
      @most[from * count + to] = most
    }
  }

  true
}

// Returns one layout of a tightened region, with each point in the middle of the room that the
// earlier ones leave it.
pub fn Region.center(self) -> List<Int> {
  claim result.size == max(@point_count, 1) and result[0] == 0
  claim every layout: List<Int> {
    if @has_only(layout) { result == layout }
  }

  var points: List<Int> = [0]
  for to in 1..@point_count {
    invariant every layout: List<Int> {
      if @has_only(layout) { points == layout[..to] }
    }

    var room = @offset(0, to)
    for from in 1..to {
      invariant every layout: List<Int> {
        if @has_only(layout) { room.low == layout[to] and room.high == layout[to] }
      }

      offset = @offset(from, to)
      room.low = max(room.low, points[from] + offset.low)
      room.high = min(room.high, points[from] + offset.high)
    }

    points.push(room.low + room.width() / 2)
  }

  points
}

// Whether the layout meets every bound.
pub spec fn Region.has(self, layout: [Int]) -> Bool {
  layout.size == @point_count and every from in 0..layout.size {
    every to in 0..layout.size {
      @most.get(cell(from, to, @point_count)) is some(most) and layout[to] - layout[from] <= most
    }
  }
}

// Whether it has this layout, which starts at 0, and no point has room to move.
pub spec fn Region.has_only(self, layout: [Int]) -> Bool {
  @has(layout) and layout.first() == 0 and @is_rigid()
}

pub spec fn Region.is_rigid(self) -> Bool {
  every to in 0..@point_count { @room_for(to) <= 0 }
}

pub spec fn Region.room_for(self, to: Int) -> Int {
  (@most.get(cell(0, to, @point_count)) else 0) + (@most.get(cell(to, 0, @point_count)) else 0)
}

spec fn cell(from: Int, to: Int, point_count: Int) -> Int { from * point_count + to }

pub spec fn is_line_up_to(layout: [Int], length: Int, point_count: Int) -> Bool {
  Track.line.can_hold(layout) and layout.size == point_count and layout[point_count - 1] <= length
}

spec fn is_spread_out(layout: [Int]) -> Bool {
  every j in 0..layout.size {
    every i in 0..=j { layout[j] - layout[i] >= j - i }
  }
}
