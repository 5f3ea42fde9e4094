// A set of layouts, described by a lower and an upper bound on the offset between each two points.
// The points are numbered from 0 in ascending order.

// Both ends are included.
pub data Span { low: Int, high: Int }

pub fn Span.width(self) -> Int { @high - @low }

pub spec fn Span.has(self, value: Int) -> Bool { @low <= value <= @high }

pub fn Span.shifted(self, amount: Int) -> Span { Span { low: @low + amount, high: @high + amount } }

// `most[from * point_count + to]` is the most that point `to` can be ahead of point `from`.
pub type Region { pub readonly point_count: Int, most: List<Int> }

// Returns all the layouts that are no longer than `length`, or none if the points don't fit in
// that.
pub fn Region.up_to(length: Int, point_count: Int) -> Region? {
  slack = length - (point_count - 1)
  if slack < 0 { return none }
  var most = List<Int>()
  for from in 0..point_count {
    for to in 0..point_count {
      most.push(if to > from { to - from + slack } else { to - from })
    }
  }

  Region { point_count, most }
}

// Returns how far `to` can be ahead of `from`, which is negative if it's behind.
pub fn Region.offset(self, from: Int, to: Int) -> Span {
  Span { low: -@most[to * @point_count + from], high: @most[from * @point_count + to] }
}

// Keeps an offset inside `span`, and returns whether that changed it. The other bounds only follow
// at the next `tighten`.
pub fn Region.limit(edit self, from: Int, to: Int, span: Span) -> ignorable Bool {
  before = @offset(from, to)
  forward = from * @point_count + to
  backward = to * @point_count + from
  @most[forward] = min(@most[forward], span.high)
  @most[backward] = min(@most[backward], -span.low)
  @offset(from, to) != before
}

// Makes each bound as tight as the others imply, by the Floyd-Warshall algorithm. Returns false if
// no layout meets them all.
pub fn Region.tighten(edit self) -> Bool {
  for via in 0..@point_count {
    if not @tighten_through(via) { return false }
  }

  true
}

fn Region.tighten_through(edit self, via: Int) -> Bool {
  count = @point_count
  for from in 0..count {
    first_leg = @most[from * count + via]
    for to in 0..count {
      most = first_leg + @most[via * count + to]
      if most >= @most[from * count + to] { continue }

      // Stopping at the first bounds that cross also keeps the sums from overflowing.
      if most + @most[to * count + from] < 0 { return false }
      @most[from * count + to] = most
    }
  }

  true
}

// Returns one layout of a tightened region, with each point in the middle of the room that the
// earlier ones leave it.
pub fn Region.center(self) -> List<Int> {
  var points: List<Int> = [0]
  for to in 1..@point_count {
    var room = @offset(0, to)
    for from in 1..to {
      offset = @offset(from, to)
      room.low = max(room.low, points[from] + offset.low)
      room.high = min(room.high, points[from] + offset.high)
    }

    points.push(room.low + room.width() / 2)
  }

  points
}
