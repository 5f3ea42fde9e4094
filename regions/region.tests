type Index = Int where 0 <= it <= 3
type Offset = Int where -9 <= it <= 9
data Limit { from: Index, to: Index, most: Offset }

expect Region.up_to(2, 4) is none
expect Region.up_to(3, 4) is some(region) and region.center() == [0, 1, 2, 3]

fn layouts_within(limits: [Limit]) -> List<List<Int>> {
  var layouts = List<List<Int>>()
  for c in 1..=9 {
    for b in 1..c {
      for a in 1..b { layouts.push([0, a, b, c]) }
    }
  }

  layouts.filter(points => limits.all(limit => points[limit.to] - points[limit.from] <= limit.most))
}

test "a tightened region has exactly the bounds of the layouts in it" (limits: List<Limit>) {
  var region = Region.up_to(9, 4) else panic("four points fit")
  for i, limit in limits {
    region.limit(limit.from, limit.to, Span { low: -9, high: limit.most })
    layouts = layouts_within(limits[..i + 1])
    expect region.tighten() == not layouts.is_empty()
    if layouts.is_empty() { return }

    expect layouts.has(region.center())
    for from in 0..4 {
      for to in 0..4 {
        expect layouts.map(points => points[to] - points[from]).max()
          == region.offset(from, to).high
      }
    }
  }
}

test "narrowing a tight region is the same as limiting and tightening it" (limits: List<Limit>) {
  var region = Region.up_to(9, 4) else panic("four points fit")
  for limit in limits {
    span = Span { low: limit.most - 5, high: limit.most }
    var narrowed = copy region
    region.limit(limit.from, limit.to, span)
    has_layouts = region.tighten()
    expect narrowed.narrow(limit.from, limit.to, span) == has_layouts
    if not has_layouts { return }
    expect narrowed == region
  }
}

test "a point can't be behind itself" {
  var region = Region.up_to(9, 4) else panic("four points fit")
  region.limit(0, 0, Span { low: -9, high: -1 })
  expect not region.tighten()
}
