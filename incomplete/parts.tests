import ../regions/arc { Arc }
import ../regions/span { Span }

test "a part is the same whether or not it kept its region" {
  count = 3 * regions_kept
  var parts = Parts.of(Region.up_to(1000, count) else panic("the points fit"))
  var expected = List<Region>()
  for to in 1..count {
    region = parts.pop() else panic("the chosen part is waiting")
    arc = Arc { from: to - 1, to }
    var longer = copy region
    expect arc.narrow(edit longer, Span { low: 3, high: 1000 })
    expected.push(longer)
    parts.split(region, Choice { arc, lengths: Span { low: 1, high: 2 } })
  }

  expect parts.pop() is not none
  expect parts.waiting.count(part => part.region is not none) < regions_kept
  for region in reverse expected { expect parts.pop() == region }
  expect parts.is_empty()
}
