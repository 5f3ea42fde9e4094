// A bag of distances, which can be taken out and put back.

type Tally { distance: Int, count: Int }

pub type Tallies {
  tallies: List<Tally>,  // Largest distance first.
  index_of: Map<Int, Int>,
  scanned: Int,  // Every tally before this index is used up.
}
  claim is_indexed(@tallies, @index_of)
  claim 0 <= @scanned <= @tallies.size and every i in 0..@scanned { @tallies[i].count == 0 }

pub fn Tallies.new(distances: [Int]) -> Tallies {
  claim every distance: Int { result.count_of(distance) == distances.count_of(distance) }

  ascending = distances.sorted()
  var tallies = List<Tally>(), index_of = Map<Int, Int>()
  for at, distance in reverse ascending {
    invariant is_indexed(tallies, index_of)
    invariant every other: Int {
      count_in(tallies, index_of, other) == ascending[at..].count_of(other)
    }

    invariant if tallies.last() is some(last) { ascending.get(at) == last.distance }

    if not index_of.has(distance) {
      index_of[distance] = tallies.size
      tallies.push(Tally { distance, count: 0 })
    }

    prove index_of.get(distance) == tallies.size - 1
    tallies[tallies.size - 1].count += 1
  }

  Tallies { tallies, index_of, scanned: 0 }
}

pub fn Tallies.has(self, distance: Int) -> Bool {
  claim result == (@count_of(distance) > 0)

  @index_of.get(distance) is some(index) and @tallies[index].count > 0
}

// Takes out one of this distance, or returns false if there's none.
pub fn Tallies.remove(edit self, distance: Int) -> Bool {
  claim result == ((old self).count_of(distance) > 0)
  claim every other: Int {
    @count_of(other) == (old self).count_of(other) - Int(result and other == distance)
  }

  index = @index_of.get(distance) else return false
  if @tallies[index].count == 0 { return false }
  @tallies[index].count -= 1
  true
}

pub fn Tallies.put_back(edit self, distance: Int) {
  claim every other: Int {
    @count_of(other) == (old self).count_of(other) + Int(other == distance)
  }

  index = @index_of.get(distance) else panic("a distance that was taken has a tally")
  @tallies[index].count += 1
  @scanned = min(@scanned, index)
}

pub fn Tallies.largest(edit self) -> Int? {
  claim every distance: Int { @count_of(distance) == (old self).count_of(distance) }
  claim if result is some(largest) { @count_of(largest) > 0 }
  claim every distance: Int {
    if @count_of(distance) > 0 { result is some(largest) and distance <= largest }
  }

  while @scanned < @tallies.size {
    if @tallies[@scanned].count > 0 { return @tallies[@scanned].distance }
    @scanned += 1
  }

  none
}

pub spec fn Tallies.count_of(self, distance: Int) -> Int { count_in(@tallies, @index_of, distance) }

spec fn count_in(tallies: [Tally], index_of: Map<Int, Int>, distance: Int) -> Int {
  index = index_of.get(distance) else return 0
  tallies.get(index)?.count else 0
}

spec fn is_indexed(tallies: [Tally], index_of: Map<Int, Int>) -> Bool {
  (every distance, i in index_of { tallies.get(i)?.distance == distance })
    and (every i, tally in tallies { index_of.get(tally.distance) == i and tally.count >= 0 })
    and every j in 0..tallies.size {
      every i in 0..j { tallies[i].distance > tallies[j].distance }
    }
}
