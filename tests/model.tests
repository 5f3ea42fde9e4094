// A slow, plain version of the package, written from the spec. It calls none of the package's code.

import gaps { Track }
import random { Rng }

// Returns the distances between all the pairs, in ascending order.
pub fn measure(points: [Int], track: Track) -> List<Int> {
  var distances = List<Int>()
  for a in points {
    for b in points {
      if a >= b { continue }
      distances.push(if track is :circle(around) { min(b - a, around + a - b) } else { b - a })
    }
  }

  distances.sorted()
}

pub fn never_repeats(points: [Int], track: Track) -> Bool {
  Set.of(measure(points, track)).size == points.size * (points.size - 1) / 2
}

// Returns the distances in a random order, each off by up to `noise`.
pub fn measure_noisily(points: [Int], track: Track, noise: Int, edit rng: Rng) -> List<Int> {
  var distances = measure(points, track)
  for edit distance in distances {
    distance = rng.between(max(distance - noise, 0), distance + noise)
  }

  rng.shuffle(edit distances)
  distances
}

// Like `measure_noisily`, but loses some of the distances.
pub fn measure_partly(
  points: [Int],
  track: Track,
  noise: Int,
  missing: Int,
  edit rng: Rng,
) -> List<Int> {
  copy measure_noisily(points, track, noise, edit rng)[missing..]
}

// Returns `count` different positions below `size`.
pub fn scatter(count: Int, size: Int, edit rng: Rng) -> List<Int> {
  var points = Set<Int>()
  while points.size < count { points.add(rng.below(size)) }
  points.keys()
}

// Returns the same points for a layout and for each of its shifts, mirror images and rotations.
pub fn normalized(points: [Int], track: Track) -> List<Int> { all_forms(points, track).sorted()[0] }

// Whether `b` can be turned so that each two points are as far apart as in `a`, give or take
// `margin`.
pub fn is_similar(a: [Int], b: [Int], track: Track, margin: Int) -> Bool {
  all_forms(b, track).any(form => {
    moves = List.filled_by(a.size, i => form[i] - a[i])
    moves.all(one => moves.all(other => one - other <= margin))
  })
}

fn all_forms(points: [Int], track: Track) -> List<List<Int>> {
  var forms = List<List<Int>>()
  for origin in points {
    for direction in [1, -1] {
      var form = points.map(at => (at - origin) * direction)
      if track is :circle(around) { form = form.map(at => at.floor_mod(around)) }
      if form.all(at => at >= 0) { forms.push(form.sorted()) }
    }
  }

  forms
}

// Returns every ascending list of `count` positions that starts at 0 and doesn't pass `last`.
pub fn arrangements(count: Int, last: Int) -> List<List<Int>> {
  if count == 1 { return [[0]] }
  var all = List<List<Int>>()
  for start in arrangements(count - 1, last) {
    for at in start[start.size - 1] + 1..=last { all.push(start + [at]) }
  }

  all
}

fn with_gaps_up_to(count: Int, widest: Int) -> List<List<Int>> {
  if count == 1 { return [[0]] }
  with_gaps_up_to(count - 1, widest)
    .flat_map(start => List.filled_by(widest, i => start + [start[start.size - 1] + i + 1]))
}

// Returns the layouts that fit, in dictionary order, by trying every arrangement.
pub fn fitting(count: Int, distances: [Int], track: Track, tolerance: Int) -> List<List<Int>> {
  longest = (distances.max() else 0) + tolerance
  all = match track {
    :circle(around) => arrangements(count, around - 1)
    :line if distances.size == count * (count - 1) / 2 => arrangements(count, longest)

    // Some measured pair has to reach across each gap, or the layout could come apart there.
    :line => with_gaps_up_to(count, longest)
  }

  all.filter(points => {
    can_pair(distances, measure(points, track), tolerance) and points == normalized(points, track)
  })
}

// Returns the least total error of any way to give each distance a pair within the tolerance.
pub fn least_error(given: [Int], actual: [Int], tolerance: Int) -> Int? {
  distance = given.first() else return 0
  var totals = List<Int>()
  for i, candidate in actual {
    error = (candidate - distance).abs()
    if error > tolerance { continue }
    rest = least_error(given[1..], actual[..i] + actual[i + 1..], tolerance) else continue
    totals.push(error + rest)
  }

  totals.min()
}

// This is general bipartite matching, so it doesn't assume that pairing in sorted order is enough.
fn can_pair(given: [Int], actual: [Int], tolerance: Int) -> Bool {
  var partners = Map<Int, Int>()
  for distance in given {
    var tried = Set<Int>()
    if not find_partner(distance, actual, tolerance, edit partners, edit tried) { return false }
  }

  true
}

fn find_partner(
  distance: Int,
  actual: [Int],
  tolerance: Int,
  edit partners: Map<Int, Int>,
  edit tried: Set<Int>,
) -> Bool {
  for i, candidate in actual {
    if (candidate - distance).abs() > tolerance or tried.has(i) { continue }
    tried.add(i)
    if partners.get(i) is some(rival)
        and not find_partner(rival, actual, tolerance, edit partners, edit tried) {
      continue
    }

    partners[i] = distance
    return true
  }

  false
}
