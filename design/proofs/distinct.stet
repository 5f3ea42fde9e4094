// A design is still one when it's turned, and it needs room for all of its distances.

part of distinct

// Where `distances_of` lists the first pair that ends at the point with this index.
spec fn pairs_below(index: Int) -> Int {
  opaque

  decreases index
  claim index < 0 or is_pair_count(result, index)
  claim result >= 0 and every earlier in 0..index { pairs_below(earlier) + earlier <= result }

  if index <= 0 { 0 } else { pairs_below(index - 1) + index - 1 }
}

proof fn each_pair_is_listed(points: [Int], track: Track) {
  spec distances = distances_of(points, track)

  decreases points.size

  claim every j in 0..points.size {
    every i in 0..j {
      distances.get(pairs_below(j) + i) == track.between(points[i], points[j])
    }
  }

  claim every distance in distances {
    any j in 0..points.size {
      any i in 0..j { track.between(points[i], points[j]) == distance }
    }
  }

  if points.size > 0 {
    last = points.size - 1
    each_pair_is_listed(points[..last], track)
  }
}

proof fn list_has_no_repeats(points: [Int], track: Track) {
  require distances_all_differ(points, track)
  decreases points.size
  claim distances_of(points, track).all_distinct(distance => distance)

  if points.size > 0 {
    (earlier, last) = (points[..points.size - 1], points[points.size - 1])
    list_has_no_repeats(earlier, track)
    each_pair_is_listed(earlier, track)
    prove distances_from(last, earlier, track).all_distinct(distance => distance)
  }
}

pub proof fn orientation_is_design(other: [Int], points: [Int], point_count: Int, track: Track) {
  require is_design(points, point_count, track), is_orientation_of(other, points, track)
  claim is_design(other, point_count, track)

  orientation_stays_on_track(other, points, track)
  orientation_keeps_distances(other, points, track)
  list_has_no_repeats(points, track)
  permutation_distinct(
    distances_of(other, track),
    distances_of(points, track),
    distance => distance,
  )
  each_pair_is_listed(other, track)
}

pub proof fn design_needs_room(points: [Int], point_count: Int, track: Track) {
  require is_design(points, point_count, track)
  claim match track {
    :line => point_count * (point_count - 1) <= 2 * points[point_count - 1]
    :circle(circumference) => max(point_count * (point_count - 1), 1) <= circumference
  }

  longest = if track is :circle(circumference) {
    circumference / 2
  } else {
    points[point_count - 1]
  }

  list_has_no_repeats(points, track)
  each_pair_is_listed(points, track)
  pigeonhole_in_range(distances_of(points, track), distance => distance, 1, longest + 1)
}
