// A layout has all the distances of any part of it, and the same distances however it's turned.

part of distances

pub proof fn adding_a_point(points: [Int], position: Int, track: Track) {
  claim distances_of(points + [position], track)
    == distances_of(points, track) + distances_from(position, points, track)
}

proof fn removing_a_point(points: [Int], at: Int, distance: Int, track: Track) {
  require 0 <= at < points.size
  decreases points.size
  claim pairs_at(distance, points, track)
    == pairs_at(distance, points.without(at), track)
      + distances_from(points[at], points.without(at), track).count_of(distance)

  (earlier, last) = (points[..points.size - 1], points[points.size - 1])
  if at < earlier.size {
    rest = earlier.without(at)
    removing_a_point(earlier, at, distance, track)
    removing_an_end(last, earlier, at, distance, track)
    removing_an_end(points[at], rest + [last], rest.size, distance, track)
  }
}

proof fn removing_an_end(position: Int, ends: [Int], at: Int, distance: Int, track: Track) {
  require 0 <= at < ends.size
  claim distances_from(position, ends, track).count_of(distance)
    == distances_from(position, ends.without(at), track).count_of(distance)
      + Int(track.between(ends[at], position) == distance)
}

proof fn part_avoids(part: [Int], whole: [Int], at: Int) {
  require is_part_of(part, whole), 0 <= at < whole.size, not part.has(whole[at])
  claim is_part_of(part, whole.without(at))
}

proof fn part_has_fewer_ends(
  position: Int,
  part: [Int],
  whole: [Int],
  distance: Int,
  track: Track,
) {
  require is_part_of(part, whole)
  decreases part.size
  claim distances_from(position, part, track).count_of(distance)
    <= distances_from(position, whole, track).count_of(distance)

  if part.last() is some(last) and whole.find_where(point => point == last) is some(at) {
    earlier = part.without(part.size - 1)
    part_has_fewer_ends(position, earlier, whole.without(at), distance, track)
  }
}

pub proof fn part_has_fewer_pairs(part: [Int], whole: [Int], distance: Int, track: Track) {
  require is_part_of(part, whole)
  decreases part.size
  claim pairs_at(distance, part, track) <= pairs_at(distance, whole, track)

  if part.last() is some(last) and whole.find_where(point => point == last) is some(at) {
    earlier = part.without(part.size - 1)
    part_has_fewer_pairs(earlier, whole.without(at), distance, track)
    part_has_fewer_ends(last, earlier, whole.without(at), distance, track)
    removing_a_point(whole, at, distance, track)
  }
}

// A point that's missing from the part leaves its distance to each other point unexplained.
pub proof fn missing_point_has_pair(
  part: [Int],
  whole: [Int],
  missing: Int,
  other: Int,
  track: Track,
) {
  require is_part_of(part, whole), whole.has(missing), not part.has(missing)
  require whole.has(other), other != missing

  spec distance = track.between(missing, other)
  claim pairs_at(distance, part, track) < pairs_at(distance, whole, track)

  if whole.find_where(point => point == missing) is some(at) {
    part_has_fewer_pairs(part, whole.without(at), distance, track)
    part_has_fewer_ends(missing, [other], whole.without(at), distance, track)
    removing_a_point(whole, at, distance, track)
  }
}

// And nothing else is left unexplained.
pub proof fn missing_pair_has_point(part: [Int], whole: [Int], distance: Int, track: Track) {
  require whole.all_distinct(point => point), is_part_of(part, whole)
  require pairs_at(distance, part, track) < pairs_at(distance, whole, track)
  decreases whole.size
  claim any missing in whole {
    not part.has(missing) and any other in whole {
      other != missing and track.between(missing, other) == distance
    }
  }

  if whole.find_where(point => not part.has(point)) is some(at) {
    rest = whole.without(at)
    distinct_without(whole, at, point => point)
    removing_a_point(whole, at, distance, track)
    part_avoids(part, whole, at)
    prove every point in rest { whole.has(point) }
    if pairs_at(distance, part, track) < pairs_at(distance, rest, track) {
      missing_pair_has_point(part, rest, distance, track)
    }
  } else {
    part_has_fewer_pairs(whole, part, distance, track)
  }
}

pub proof fn order_is_ignored(a: [Int], b: [Int], track: Track) {
  require is_part_of(a, b), is_part_of(b, a)
  claim is_permutation(distances_of(a, track), distances_of(b, track))

  prove every distance in distances_of(a, track) + distances_of(b, track) {
    pairs_at(distance, a, track) == pairs_at(distance, b, track)
  } by {
    // The first has no more of the distance than the second.
    part_has_fewer_pairs(a, b, distance, track)

    // And the other way around.
    part_has_fewer_pairs(b, a, distance, track)
  }
}

proof fn moving_is_ignored(a: [Int], b: [Int], track: Track) {
  require a.size == b.size
  require every j in 0..a.size {
    every i in 0..j { track.between(a[i], a[j]) == track.between(b[i], b[j]) }
  }

  decreases a.size
  claim distances_of(a, track) == distances_of(b, track)

  if a.size > 0 {
    last = a.size - 1
    moving_is_ignored(a[..last], b[..last], track)
  }
}

proof fn mirror_keeps_distances(points: [Int], track: Track) {
  require track.can_hold(points)
  claim is_permutation(distances_of(mirror_of(points), track), distances_of(points, track))

  order_is_ignored(points.reversed(), points, track)
  moving_is_ignored(points.reversed(), mirror_of(points), track)
}

proof fn rotation_keeps_distances(points: [Int], start: Int, circumference: Int) {
  spec track = Track.circle(circumference)
  spec rotation = rotation_of(points, start, circumference)

  require track.can_hold(points), 0 <= start < points.size

  claim is_permutation(distances_of(rotation, track), distances_of(points, track))

  reordered = points[start..] + points[..start]
  order_is_ignored(reordered, points, track)
  moving_is_ignored(reordered, rotation, track)
}

pub proof fn orientation_keeps_distances(other: [Int], points: [Int], track: Track) {
  require track.can_hold(points), is_orientation_of(other, points, track)
  claim is_permutation(distances_of(other, track), distances_of(points, track))

  if track is :circle(circumference) {
    prove every start in 0..points.size {
      rotation = rotation_of(points, start, circumference)
      if other == rotation or other == mirror_of(rotation) {
        is_permutation(distances_of(other, track), distances_of(points, track))
      }
    } by {
      rotation_keeps_distances(points, start, circumference)
      mirror_keeps_distances(rotation_of(points, start, circumference), track)
    }
  } else {
    mirror_keeps_distances(points, track)
  }
}

pub proof fn orientation_fits(other: [Int], points: [Int], measured: Measurements) {
  require fits(points, measured), is_orientation_of(other, points, measured.track)
  claim fits(other, measured)

  orientation_stays_on_track(other, points, measured.track)
  orientation_keeps_distances(other, points, measured.track)
}

pub proof fn fitting_points_are_on_track(points: [Int], measured: Measurements) {
  require fits(points, measured)
  claim measured.track.can_hold(points) and points.size == measured.point_count
}

pub proof fn exact_fit(points: [Int], measured: Measurements) {
  require fits(points, measured), measured.missing == 0
  require measured.tolerance == 0 or measured.point_count == 1
  claim has_exactly(points, measured.distances, measured.track)

  prove every actual: Ordering {
    if is_within(actual.distances, measured) { actual.distances == measured.distances }
  }
}

pub proof fn circle_goes_the_shorter_way(points: [Int], circumference: Int) {
  spec direct = distances_of(points, :line)
  spec around = distances_of(points, :circle(circumference))

  require Int.min_value() <= circumference <= Int.max_value()
  decreases points.size

  claim around == direct.map(length => min(length, circumference - length))

  if points.size > 0 {
    circle_goes_the_shorter_way(points[..points.size - 1], circumference)
  }
}
