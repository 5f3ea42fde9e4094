// If the placed points are part of a solution, what's unexplained is what its other points explain.

part of partial

proof fn has_distance_for(partial: Partial, position: Int, at: Int) {
  spec (points, track) = (partial.points, partial.track)

  require partial.could_add(position), 0 <= at < points.size

  spec distance = track.between(points[at], position)
  claim points[at] != position
  claim partial.unexplained.count_of(distance)
    > distances_from(position, points[..at], track).count_of(distance)

  adding_a_point(points, position, track)
  prove distances_from(position, points, track).count_of(distance)
    > distances_from(position, points[..at], track).count_of(distance)
  prove every layout: List<Int> {
    if partial.can_become(layout) and is_missing(position, points, layout) {
      pairs_at(distance, points + [position], track) <= partial.given.count_of(distance)
    }
  } by {
    part_has_fewer_pairs(points + [position], layout, distance, track)
  }
}

proof fn largest_is_missing(partial: Partial, largest: Int?, layout: List<Int>) {
  spec (points, track) = (partial.points, partial.track)

  require points.size > 0, partial.can_become(layout)
  require if largest is some(distance) { partial.unexplained.count_of(distance) > 0 }
  require every distance: Int {
    if partial.unexplained.count_of(distance) > 0 { largest is some(most) and distance <= most }
  }

  claim is_largest_missing(largest, points, layout, track)

  prove every missing in layout {
    every other in layout {
      if other != missing and not points.has(missing) {
        largest is some(most) and track.between(missing, other) <= most
      }
    }
  } by {
    missing_point_has_pair(points, layout, missing, other, track)
  }

  if largest is some(distance) { missing_pair_has_point(points, layout, distance, track) }
}
