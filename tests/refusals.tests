// Input that the calls for rebuilding refuse. core/measurements.tests has the limits and messages.

import gaps
import ./helpers { max_length }

expect gaps.rebuild([1, 2]) fails :wrong_distance_count(2)

// A stated count has to suit the number of distances.
expect gaps.rebuild([1, 2, 3], point_count: 4) fails :too_many_missing(_)
expect gaps.layouts([], point_count: 2) fails :too_many_missing(_)
expect gaps.shapes([1, 2, 3], point_count: max_length) fails :too_many_missing(_)
expect gaps.rebuild([1, 2, 3, 4], point_count: 3) fails :too_many_distances(_)
expect gaps.rebuild([], point_count: 0) fails :too_few_points(0)

// Skipping variations excuses nothing.
expect gaps.rebuild([100, 200], tolerance: 5, skip_variations: true) fails :wrong_distance_count(2)
expect gaps.rebuild([100], tolerance: -1, skip_variations: true) fails :tolerance_out_of_range(-1)

test "where several things are wrong, one refusal comes first" {
  expect gaps.rebuild([-1, 2], :circle(0), -1) fails :distance_out_of_range(-1)
  expect gaps.rebuild([1, 2], :circle(0), -1) fails :tolerance_out_of_range(-1)
  expect gaps.rebuild([1, 2], :circle(0), 0) fails :circumference_out_of_range(0)
  expect gaps.rebuild([1, 2], :line, 0) fails :wrong_distance_count(2)
}
