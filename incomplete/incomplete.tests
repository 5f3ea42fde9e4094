// Which inputs are sketched is a matter of tuning, so these tests check or choose that themselves.

import random
import ../tests/helpers { found }
import ../tests/model

// Returns the layouts that the search finds with sketches or without, whichever it would choose.
fn found_on_line(measured: Measurements, with_sketches: Bool) -> List<List<Int>> {
  covered = Covered.new(:line, 2 * measured.tolerance)
  var search = IncompleteSearch.new(measured, :keep, covered)
  longest = (measured.distances.max() else panic("some are given")) + measured.tolerance
  whole = Region.up_to(2 * longest, measured.point_count) else panic("the points fit")
  search.sketches = if with_sketches { Sketches.new(measured, whole) } else { none }
  search.parts = if with_sketches { Parts.empty() } else { Parts.of(whole) }

  var layouts = Set<List<Int>>()
  while not search.is_finished() {
    if search.step() is some(points) { layouts.add(model.normalized(points, :line)) }
  }

  layouts.keys().sorted()
}

// A noisy line that's short enough for the model has readings that run together, so it wouldn't be
// sketched of its own accord.
test "sketches of a short line with four distances missing give the model's layouts" {
  var rng = random.new(each(0..20))
  tolerance = each(0, 1)
  points = model.scatter(6, 9 - tolerance, edit rng)
  distances = model.measure_partly(points, :line, tolerance, 4, edit rng)
  expect found_on_line(Measurements.new(distances, :line, tolerance, 6), with_sketches: true)
    == model.fitting(6, distances, :line, tolerance)
}

test "a noisy line whose readings are well apart is sketched, and loses no layout by it" {
  var rng = random.new(each(0..10))
  points = model.scatter(6, 10_000, edit rng)
  distances = model.measure_partly(points, :line, 1, 4, edit rng)
  measured = Measurements.new(distances, :line, 1, 6)
  expect needs_sketches(measured, Readings.new(measured))

  layouts = found(distances, :line, 1, 6)
  expect layouts.has(model.normalized(points, :line))
  expect layouts == found_on_line(measured, with_sketches: false)
}

test "a line is sketched if it lacks over three distances, unless its readings run together" {
  distances = [600, 800, 900, 1000, 1300, 1400, 1700, 1800, 1900, 2200, 2300, 100]
  (given, tolerance, is_sketched) =
    each((11, 0, true), (11, 1, true), (11, 50, false), (12, 1, false))
  measured = Measurements.new(distances[..given], :line, tolerance, 6)
  expect needs_sketches(measured, Readings.new(measured)) == is_sketched
}
