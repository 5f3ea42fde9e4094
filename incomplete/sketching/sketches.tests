import random
import ../../core/track { Track }
import ../../tests/model

// Returns the exact points of each finished sketch.
fn centers(measured: Measurements, rejoins: Bool) -> List<List<Int>> {
  whole = Region.up_to(999, measured.point_count) else panic("the points fit")
  var sketches = Sketches.new(measured, whole), found = List<List<Int>>()
  while not sketches.is_finished() {
    if sketches.step() is some(region) { found.push(region.center()) }
    if not rejoins { continue }
    for edit branch in sketches.branches { branch.rejoin() }
  }

  found.sorted()
}

// Only a search that's too large to finish has to do this.
test "joining up a branch's spans changes nothing that's found" (seed: Int) {
  var rng = random.new(seed)
  track = Track.circle(1000)
  distances =
    model.measure_partly(model.scatter(8, 1000, edit rng), track, 0, rng.between(1, 5), edit rng)
  measured = Measurements.new(distances, track, 0, 8)
  found = centers(measured, rejoins: true)
  expect not found.is_empty() and found == centers(measured, rejoins: false)
}
