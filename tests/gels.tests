// Gels: ten points on a line, whose bands may merge when they're measured roughly. With bands
// missing, a step takes about 2 microseconds in an optimized build.

import gaps
import random { Rng }
import ./helpers { finish, has_shape }
import ./model

test "a gel that's measured within 50 gives all of its shapes" {
  set_time_limit(300s)
  bands = [
    283, 434, 694, 859, 1101, 1338, 1567, 1874, 2182, 2313, 2449, 2512, 2651, 2813, 2917, 3043,
    3131, 3389, 3624, 3805, 4057, 4316, 4557, 4956, 5191, 5401, 5466, 5638, 5849, 6202, 6604, 6951,
    7680, 8153, 8480, 8941, 9245, 10_038,
  ]

  points = [0, 1086, 1570, 3784, 4068, 5671, 6569, 6964, 9274, 10_000]
  expect gaps.rebuild(bands, :line, 50, 100, 2_500_000, 10, skip_variations: true)
      is :several(shapes)
    and shapes.all(shape => shape.unmeasured.size == 7)
    and has_shape(shapes, points, :line, 50)
  expect gaps.rebuild(bands, :line, 50, 100, 2_500_000, 10) is :too_many(_)
}

// A band that's within the tolerance of the one before merges into it.
fn run_gel(points: [Int], tolerance: Int, edit rng: Rng) -> List<Int> {
  var bands = List<Int>()
  for length in model.measure_noisily(points, :line, tolerance, edit rng).sorted() {
    if bands.last() is some(last) and length - last <= tolerance { continue }
    bands.push(length)
  }

  bands
}

test "a random gel gives all of its shapes, at any tolerance up to 50" {
  set_time_limit(300s)
  seed = each(0..8)
  tolerance = [50, 50, 50, 50, 50, 35, 20, 10][seed]
  var rng = random.new(seed)
  loop {
    points = [0, 10_000] + model.scatter(8, 9999, edit rng).map(at => at + 1)
    bands = run_gel(points, tolerance, edit rng)

    // With fewer, too many are missing, and the gel is refused.
    if bands.size < 37 { continue }
    expect gaps.rebuild(bands, :line, tolerance, 100, 4_000_000, 10, skip_variations: true)
        is :several(shapes)
      and has_shape(shapes, points, :line, tolerance)
    return
  }
}

test "a gel of ten points is rebuilt from 39 bands" {
  bands = [
    412, 848, 1218, 1245, 1566, 1630, 1661, 1829, 2096, 2245, 2463, 2784, 2814, 2875, 3047, 3291,
    3463, 3490, 3662, 4032, 4613, 4708, 4880, 5029, 5120, 5861, 5926, 6274, 6338, 6709, 7125, 7492,
    7522, 7904, 8370, 8740, 9152, 9588, 10_000,
  ]
  points = [0, 412, 1630, 2875, 3291, 5120, 6338, 7904, 9152, 10_000]
  shapes = finish(gaps.shapes(bands, :line, 5, 10), 200_000)
  expect shapes.all(shape => shape.unmeasured.size == 6)
  expect has_shape(shapes, points, :line, 5)
}

test "a gel of ten points, measured within 5, gives all of its shapes" {
  var rng = random.new(each(0..120))
  points = model.scatter(10, 10_000, edit rng)
  bands = model.measure_noisily(points, :line, 5, edit rng)
  expect gaps.rebuild(bands, :line, 5, max_steps: 1000, skip_variations: true) is :several(shapes)
    and has_shape(shapes, points, :line, 5)
}
