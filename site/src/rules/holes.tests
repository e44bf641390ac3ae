import random
import ../testing/shapes { scan_of }
import ./noise { noise_level }
import ./scan { Reading }

// The raw counts are flat, so the noise is one count.
fn deepest_in(after: [F64], before: F64 = 0.0, sigma: F64 = 1.0) -> Int? {
  padded = after.list() + List.filled(10 - after.size, 0.0)
  deepest_hole(scan_of(List.filled(10, 100.0)), List.filled(10, before), padded, sigma)
}

test "a hole takes three readings in a row, each more than three times the noise below zero" {
  expect deepest_in([-4.0, -5.0, -4.0, 0.0, -90.0, -90.0]) == 1
  expect deepest_in([-4.0, -5.0, -3.0]) is none
  expect deepest_in([-4.0, -5.0, -4.0], sigma: 2.0) is none
}

test "readings that were already low make no hole" {
  expect deepest_in([-9.0, -9.0, -9.0], before: -3.0) == 0
  expect deepest_in([-9.0, -9.0, -9.0], before: -3.1) is none
}

test "the deepest reading is the one that a walk through each range finds" (seed: u32) {
  // The four ranges' noise differs, and the levels are coarse enough to tie.
  var rng = random.new(seed), readings = List<Reading>(), before = List<F64>(), after = List<F64>()
  var in_holes = List<Int>()
  sigma = F64(1 + rng.below(10))
  for range in 1..=4 {
    (start, scatter) = (readings.size, F64(rng.below(12)))
    for i in 0..3 + rng.below(12) {
      counts = (100.0 + scatter * rng.normal()).round()
      readings.push(Reading { angle: 20.0 * F64(range) + 0.02 * F64(i), counts })
      before.push(if rng.below(8) == 0 { -20.0 } else { 0.0 })
      after.push(-15.0 * F64(rng.below(7)))
    }

    low = -3.0 * max(sigma, noise_level(readings[start..].map(it => it.counts)))
    own = List.filled_by(readings.size - start, i => start + i)
    for run in own.chunks_by(i => after[i] < low <= before[i]) {
      if run.size >= 3 and after[run[0]] < low <= before[run[0]] { in_holes.extend(run) }
    }
  }

  expect deepest_hole(try Scan.from_readings(readings), before, after, sigma)
    == in_holes.min_by(i => (after[i], i))
}
