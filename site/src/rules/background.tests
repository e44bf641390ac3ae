import ../testing/shapes { are_near, bell, with_noise }

fn slope() -> List<F64> { List.filled_by(1000, i => 600.0 - 0.3 * F64(i)) }

fn slope_with_peak(width: F64) -> List<F64> {
  under = slope()
  List.filled_by(1000, i => under[i] + bell(F64(i), 500.0, width, 1000.0))
}

test "the background runs straight under a narrow peak" {
  expect are_near(estimate_background(slope_with_peak(8.0), 50), slope(), tolerance: 0.01)
}

test "a peak that's much wider than the reach is taken for background" {
  expect estimate_background(slope_with_peak(200.0), 10)[500] > slope()[500] + 900.0
}

test "the background runs near the middle of the noise" {
  found = estimate_background(with_noise(slope(), 20.0), 100)
  expect (found.sum() - slope().sum()).abs() / 1000.0 < 8.0
}

test "the background follows a broad hump to within a tenth of its height" {
  hump = List.filled_by(2000, i => bell(F64(i), 1000.0, 580.0, 400.0))
  expect are_near(estimate_background(hump, 75), hump, tolerance: 40.0)
}
