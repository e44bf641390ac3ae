fn peak(angle: Degrees, height: F64) -> Peak { Peak { angle, height, prominence: height } }

test "the reference is the tallest peak in reach, and not the nearest" {
  peaks = [peak(27.9, 900.0), peak(28.3, 500.0), peak(28.45, 40.0)]
  found = try match_reference(peaks, 28.442, 0.5)
  expect found.offset() == -0.142 and found.rivals == 1
}

test "a peak has to be within the tolerance" {
  expect match_reference([peak(28.942, 50.0)], 28.442, 0.5) is not none
  expect match_reference([peak(28.943, 50.0)], 28.442, 0.5) is none
  expect match_reference([], 28.442, 0.5) is none
}
