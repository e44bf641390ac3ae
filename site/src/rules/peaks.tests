fn peak(angle: Degrees, height: F64) -> Peak { Peak { angle, height, prominence: height } }

test "a peak that only equals the threshold doesn't clear it" {
  expect select_peaks([peak(20, 50.0), peak(30, 50.5)], 50.0, 0.1) == [peak(30, 50.5)]
}

test "the taller of two close candidates stands for both" {
  candidates = [peak(40, 70.0), peak(20, 80.0), peak(20.1, 90.0), peak(40, 70.0)]
  expect select_peaks(candidates, 50.0, 0.1) == [peak(20.1, 90.0), peak(40, 70.0)]
}

test "a candidate that was dropped doesn't push out the next" {
  candidates = [peak(20, 90.0), peak(20.1, 80.0), peak(20.2, 70.0)]
  expect select_peaks(candidates, 50.0, 0.1) == [peak(20, 90.0), peak(20.2, 70.0)]
}
