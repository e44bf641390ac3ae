import ./peaks { Degrees }

const copper = Doublet { first: 1.5406, second: 1.5444 }

fn twins_among(peaks: [(Degrees, F64)]) -> List<Degrees> {
  listed = peaks.map(((angle, height)) => Peak { angle, height, prominence: 1.0 })
  likely_twins(listed, copper).map(peak => peak.angle)
}

// The Kα₂ of 69.13° falls at 69.3248°.
test "a twin is within 0.04° of where it would fall" {
  angle = each<Degrees>(68.935, 69.284, 69.285, 69.364, 69.365)
  expect twins_among([(69.13, 1000.0), (angle, 500.0)]).has(angle) == (69.285 <= angle <= 69.364)
}

test "a twin has from a quarter to three quarters of the other's height" {
  height = each(249.9, 250.0, 750.0, 750.1)
  expect twins_among([(69.13, 1000.0), (69.325, height)]).has(69.325) == (250.0 <= height <= 750.0)
}

test "a twin needn't be the next peak, and counts once though two peaks could give it" {
  expect twins_among([(69.11, 1000.0), (69.14, 900.0), (69.2, 50.0), (69.325, 500.0)]) == [69.325]
}

test "a peak at either end of the circle has no twin" {
  expect twins_among([(0, 1000.0), (0.03, 500.0), (175, 1000.0), (180, 500.0)]).is_empty()
}
