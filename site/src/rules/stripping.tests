import ../testing/shapes { are_near, bell }

const copper = Doublet { first: 1.5406, second: 1.5444 }

test "a peak's twin goes, and the peak stays" {
  angles = List.filled_by(400, i => 68.0 + 0.005 * F64(i))
  alone = angles.map(angle => bell(angle, 69.13, 0.1, 2000.0))
  pair = List.filled_by(400, i => alone[i] + bell(angles[i], 69.3249, 0.1, 1000.0))
  expect are_near(strip(angles, pair, copper, 0.5), alone, tolerance: 4.0)
}

test "a first reading is its own source, unless it's below zero" {
  angle = each(0.0, 5e-324, 1e-322, 3e-322, 1e-300, 30.0, 180.0)
  expect strip([angle], [300.0], copper, 0.5) == [200.0]
  expect strip([angle], [-300.0], copper, 0.5) == [-300.0]
}

test "a result below zero counts as zero before the line is drawn from it" {
  // The source of 180° is at 60°, so the line from 0 to 400 is read halfway along.
  doublet = Doublet { first: 1.0, second: 2.0 }
  stripped = strip([50.0, 70.0, 180.0], [-400.0, 400.0, 30.0], doublet, 0.5)
  expect are_near(stripped, [-400.0, 400.0, -70.0])
}

// The Kα₂ that a finished result implies at an angle, as a share of the ratio.
fn implied_by_hand(angles: [F64], results: [F64], doublet: Doublet, angle: F64) -> F64 {
  sine = (angle.to_radians() / 2.0).sin() * (doublet.first / doublet.second)
  source = (2.0 * sine.asin()).to_degrees()
  levels = results.map(it => if it < 0.0 { 0.0 } else { it })
  for i in 1..angles.size {
    (low, high) = (angles[i - 1], angles[i])
    if low <= source <= high {
      return (levels[i - 1] * (high - source) + levels[i] * (source - low)) / (high - low)
    }
  }

  levels[0]
}

test "no reading rises, and each loses just the Kα₂ that the result implies" (
  readings: List<(u8, i16)>,
  percent: u8,
) {
  // The steps are uneven, and run from far finer than a doublet to far coarser.
  var angle = each(0.0, 5.0, 69.0, 175.0), angles = List<F64>(), counts = List<F64>()
  unit = each(0.0001, 0.002, 0.05)
  for (step, count) in readings {
    if angle > 180.0 { break }
    angles.push(angle)
    counts.push(F64(count))
    angle += unit * (F64(step) + 1.0)
  }

  doublet = Doublet { first: 1.5406, second: each(1.540601, 1.5444, 1.556) }
  ratio = F64(30 + percent % 41) / 100.0
  stripped = strip(angles, counts, doublet, ratio)
  for i, count in counts {
    implied = ratio * implied_by_hand(angles, stripped, doublet, angles[i])
    expect stripped[i] <= count and (count - stripped[i] - implied).abs() <= 0.001
  }
}
