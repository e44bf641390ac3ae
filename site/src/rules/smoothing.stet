// Two ways to average away noise. Each takes `reach` readings on either side of the one that it
// smooths, or fewer near an end, so that its window stays centred and never shifts a peak.

pub table Smoother | label: Str {
  savitzky_golay   | "Savitzky–Golay"
  moving_average   | "Moving average"
}

pub fn smooth(counts: [F64], smoother: Smoother, reach: Size) -> List<F64> {
  claim result.size == counts.size

  match smoother {
    :savitzky_golay => savitzky_golay(counts, reach)
    :moving_average => moving_average(counts, reach)
  }
}

// The share of random noise that's left after smoothing, found from what becomes of a single count.
pub fn noise_left(smoother: Smoother, reach: Size) -> F64 {
  impulse = List.filled_by(4 * reach + 1, i => if i == 2 * reach { 1.0 } else { 0.0 })
  smooth(impulse, smoother, reach).sum(weight => weight * weight).sqrt()
}

// The reach that fits on both sides of `middle`.
pub fn centred_reach(middle: Int, reach: Int, size: Int) -> Int {
  min(reach, min(middle, size - 1 - middle))
}

fn moving_average(counts: [F64], reach: Size) -> List<F64> {
  // Running totals make a wide window as quick as a narrow one.
  var totals: List<F64> = [0.0]
  for i, count in counts { totals.push(totals[i] + count) }

  List.filled_by(counts.size, i => {
    side = centred_reach(i, reach, counts.size)
    (totals[i + side + 1] - totals[i - side]) / F64(2 * side + 1)
  })
}

fn savitzky_golay(counts: [F64], reach: Size) -> List<F64> {
  List.filled_by(counts.size, i => {
    side = centred_reach(i, reach, counts.size)
    window = counts[i - side..i + side + 1]

    // Beside a trough, the parabola would rise over all its readings and make up a peak.
    min(parabola_middle(window), window.max() else panic("a window has its middle"))
  })
}

// The value at the window's middle of the parabola that fits it best, by least squares.
fn parabola_middle(window: [F64]) -> F64 {
  side = F64(window.size / 2)
  var total = 0.0, weights = 0.0
  for i, count in window {
    distance = F64(i) - side
    weight = 3.0 * side * (side + 1.0) - 1.0 - 5.0 * distance * distance
    total += weight * count
    weights += weight
  }

  total / weights
}
