// Decides which peaks are reported. summits.stet only proposes them.

// A peak's 2θ is kept to the thousandth of a degree, just as it's printed. So two angles that
// differ here also differ in the table.
pub type Degrees = Decimal(3)

pub data Peak {
  angle: Degrees,
  height: F64,
  // How far the signal has to fall from this peak before it can climb to a taller one.
  prominence: F64,
  // The full width at half the height, in degrees, if the signal falls that far on both sides.
  width: F64? = none,
  // The peak's readings are those from `first` to `last`, and its height is taken at `top`.
  top: Int = 0,
  first: Int = 0,
  last: Int = 0,
}

pub fn degrees(angle: F64) -> Degrees {
  Degrees.from_float(angle, :half_even) else panic("an angle is a small, finite number")
}

// Keeps the candidates that clear the threshold. Of any that are within `gap` of each other, the
// tallest stands for the rest.
pub fn select_peaks(candidates: [Peak], threshold: F64, gap: Degrees) -> List<Peak> {
  require gap >= 0

  // Every reported peak clears the threshold, and none is made up.
  claim every peak in result { peak.height > threshold and peak.prominence > threshold }
  claim every peak in result {
    any candidate in candidates { identical(candidate, peak) }
  }

  // The rows are in order of angle, and no two are close enough to be the same peak.
  claim every later in 0..result.size {
    every earlier in 0..later { result[later].angle - result[earlier].angle > gap }
  }

  // A candidate that clears the threshold is never lost, except to a peak beside it that's as tall.
  claim every candidate in candidates {
    if candidate.height > threshold and candidate.prominence > threshold {
      any peak in result { stands_for(peak, candidate, gap) }
    }
  }

  clearing = candidates.filter(it => it.height > threshold and it.prominence > threshold)
  tallest_first = clearing.sorted_by(it => -it.height)
  var kept = List<Peak>()
  for at, candidate in tallest_first {
    invariant every i, a in kept {
      every j, b in kept { i == j or not are_close(a, b, gap) }
    }

    invariant every seen in tallest_first[..at] {
      any peak in kept { stands_for(peak, seen, gap) }
    }

    invariant every peak in kept {
      every later in tallest_first[at..] { peak.height >= later.height }
    }

    if not kept.any(peak => are_close(peak, candidate, gap)) { kept.push(candidate) }
  }

  kept.sort_by(peak => peak.angle)
  kept
}

pub spec fn stands_for(peak: Peak, candidate: Peak, gap: Degrees) -> Bool {
  (peak.angle.units - candidate.angle.units).abs() <= gap.units and peak.height >= candidate.height
}

fn are_close(a: Peak, b: Peak, gap: Degrees) -> Bool {
  a.angle - b.angle <= gap and b.angle - a.angle <= gap
}
