// Estimates the slow curve that air, the holder and fluorescence put under the peaks.
import ./smoothing { centred_reach, smooth }

// `window` is in degrees. A scan's step may change along the way, so the background is worked out
// at evenly spaced angles.
pub fn background_under(angles: [F64], counts: [F64], window: F64) -> List<F64> {
  if angles.size < 2 { return counts }
  step = (angles[angles.size - 1] - angles[0]) / F64(angles.size - 1)
  even = List.filled_by(angles.size, i => angles[0] + step * F64(i))
  reach = (window / 2.0 / step).round().to_int_clamped(1, angles.size)
  resampled(even, estimate_background(resampled(angles, counts, even), reach), angles)
}

// Joins the readings by straight lines, and reads those off at the `wanted` angles, which rise.
fn resampled(angles: [F64], counts: [F64], wanted: [F64]) -> List<F64> {
  var found = List<F64>(), after = 1
  for angle in wanted {
    while after < angles.size - 1 and angles[after] < angle { after += 1 }
    share = (angle - angles[after - 1]) / (angles[after] - angles[after - 1])
    found.push(counts[after - 1] + share * (counts[after] - counts[after - 1]))
  }

  found
}

// This is the SNIP method. Each pass lowers every reading to the mean of the two that are some
// distance to either side, and that distance shrinks from `reach`. So a feature that's narrower
// than the reach is clipped away, while a slope is left as it is.
fn estimate_background(counts: [F64], reach: Size) -> List<F64> {
  claim result.size == counts.size

  // Unsmoothed, the curve would sink to the bottom of the noise and not run through its middle.
  var curve = smooth(counts, :moving_average, reach / 5)

  // Every wide pass also shaves a broad hump, so the distance shrinks quickly.
  var distance: Int = reach
  while distance > 0 {
    curve = clipped(curve, distance)
    distance = distance * 3 / 5
  }

  curve
}

fn clipped(curve: [F64], distance: Int) -> List<F64> {
  List.filled_by(curve.size, i => {
    side = centred_reach(i, distance, curve.size)
    min(curve[i], (curve[i - side] + curve[i + side]) / 2.0)
  })
}
