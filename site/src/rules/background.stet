// Estimates the slow curve that air, the holder and fluorescence put under the peaks.
import ./smoothing { centred_reach, smooth }

// This is the SNIP method. Each pass lowers every reading to the mean of the two that are some
// distance to either side, and that distance shrinks from `reach`. So a feature that's narrower
// than the reach is clipped away, while a slope is left as it is.
pub fn estimate_background(counts: [F64], reach: Size) -> List<F64> {
  claim result.size == counts.size

  // Unsmoothed, the curve would sink to the bottom of the noise and not run through its middle.
  var curve = smooth(counts, :moving_average, reach / 5)

  // Every wide pass also shaves a broad hump, so the distance shrinks quickly.
  var distance: Int = reach
  while distance > 0 {
    curve = clipped(curve, distance)
    distance = distance * 3 / 5
  }

  curve
}

fn clipped(curve: [F64], distance: Int) -> List<F64> {
  List.filled_by(curve.size, i => {
    side = centred_reach(i, distance, curve.size)
    min(curve[i], (curve[i - side] + curve[i + side]) / 2.0)
  })
}
