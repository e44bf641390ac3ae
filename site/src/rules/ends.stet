// Near either end of a range, the filters have readings on only one side.
import ./noise { noise_in_range }
import ./peaks { Peak, degrees }
import ./scan { Scan, range_around }
import ./settings { BackgroundWindow }
import ./summits { Signal, ripple_sigmas }

// This many readings at each end keep most of their noise, since smoothing narrows there.
const outer_readings = 5

// Whether the background's window, centred on a peak, would run out of readings.
pub fn is_near_an_end(scan: Scan, peak: Peak, window: BackgroundWindow) -> Bool {
  (start, end) = range_around(scan.ranges, peak.top)
  room = min(peak.angle - degrees(scan.angles[start]), degrees(scan.angles[end - 1]) - peak.angle)
  2 * room.units < 100 * window.units
}

// Whether the raw noise at an end of its range could account for a summit.
pub fn is_end_noise(
  scan: Scan,
  signal: Signal,
  top: Int,
  prominence: F64,
  threshold: F64,
  sigma: F64,
) -> Bool {
  // No summit that's seven times the raw noise is ever taken for it.
  claim if prominence >= 7.0 * max(sigma, noise_in_range(scan, top)) { not result }

  leans_on_an_end(signal, top, threshold)
    and prominence < ripple_sigmas * max(sigma, noise_in_range(scan, top))
}

// Whether a summit needs its range's outer readings, for its top or for one of its two dips. The
// background is pinned to the very last of them, so a low one can lift a hump further in.
fn leans_on_an_end(signal: Signal, top: Int, threshold: F64) -> Bool {
  (start, end) = range_around(signal.ranges, top)
  (first, last) = (start + outer_readings, end - 1 - outer_readings)
  if not (first < top < last) { return true }
  crest = signal.crest[top]
  signal.floor[first..top].find_last_where(level => crest - level > threshold) is none
    or signal.floor[top + 1..last + 1].find_where(level => crest - level > threshold) is none
}
