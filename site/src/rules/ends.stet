// Near either end of a range, the filters have readings on only one side.
import ./peaks { Peak, degrees }
import ./scan { Scan, range_around }
import ./settings { BackgroundWindow }

// Whether the background's window, centred on a peak, would run out of readings.
pub fn is_near_an_end(scan: Scan, peak: Peak, window: BackgroundWindow) -> Bool {
  (start, end) = range_around(scan.ranges, peak.top)
  room = min(peak.angle - degrees(scan.angles[start]), degrees(scan.angles[end - 1]) - peak.angle)
  2 * room.units < 100 * window.units
}
