// Corrects a scan's angle offset from one peak whose true angle is known.
import ./peaks { Degrees, Peak }

// `rivals` is how many other peaks were also close enough to have been the reference.
pub data Match { measured: Degrees, known: Degrees, rivals: Int }

// How much too high the instrument reads.
pub fn Match.offset(self) -> Degrees { @measured - @known }

// Takes the tallest peak within `tolerance` of the known angle. A standard is chosen for its strong
// line, so the tallest is likelier to be it than the nearest is.
pub fn match_reference(peaks: [Peak], known: Degrees, tolerance: Degrees) -> Match? {
  claim (result is none) == every peak in peaks { (peak.angle - known).abs() > tolerance }
  claim if result is some(found) {
    found.known == known and (found.measured - known).abs() <= tolerance and any peak in peaks {
      peak.angle == found.measured and every other in peaks {
        if (other.angle - known).abs() <= tolerance { not (other.height > peak.height) }
      }
    }
  }

  nearby = peaks.filter(peak => (peak.angle - known).abs() <= tolerance)
  tallest = try nearby.max_by(peak => peak.height)
  Match { measured: tallest.angle, known, rivals: nearby.size - 1 }
}
