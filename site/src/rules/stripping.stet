// Takes away the twin that a tube's second wavelength, Kα₂, puts beside each peak.

// A tube's Kα₁ and Kα₂, in ångströms.
pub data Doublet { first: F64, second: F64 }

// The planes that send Kα₂ to `angle` send Kα₁ here.
fn Doublet.source_of(self, angle: F64) -> F64 {
  source = 2.0 * ((angle / 2.0).to_radians().sin() * @first / @second).asin().to_degrees()

  // Next to 0°, rounding can put it above the angle itself.
  min(source, angle)
}

// This is Rachinger's method, for one range. Each reading loses `ratio` times the result at its
// source, which is at a lower angle, so the results are worked out from the lowest up.
pub fn strip(angles: [F64], counts: [F64], doublet: Doublet, ratio: F64) -> List<F64> {
  var stripped = List.filled(counts.size, 0.0)
  for i, count in counts {
    source = place_among(angles[..i + 1], doublet.source_of(angles[i]))

    // Within a step of its source, a reading's own result is part of what it loses. That result is
    // still zero here, and the division allows for it.
    rest = count - ratio * source.level_in(stripped)
    is_own_source = source.after == i and rest > 0.0
    stripped[i] = if is_own_source { rest / (1.0 + ratio * source.share) } else { rest }
  }

  stripped
}

// A place that's `share` of the way from one reading to another.
type Place { before: Int, after: Int, share: F64 }

// `angle` isn't beyond the last reading. If it's before the first, it's placed on that.
fn place_among(angles: [F64], angle: F64) -> Place {
  after = angles.partition_point(other => other < angle)
  if after == 0 { return Place { before: 0, after, share: 1.0 } }
  before = after - 1
  Place { before, after, share: (angle - angles[before]) / (angles[after] - angles[before]) }
}

// Counts below zero are taken as zero, and are then joined by a straight line.
fn Place.level_in(self, counts: [F64]) -> F64 {
  (from, to) = (max(counts[@before], 0.0), max(counts[@after], 0.0))
  from + @share * (to - from)
}
