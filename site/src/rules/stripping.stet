// Takes away the twin that a tube's second wavelength, Kα₂, puts beside each peak.

// A tube's Kα₁ and Kα₂, in ångströms.
pub data Doublet { first: F64, second: F64 }

// The planes that send Kα₂ to `angle` send Kα₁ here.
fn Doublet.source_of(self, angle: F64) -> F64 {
  source = 2.0 * ((angle / 2.0).to_radians().sin() * @first / @second).asin().to_degrees()

  // Next to 0°, rounding can put it above the angle itself.
  min(source, angle)
}

// This is Rachinger's method, for one range. Each reading loses `ratio` times the result at its
// source, which is at a lower angle, so the results are worked out from the lowest up.
pub fn strip(angles: [F64], counts: [F64], doublet: Doublet, ratio: F64) -> List<F64> {
  require 0.0 <= ratio <= 1.0

  // No reading is raised.
  claim result.size == counts.size and every i, count in counts { not (result[i] > count) }

  var stripped = List.filled(counts.size, 0.0)
  for i, count in counts {
    source = place_among(angles[..i + 1], doublet.source_of(angles[i]))

    // Within a step of its source, a reading's own result is part of what it loses. That result is
    // still zero here, so it's left out of the level.
    own_share = if source.after == i { source.share } else { 0.0 }
    stripped[i] = left_of(count, ratio, source.level_in(stripped), own_share)
  }

  stripped
}

// What's left of a count, if its source is `level` plus `own_share` of that very result.
fn left_of(count: F64, ratio: F64, level: F64, own_share: F64) -> F64 {
  proved require 0.0 <= ratio <= 1.0 and not (level < 0.0 or own_share < 0.0 or own_share > 1.0)

  claim not (result > count)

  // It loses the ratio times its source, to within rounding.
  spec implied = ratio * (level + own_share * max(result, 0.0))
  claim if count.abs() <= 1e30 and level <= 1e30 and own_share <= 1.0 {
    (count - result - implied).abs() <= 1e-13 * (count.abs() + level) + 1e-30
  }

  rest = count - ratio * level
  if rest > 0.0 { rest / (1.0 + ratio * own_share) } else { rest }
}

// A place that's `share` of the way from one reading to another.
type Place { before: Int, after: Int, share: F64 }
  claim not (@share < 0.0 or @share > 1.0)

// `angle` isn't beyond the last reading. If it's before the first, it's placed on that.
fn place_among(angles: [F64], angle: F64) -> Place {
  after = angles.partition_point(other => other < angle)
  if after == 0 { return Place { before: 0, after, share: 1.0 } }
  before = after - 1
  Place { before, after, share: (angle - angles[before]) / (angles[after] - angles[before]) }
}

// Counts below zero are taken as zero, and are then joined by a straight line.
fn Place.level_in(self, counts: [F64]) -> F64 {
  claim not (result < 0.0)

  (from, to) = (max(counts[@before], 0.0), max(counts[@after], 0.0))
  from + @share * (to - from)
}
