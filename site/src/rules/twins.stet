// Guesses which peaks are only the Kα₂ of another.
import ./bragg
import ./maths { to_float }
import ./peaks { Peak }
import ./stripping { Doublet }

// In degrees.
const twin_reach = 0.04

// Of the other peak's height.
const least_share = 0.25
const most_share = 0.75

spec fn looks_like_twin(peak: Peak, other: Peak, doublet: Doublet) -> Bool {
  twin_angle(other, doublet) is some(expected)
    and (to_float(peak.angle) - expected).abs() <= 0.04
    and 0.25 * other.height <= peak.height <= 0.75 * other.height
}

pub fn likely_twins(peaks: [Peak], doublet: Doublet) -> List<Peak> {
  claim identical(
    result,
    peaks.filter(peak => peaks.any(other => looks_like_twin(peak, other, doublet))),
  )

  parents = peaks.map(peak => Parent { twin_angle: twin_angle(peak, doublet), height: peak.height })
  peaks.filter(peak => {
    angle = to_float(peak.angle)
    parents.any(parent => parent.could_give(angle, peak.height))
  })
}

// Where a peak's Kα₂ would fall, if its planes can diffract that.
fn twin_angle(peak: Peak, doublet: Doublet) -> F64? {
  bragg.angle_for(try bragg.spacing_at(to_float(peak.angle), doublet.first), doublet.second)
}

type Parent { twin_angle: F64?, height: F64 }

fn Parent.could_give(self, angle: F64, height: F64) -> Bool {
  @twin_angle is some(expected)
    and (angle - expected).abs() <= twin_reach
    and least_share * @height <= height <= most_share * @height
}
