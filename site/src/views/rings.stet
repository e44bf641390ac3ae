// The reported peaks as the rings that a powder throws on a film. Stronger peaks are brighter.
import ../lab
import ../rules/maths { to_float }

pub view Rings() {
  tallest = lab.analysis.tallest()?.peak.height else 1.0
  per_degree = 100.0 / lab.scan.last_angle()

  <svg
    class="rings"
    viewBox="-100 -100 200 200"
    role="img"
    aria-label="The peaks as diffraction rings"
  >
    <circle class="beam" r="1.6"/>
    for i, row in lab.analysis.rows key i {
      radius = (to_float(row.peak.angle) * per_degree).round_to(2)
      strength = (row.peak.height / tallest).sqrt()
      width = 0.25 + (row.peak.width else 0.2) * per_degree
      <circle class="glow" r={radius} stroke-width={width + 1.6} opacity={strength}/>
      <circle class="ring" r={radius} stroke-width={width} opacity={strength}/>
    }
  </svg>
}
