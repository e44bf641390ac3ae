// Two rays reflecting from neighbouring planes, drawn at a peak's real angle, and with the
// wavelength to the same scale as the spacing.
import math { tau }
import ../rules/maths { to_float }
import ../rules/peaks { Degrees }

const middle = 150.0
const top_plane = 112.0
const ray_length = 190.0

// `angle` is 2θ, and the lengths are in ångströms.
pub view BraggFigure(angle: Degrees, spacing: F64, wavelength: F64) {
  live half_angle = to_float(angle) / 2.0
  live theta = @half_angle.to_radians()
  live gap = (spacing * 22.0).clamp(24.0, 76.0)

  <figure>
    <svg
      viewBox="0 0 300 200"
      role="img"
      aria-label="Two rays reflecting in step from atomic planes"
    >
      for plane in 0..4 {
        <path class="plane" d="M0 {top_plane + F64(plane) * @gap}H300"/>
        <path class="atoms" d="M0 {top_plane + F64(plane) * @gap}H301"/>
      }
      <path class="extra" d={extra_path(@theta, @gap)}/>
      <path class="ray" d={wave(@theta, @gap, 0.0)}/>
      <path class="ray" d={wave(@theta, @gap, 1.0)}/>
      <path class="measure" d="M279 {top_plane}h12m-6 0v{@gap}m-6 0h12"/>
      <text x="271" y={top_plane + @gap / 2.0 + 5.0}>"d"</text>
    </svg>
    <figcaption>
      <p class="sum">
        "d = {wavelength} Å ÷ (2 sin {@half_angle}°) = " <b>"{spacing.to_fixed(4)} Å"</b>
      </p>
      <p class="lesson">
        "The amber stretch is the lower ray’s extra wavelength. Pick a row to see its own."
      </p>
    </figcaption>
  </figure>
}

// The lower ray goes d sin θ further on its way in, and again on its way out.
fn extra_path(theta: F64, gap: F64) -> Text {
  extra = gap * theta.sin()
  (across, down) = (extra * theta.cos(), extra * theta.sin())
  "M{middle - across} {top_plane + gap - down}l{across} {down}l{across} {-down}"
}

// The ray that reflects from the plane at `depth`. Each plane is met half a wave later than the one
// above, which is what brings the rays out in step.
fn wave(theta: F64, gap: F64, depth: F64) -> Text {
  drawn_wavelength = 2.0 * gap * theta.sin()
  points = List.filled_by(381, i => {
    along = F64(i) - ray_length
    swing = 4.0 * (tau * (along / drawn_wavelength + depth / 2.0)).sin()
    x = middle + along * theta.cos() + swing * theta.sin() * along.sign()
    y = top_plane + depth * gap - along.abs() * theta.sin() + swing * theta.cos()
    "{x.to_fixed(1)} {y.to_fixed(1)}"
  })

  "M" + points.join("L")
}
