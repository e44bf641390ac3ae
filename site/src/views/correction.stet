// The step that corrects the instrument's angle offset from a known peak.
import ../lab
import ../rules/bragg
import ../rules/maths { to_float }
import ../rules/plot { Span }
import ../rules/settings { Standard }
import ./chart { Chart, TakenAway, Trace }
import ./stage { Setting, Stage }

const lesson = "An instrument’s zero is never quite right. If your powder has a peak whose true "
  + "angle is known, the error in that one peak can be taken off them all."

// The close-up shows this many degrees on each side, which is a little more than the widest search.
const close_up_reach = 1.6

pub view CorrectionStage() {
  live offset = to_float(lab.analysis.offset)
  live errors = lab.scan.angles.map(angle => bragg.spacing_error(angle, @offset) else 0.0)

  <Stage step={:correction} lesson={lesson}>
    view controls() { <ReferenceControls/> }
    <ReferenceChart offset={@offset}/>
    <TakenAway what="error in the spacings" units="percent" counts={@errors}/>
  </Stage>
}

view ReferenceControls() {
  live chosen = lab.chosen.correction

  <label>
    "Reference peak"
    <select value={@chosen.standard} on.change={lab.adjust(it => it.correction.standard = value)}>
      for standard in Standard.all { <option value={standard.name}>{standard.label}</option> }
    </select>
  </label>
  if @chosen.standard is :other {
    <label>
      "Its true 2θ, in degrees"
      <input
        inputmode="decimal"
        value={@chosen.other_angle}
        on.change={lab.adjust(it => it.correction.other_angle = value)}
      />
    </label>
  }
  <Setting name="Look for it within" shown="±{@chosen.tolerance}°">
    <input
      type="range"
      aria-label="Look for it within"
      min="0.02"
      max="1.5"
      step="0.02"
      value={@chosen.tolerance}
      on.input={lab.adjust(it => it.correction.tolerance = value)}
    />
  </Setting>
}

view ReferenceChart(offset: F64) {
  live known = lab.chosen.known_angle()
  live searched_percent = 100.0 * to_float(lab.chosen.correction.tolerance) / close_up_reach
  live traces = [
    Trace { name: "As measured", ink: :before, counts: lab.analysis.smoothed },
    Trace { name: "Corrected", ink: :after, counts: lab.analysis.smoothed, shift: -offset },
  ]

  <Chart
    label="The reference peak, close up"
    traces={@traces}
    close_up={Span.around(to_float(@known), close_up_reach)}
  >
    view marks(_) {
      if lab.chosen.correction.is_on {
        <div class="searched" style.width="{@searched_percent}%"></div>
        <div class="known"><span>"belongs at {@known}°"</span></div>
      }
    }
  </Chart>
}
