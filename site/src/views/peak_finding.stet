// The step that picks the peaks out of the cleaned signal.
import ../lab
import ../rules/maths { difference, to_float }
import ../rules/plot { Span }
import ../viewport
import ./chart { Chart, TakenAway, Trace }
import ./stage { Setting, Stage }

const lesson = "A peak has to rise above the dashed threshold, and stand as far above the dip "
  + "that parts it from a taller one. "
  + "Look in the lower chart for weak peaks that you’re leaving behind."

pub view PeakStage() {
  live chosen = lab.chosen.peaks
  live kept = lab.analysis.peaks_alone()
  live traces = [
    Trace { name: "Cleaned signal", ink: :before, counts: lab.analysis.smoothed },
    Trace { name: "Reported peaks", ink: :kept, counts: @kept },
  ]

  <Stage step={:peaks} lesson={lesson}>
    view controls() {
      <Setting name="Noise threshold" shown="{@chosen.threshold}σ">
        <input
          type="range"
          aria-label="Noise threshold"
          min="0.5"
          max="20"
          step="0.1"
          value={@chosen.threshold}
          on.input={lab.adjust(it => it.peaks.threshold = value)}
        />
      </Setting>
      <Setting name="Count as one peak within" shown="{@chosen.gap}°">
        <input
          type="range"
          aria-label="Count as one peak within"
          min="0.02"
          max="1.5"
          step="0.02"
          value={@chosen.gap}
          on.input={lab.adjust(it => it.peaks.gap = value)}
        />
      </Setting>
      <label>
        <input
          type="checkbox"
          checked={@chosen.takes_heights_before_smoothing}
          on.change={lab.adjust(it => it.peaks.takes_heights_before_smoothing = checked)}
        />
        "Take heights before smoothing"
      </label>
    }
    <Chart label="The peaks that were found" traces={@traces}>
      view marks(up) { <PeakMarks up={up}/> }
    </Chart>
    <TakenAway what="everything else" counts={difference(lab.analysis.smoothed, @kept)}/>
  </Stage>
}

view PeakMarks(up: Span) {
  if lab.analysis.threshold is some(threshold) and up.has(threshold) {
    <div class="threshold" style.bottom="{up.percent(threshold)}%"></div>
  }
  for i, row in lab.analysis.rows key i {
    angle = to_float(row.peak.angle)
    if not viewport.across.has(angle) { continue }
    is_crowded = lab.analysis.rows.get(i + 1) is some(next)
      and to_float(next.peak.angle) - angle < viewport.across.width() / 60.0
    <span
      class="flag"
      class.crowded={is_crowded}
      style.left="{viewport.across.percent(angle)}%"
      style.bottom="{min(up.percent(row.peak.height), 90.0)}%"
    >
      "{i + 1}"
    </span>
  }
}
