// Counts against angle. The lines are a stretched SVG and the labels are HTML, so that the text
// stays the same size on any screen.
import ../lab
import ../rules/plot { Span }
import ../viewport

pub type Ink = before | after | removed | estimate

pub data Trace { key name: Text, ink: Ink, counts: List<F64> }

// `marks` is drawn over the lines, and is given the vertical axis.
pub view Chart(label: Str, traces: List<Trace>, is_strip: Bool = false, marks: view(Span)) {
  live up = plot.fitting_span(lab.scan.angles, traces.map(it => it.counts), viewport.across)

  <figure class="chart" class.strip={is_strip} aria-label={label}>
    <Legend traces={traces}/>
    <div class="plot">
      <Grid up={@up} most_rows={if is_strip { 3 } else { 6 }}/>
      <svg viewBox="0 0 {plot.size} {plot.size}" preserveAspectRatio="none" aria-hidden="true">
        for trace in traces { <Line trace={trace} up={@up}/> }
      </svg>
      marks(@up)
    </div>
  </figure>
}

// The strip under a step's chart. It has its own scale, since what's removed is often small.
pub view TakenAway(what: Str, counts: List<F64>) {
  live name = "Taken away: {what}"

  <Chart label={@name} is_strip={true} traces={[Trace { name: @name, ink: :removed, counts }]}/>
}

view Line(trace: Trace, up: Span) {
  live path = plot.line_path(lab.scan.angles, trace.counts, viewport.across, up)

  if trace.ink is :removed { <path class="area" d={plot.area_path(@path, up)}/> }
  <path class="line {trace.ink.name}" d={@path}/>
}

view Legend(traces: [Trace]) {
  <figcaption>
    for trace in traces {
      <span class="key {trace.ink.name}">{trace.name}</span>
    }
    <span class="units">"counts against 2θ"</span>
  </figcaption>
}

view Grid(up: Span, most_rows: Int) {
  <div class="grid" aria-hidden="true">
    for tick in up.ticks(most_rows) {
      <div class="level" style.bottom="{tick.percent}%"><span>{tick.label}</span></div>
    }
    for tick in viewport.across.ticks(7) {
      <div class="angle" style.left="{tick.percent}%"><span>"{tick.label}°"</span></div>
    }
  </div>
}
