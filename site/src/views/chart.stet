// Counts against angle. The lines are a stretched SVG and the labels are HTML, so that the text
// stays the same size on any screen.
import ../lab
import ../rules/plot { Span }
import ../rules/wording { counts_text }
import ../viewport

pub type Ink = before | after | removed | estimate | kept

// `shift` moves the whole trace along the angle axis, in degrees.
pub data Trace { key name: Text, ink: Ink, counts: List<F64>, shift: F64 = 0.0 }

// A chart follows the shared viewport, unless it's a `close_up` of some angles of its own. `marks`
// is drawn over the lines, and is given the vertical axis.
pub view Chart(
  label: Str,
  traces: List<Trace>,
  units: Str = "counts",
  is_strip: Bool = false,
  close_up: Span? = none,
  marks: view(Span),
) {
  live across = close_up else viewport.across
  live magnification = if is_strip or close_up is not none { 1 } else { viewport.magnification }
  live up = plot.fitting_span(
    lab.scan.angles,
    traces.map(it => it.counts),
    @across,
    magnification: @magnification,
  )

  <figure class="chart" class.strip={is_strip} aria-label={label}>
    <Legend
      traces={traces}
      units={units}
      pointer={if close_up is none { viewport.pointer } else { none }}
    />
    <div class="plot">
      <Grid across={@across} up={@up} most_rows={if is_strip { 4 } else { 6 }}/>
      <svg viewBox="0 0 {plot.size} {plot.size}" preserveAspectRatio="none" aria-hidden="true">
        for trace in traces { <Line trace={trace} across={@across} up={@up}/> }
      </svg>
      marks(@up)
      if close_up is none { <PointerLayer/> }
    </div>
  </figure>
}

// The strip under a step's chart. It has its own scale, since what's removed is often small.
pub view TakenAway(what: Str, counts: List<F64>, units: Str = "counts") {
  live name = "Taken away: {what}"

  <Chart
    label={@name}
    is_strip={true}
    units={units}
    traces={[Trace { name: @name, ink: :removed, counts }]}
  />
}

view Line(trace: Trace, across: Span, up: Span) {
  live path = plot.line_path(lab.scan.angles, trace.counts, across.moved(-trace.shift), up)

  if trace.ink is :removed | :kept { <path class="area" d={plot.area_path(@path, up)}/> }
  <path class="line {trace.ink.name}" d={@path}/>
}

// While the pointer is on any chart, each legend gives its values at that angle.
view Legend(traces: [Trace], units: Str, pointer: F64?) {
  live reading = pointer.map(angle => plot.nearest(lab.scan.angles, angle))

  <figcaption>
    for trace in traces {
      <span class="key {trace.ink.name}">
        {trace.name}
        if @reading is some(at) { <b>" {counts_text(trace.counts[at])}"</b> }
      </span>
    }
    <span class="units">
      if @reading is some(at) { "{units} at {lab.scan.angles[at]}°" } else { "{units} against 2θ" }
    </span>
  </figcaption>
}

view PointerLayer() {
  live across = viewport.across

  <div
    class="pointer-layer"
    on.pointerdown={viewport.press(event)}
    on.pointermove={viewport.point(event)}
    on.pointerup={viewport.release()}
    on.pointercancel={viewport.cancel()}
    on.pointerleave={if not event.touch { viewport.cancel() }}
  >
    if viewport.selection is some(span) {
      <div
        class="selection"
        style.left="{@across.percent(span.low)}%"
        style.right="{100.0 - @across.percent(span.high)}%"
      ></div>
    } else if viewport.pointer is some(angle) and @across.has(angle) {
      <div class="crosshair" style.left="{@across.percent(angle)}%"></div>
    }
  </div>
}

view Grid(across: Span, up: Span, most_rows: Int) {
  <div class="grid" aria-hidden="true">
    for tick in up.ticks(most_rows) {
      <div class="level" style.bottom="{tick.percent}%"><span>{tick.label}</span></div>
    }
    for tick in across.ticks(7) {
      <div class="angle" style.left="{tick.percent}%"><span>"{tick.label}°"</span></div>
    }
  </div>
}
