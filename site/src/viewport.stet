// What part of the scan the charts show, and where the pointer is. They all share these, so that
// one feature can be followed down through every step.
import widgets/range_slider { Range }
import ./lab
import ./rules/plot { Span }

// The range slider takes whole numbers, so the zoom is kept in tenths of a degree.
const per_degree = 10.0
const narrowest = 2

// A drag that covers less of the chart than this is taken for a click.
const shortest_drag = 0.01

live whole = covering(Span { low: lab.scan.first_angle(), high: lab.scan.last_angle() })

var shown = @whole

// How many times the heights are stretched, to show what's near the baseline.
pub var magnification = 1

// The angles at which the pointer is, and at which it was pressed.
pub var pointer: F64? = none
var pressed: F64? = none

pub live across = Span {
  low: F64(@shown.low) / per_degree,
  high: F64(max(@shown.high, @shown.low + narrowest)) / per_degree,
}

pub live is_zoomed = @shown != @whole
pub live selection = span_between(@pressed, @pointer)

task show_all_of_a_new_scan {
  restart on lab.source

  show_all()
  cancel()
}

fn covering(span: Span) -> Range {
  Range {
    low: (span.low * per_degree).floor().to_int_clamped(),
    high: (span.high * per_degree).ceil().to_int_clamped(),
  }
}

fn span_between(from: F64?, to: F64?) -> Span? {
  (a, b) = (try from, try to)
  Span { low: min(a, b), high: max(a, b) }
}

pub fn show_all() { @shown = @whole }

pub fn zoom_to(span: Span) {
  wanted = covering(span)
  @shown = Range {
    low: wanted.low.clamp(@whole.low, @whole.high),
    high: wanted.high.clamp(@whole.low, @whole.high),
  }
}

pub fn magnify(times: Int) { @magnification = times }

pub fn point(event: PointerEvent) {
  if event.width > 0.0 {
    @pointer = @across.at((event.x / event.width).clamp(0.0, 1.0))
  }
}

pub fn press(event: PointerEvent) {
  point(event)
  if event.button == 0 { @pressed = @pointer }
}

pub fn release() {
  dragged = @selection else return
  @pressed = none
  if dragged.width() < shortest_drag * @across.width() { return }
  zoom_to(dragged)
  @pointer = none
}

pub fn cancel() { (@pressed, @pointer) = (none, none) }

pub view ZoomSlider() {
  <range_slider.Slider
    aria-label="Angles shown"
    low_label="From, in tenths of a degree"
    high_label="To, in tenths of a degree"
    min={@whole.low}
    max={@whole.high}
    value={edit @shown}
  />
}

// Does for a keyboard what pointing at a chart does. It steps through the readings that are in
// view.
pub view ReadingSlider() {
  live reading = plot.nearest(lab.scan.angles, @pointer else @across.low)

  <label>
    "Follow a reading"
    <input
      type="range"
      min={plot.nearest(lab.scan.angles, @across.low)}
      max={plot.nearest(lab.scan.angles, @across.high)}
      aria-valuetext="{lab.scan.angles[@reading]}°"
      value={@reading}
      on.input={@pointer = lab.scan.angles[value]}
    />
  </label>
}
