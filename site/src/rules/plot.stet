// The geometry of a chart. A drawing is `size` units each way, and the page stretches it to fit.
import ./maths { median }

pub const size = 1000.0

// What one axis covers.
pub data Span { low: F64, high: F64 }

pub fn Span.width(self) -> F64 { @high - @low }

pub fn Span.has(self, value: F64) -> Bool { @low <= value <= @high }

// How far along the axis a value is, from 0 to 1.
pub fn Span.share(self, value: F64) -> F64 { (value - @low) / @width() }

pub fn Span.percent(self, value: F64) -> F64 { (100.0 * @share(value)).round_to(2) }

pub fn Span.at(self, share: F64) -> F64 { @low + share * @width() }

pub fn Span.moved(self, by: F64) -> Span { Span { low: @low + by, high: @high + by } }

pub fn Span.around(middle: F64, reach: F64) -> Span {
  Span { low: middle - reach, high: middle + reach }
}

pub data Tick { key label: Text, percent: F64 }

// Round numbers along the axis, with at most `most` steps between them.
pub fn Span.ticks(self, most: Int) -> List<Tick> {
  least_step = @width() / F64(most)
  power = (10.0).pow(least_step.log10().floor())
  step = power * ([1.0, 2.0, 5.0].first_where(it => it * power >= least_step) else 10.0)
  places = (-step.log10() - 0.01).ceil().to_int_clamped(0, 12)
  first = (@low / step).ceil()
  values = List.filled_by(most + 1, i => (first + F64(i)) * step).filter(value => @has(value))
  values.map(value => Tick { label: tick_label(value, places), percent: @percent(value) })
}

fn tick_label(value: F64, places: Int) -> Text {
  if value.abs() >= 1e6 { return "{value / 1e6}M" }
  if value.abs() >= 1e5 { return "{value / 1e3}k" }
  value.to_fixed(places)
}

// The readings in view, with one more on each side so that the line reaches the edges.
fn in_view(angles: [F64], across: Span) -> (Int, Int) {
  start = angles.partition_point(angle => angle < across.low)
  end = angles.partition_point(angle => angle <= across.high)
  (max(start - 1, 0), min(end + 1, angles.size))
}

// A vertical axis that holds zero and all that's in view, with room above for labels. Magnifying
// cuts off the tops of the peaks, and never the baseline that they stand on.
pub fn fitting_span(
  angles: [F64],
  signals: [List<F64>],
  across: Span,
  magnification: Int = 1,
) -> Span {
  (start, end) = in_view(angles, across)
  var low = 0.0, high = 0.0
  for signal in signals {
    for count in signal[start..end] { (low, high) = (min(low, count), max(high, count)) }
  }

  if magnification > 1 {
    baseline = max(signals.map(signal => median(signal[start..end])).max() else 0.0, 0.0)
    high = baseline + (high - baseline) / F64(magnification)
  }

  // Anything smaller is rounding, which shouldn't be blown up to look like a signal.
  if high - low < 1e-9 { return Span { low: -1.0, high: 1.0 } }
  Span { low: low - 0.04 * (high - low), high: high + 0.12 * (high - low) }
}

// An SVG path through the readings. Where many share a column it keeps the lowest and the highest,
// so that no spike goes missing.
pub fn line_path(angles: [F64], counts: [F64], across: Span, up: Span) -> Text {
  (start, end) = in_view(angles, across)
  var path = "", from = start
  while from < end {
    column_end = angles[from] + across.width() / size
    var to = from + 1
    while to < end and angles[to] < column_end { to += 1 }

    for i in extremes(counts, from, to) {
      x = (size * across.share(angles[i])).round_to(1)
      path.add("{if path.is_empty() { "M" } else { "L" }}{x} {up.down(counts[i])}")
    }

    from = to
  }

  path
}

// How far below the top of the drawing a value is.
pub fn Span.down(self, value: F64) -> Int {
  (size * (1.0 - @share(value))).round().to_int_clamped()
}

// Closes a line's path along zero, so that it can be filled.
pub fn area_path(line: Str, up: Span) -> Text {
  first_x = line.cut(' ').0.strip_prefix("M") else return ""
  "{line}V{up.down(0.0)}H{first_x}Z"
}

fn extremes(counts: [F64], from: Int, to: Int) -> List<Int> {
  var lowest = from, highest = from
  for i in from..to {
    if counts[i] < counts[lowest] { lowest = i }
    if counts[i] > counts[highest] { highest = i }
  }

  if lowest == highest { [lowest] } else { [min(lowest, highest), max(lowest, highest)] }
}

// The position of the reading that's nearest to `angle`.
pub fn nearest(angles: [F64], angle: F64) -> Int {
  after = min(angles.partition_point(it => it < angle), angles.size - 1)
  if after > 0 and angle - angles[after - 1] < angles[after] - angle { after - 1 } else { after }
}
