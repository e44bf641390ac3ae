// Finds chatter that happens to come in turn. A steady sweep has a beat, and a line that's off it
// is only taken for a reading if it's written just as the readings beside it are.
import ./maths { median, steps_between }
import ./scan { most_steps_apart }
import ./sweeps { Row, are_alike }

// More odd steps than this come from the instrument or its rounding, and not from chatter.
const most_odd_steps = 8

// The positions of the rows that are between two readings which are just one step apart.
pub fn squeezed_in(rows: [Row]) -> List<Int> {
  beat = beat_of(rows) else return []
  var positions = List<Int>()
  for i in 1..rows.size - 1 {
    (before, row, after) = (rows[i - 1], rows[i], rows[i + 1])
    across = distance(before, after)
    is_between = max(distance(before, row), distance(row, after)) < across
    if not (is_between and is_on(beat, across)) { continue }
    if not (are_alike(row, before) or are_alike(row, after)) { positions.push(row.position) }
  }

  positions
}

// The positions of the rows that belong to a header or a footer.
pub fn at_the_ends(rows: [Row]) -> List<Int> {
  beat = beat_of(rows) else return []
  before_the_sweep(rows, beat) + before_the_sweep(rows.reversed(), beat)
}

fn before_the_sweep(rows: [Row], beat: F64) -> List<Int> {
  var start = 0
  while not is_on(beat, distance(rows[start], rows[start + 1])) { start += 1 }
  first = rows[start]
  lines_per_step = (rows[start + 1].position - first.position).abs()

  var positions = List<Int>()
  for i, row in rows[..start] {
    // Several rows that are far from the sweep may be a short range of their own.
    if start > 1 and distance(row, first) > most_steps_apart * beat { continue }
    is_cut_off = (first.position - row.position).abs() > (start - i) * lines_per_step
    if is_cut_off or not are_alike(row, first) { positions.push(row.position) }
  }

  positions
}

// The step from nearly every row to the next, if there is one.
fn beat_of(rows: [Row]) -> F64? {
  steps = steps_between(rows.map(row => row.reading.angle))
  beat = median(steps)
  odd = steps.count(step => not is_on(beat, step))
  if odd <= most_odd_steps and 4 * odd < steps.size { beat } else { none }
}

// An export rounds its angles, so its steps are seldom exactly equal.
fn is_on(beat: F64, step: F64) -> Bool { (step - beat).abs() < beat / 10.0 }

fn distance(a: Row, b: Row) -> F64 { (a.reading.angle - b.reading.angle).abs() }
