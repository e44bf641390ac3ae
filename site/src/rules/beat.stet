// Finds chatter that happens to come in turn. A steady sweep has a beat, and a line that's off it
// is only taken for a reading if it's written just as the readings beside it are.
import ./entries { Entry, are_alike }
import ./maths { median, steps_between }
import ./scan { most_steps_apart }

// More odd steps than this come from the instrument or its rounding, and not from chatter.
const most_odd_steps = 8

// The positions of the entries that are between two readings which are just one step apart.
pub fn squeezed_in(entries: [Entry]) -> List<Int> {
  beat = beat_of(entries) else return []
  var positions = List<Int>()
  for i in 1..entries.size - 1 {
    (before, entry, after) = (entries[i - 1], entries[i], entries[i + 1])
    across = distance(before, after)
    is_between = max(distance(before, entry), distance(entry, after)) < across
    if not (is_between and is_on(beat, across)) { continue }
    if not (are_alike(entry, before) or are_alike(entry, after)) { positions.push(entry.position) }
  }

  positions
}

// The positions of the entries that belong to a header or a footer.
pub fn at_the_ends(entries: [Entry]) -> List<Int> {
  beat = beat_of(entries) else return []
  before_the_sweep(entries, beat) + before_the_sweep(entries.reversed(), beat)
}

fn before_the_sweep(entries: [Entry], beat: F64) -> List<Int> {
  var start = 0
  while not is_on(beat, distance(entries[start], entries[start + 1])) { start += 1 }
  first = entries[start]
  lines_per_step = (entries[start + 1].position - first.position).abs()

  var positions = List<Int>()
  for i, entry in entries[..start] {
    // Several entries that are far from the sweep may be a short range of their own.
    if start > 1 and distance(entry, first) > most_steps_apart * beat { continue }
    is_cut_off = (first.position - entry.position).abs() > (start - i) * lines_per_step
    if is_cut_off or not are_alike(entry, first) { positions.push(entry.position) }
  }

  positions
}

// The step from nearly every entry to the next, if there is one.
fn beat_of(entries: [Entry]) -> F64? {
  steps = steps_between(entries.map(entry => entry.reading.angle))
  beat = median(steps)
  odd = steps.count(step => not is_on(beat, step))
  if odd <= most_odd_steps and 4 * odd < steps.size { beat } else { none }
}

// An export rounds its angles, so its steps are seldom exactly equal.
fn is_on(beat: F64, step: F64) -> Bool { (step - beat).abs() < beat / 10.0 }

fn distance(a: Entry, b: Entry) -> F64 { (a.reading.angle - b.reading.angle).abs() }
