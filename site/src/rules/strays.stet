// Tells the readings from chatter that looks like one, such as "40 30" for the tube's kV and mA.
// sweeps.stet finds what's out of turn, and beat.stet what comes in turn but is off the beat.
import ./beat
import ./entries { Entry, finest_step }
import ./maths { median, steps_between }
import ./scan { most_steps_apart }
import ./sweeps { Standing, sweeps_among }

// In ångströms. No X-ray tube's is longer.
const longest_wavelength = 3.0

// Returns the positions of the entries that aren't part of a sweep.
pub fn strays(entries: [Entry]) -> List<Int> {
  var positions = out_of_turn(entries)
  positions += beat.squeezed_in(without(entries, positions))
  positions + beat.at_the_ends(without(entries, positions))
}

fn without(entries: [Entry], positions: [Int]) -> List<Entry> {
  unwanted = Set.of(positions)
  entries.filter(entry => not unwanted.has(entry.position))
}

fn out_of_turn(entries: [Entry]) -> List<Int> {
  // Most exports are one unbroken sweep, and this saves weighing their runs.
  if is_one_sweep(entries.map(entry => entry.reading.angle)) {
    []
  } else {
    strays_by_weight(entries)
  }
}

fn is_one_sweep(angles: [F64]) -> Bool {
  if angles.size < 2 or not angles.is_sorted() { return false }
  steps = steps_between(angles)
  far = most_steps_apart * median(steps)
  steps.all(step => finest_step <= step <= far)
}

fn strays_by_weight(entries: [Entry]) -> List<Int> {
  found = sweeps_among(entries) else return []
  var positions = List<Int>()
  for i, stop in found.stops() {
    if is_stray(found.standing(i), stop.angle) { positions.extend(stop.positions) }
  }

  positions
}

fn is_stray(standing: Standing, angle: F64) -> Bool {
  match standing {
    :in_a_sweep | :in_a_survey | :in_a_short_scan => false
    :alone | :passed_over | :intruding => true
    // A header's Kα₁ and Kα₂ are close enough to each other to pass for a short range.
    :in_a_short_range => angle <= longest_wavelength
  }
}
