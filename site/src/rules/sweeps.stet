// Tells the readings from chatter that looks like one, such as "40 30" for the tube's kV and mA.
// An instrument sweeps steadily through its angles, and writes each reading in the same way.
import ./beat
import ./maths { commonest, median, steps_between }
import ./scan { Reading, fewest_readings, most_steps_apart }

// No goniometer tells apart two angles that are closer than this many degrees.
pub const finest_step = 1e-6

// A sweep's next reading is looked for within this many stops.
const lookahead = 8

// The weight of a stop that's punctuated just as most are.
const full_weight = 6

// A run of this weight is a scan by itself.
const sweep_weight = full_weight * fewest_readings

// In degrees. Numbers that are this far apart are more likely a header's table than a survey.
const table_step = 1.0

// In ångströms. No X-ray tube's is longer.
const longest_wavelength = 3.0

// An entry is a line that could be a reading, with its position among the lines. Its count has gaps
// if spaces group its thousands as well as parting its columns.
pub data Entry { position: Int, text: Text, reading: Reading, gaps_in_count: Int = 0 }

// Entries that come together, with the same angle and punctuation, stand or fall as one stop.
type Stop { angle: F64, punctuation: Punctuation, is_grouped: Bool, positions: List<Int> }

// Returns the positions of the entries that aren't part of a sweep.
pub fn strays(entries: [Entry]) -> List<Int> {
  var positions = out_of_turn(entries)
  positions += beat.squeezed_in(without(entries, positions))
  positions + beat.at_the_ends(without(entries, positions))
}

fn without(entries: [Entry], positions: [Int]) -> List<Entry> {
  unwanted = Set.of(positions)
  entries.filter(entry => not unwanted.has(entry.position))
}

fn out_of_turn(entries: [Entry]) -> List<Int> {
  // Most exports are one unbroken sweep, and this saves weighing their runs.
  if is_one_sweep(entries.map(entry => entry.reading.angle)) {
    []
  } else {
    strays_by_weight(entries)
  }
}

fn is_one_sweep(angles: [F64]) -> Bool {
  if angles.size < 2 or not angles.is_sorted() { return false }
  steps = steps_between(angles)
  far = most_steps_apart * median(steps)
  steps.all(step => finest_step <= step <= far)
}

fn strays_by_weight(entries: [Entry]) -> List<Int> {
  stops = stops_of(entries)
  by_angle = stops.sorted_by(stop => stop.angle)
  distinct = by_angle.chunks_by(stop => stop.angle)
  gaps = steps_between(distinct.map(same => same[0].angle)).filter(it => it >= finest_step)

  // Sweeps that almost coincide leave gaps that are much smaller than their step.
  step = max(median(gaps), steady_step(stops) else 0.0)
  if step == 0.0 { return [] }  // With only one angle, there's no sweep to stray from.

  far = most_steps_apart * step
  styles = distinct.map(same => same[0].punctuation)
  usual = commonest(styles) else panic("a step needs two stops")

  // The entries' order tells nothing unless sweeps take in most of them, a step at a time. A
  // spreadsheet may have sorted them by their counts.
  as_written = Layout(stops, usual, far)
  swept = as_written.swept_angles()
  is_in_order = 3 * swept.size >= 2 * styles.count(style => style == usual)
    and median(steps_between(swept)) < 1.5 * step
  found = if is_in_order { as_written.strays() } else { Layout(by_angle, usual, far).strays() }

  // If a close-up has more readings than its survey, the usual step is too fine to judge both.
  surveyed = in_surveys(stops, usual, step)
  found.filter(position => not surveyed.has(position))
}

// The positions of the entries in steady sweeps whose steps are over twice the usual one.
fn in_surveys(stops: [Stop], usual: Punctuation, usual_step: F64) -> Set<Int> {
  var positions = List<Int>(), first = 0
  for end in 2..=stops.size {
    if end < stops.size and repeated_step(stops, end) is not none { continue }
    series = stops[first..end]
    step = (series[1].angle - series[0].angle).abs()
    if 2.0 * usual_step < step < table_step and series.sum(it => it.weight(usual)) >= sweep_weight {
      positions += series.flat_map(stop => stop.positions)
    }

    first = end - 1
  }

  Set.of(positions)
}

// The usual step from one stop to the next, unless chatter or a shuffle has upset most of them.
fn steady_step(stops: [Stop]) -> F64? {
  var steady = List<F64>()
  for i in 2..stops.size {
    if repeated_step(stops, i) is some(step) { steady.push(step) }
  }

  if 2 * steady.size > stops.size { median(steady) } else { none }
}

// The step up to a stop, if it's much the same as the one before.
fn repeated_step(stops: [Stop], i: Int) -> F64? {
  (last, next) = (stops[i - 1].angle - stops[i - 2].angle, stops[i].angle - stops[i - 1].angle)
  if (next - last).abs() < last.abs() / 10.0 { next.abs() } else { none }
}

fn stops_of(entries: [Entry]) -> List<Stop> {
  var stops = List<Stop>()
  for entry in entries {
    (angle, is_grouped) = (entry.reading.angle, entry.gaps_in_count > 0)
    var marks = punctuation(entry.text)
    marks.gaps -= entry.gaps_in_count
    if edit stops.last() is some(last)
        and last.angle == angle
        and last.punctuation == marks
        and last.is_grouped == is_grouped {
      last.positions.push(entry.position)
    } else {
      stops.push(Stop { angle, punctuation: marks, is_grouped, positions: [entry.position] })
    }
  }

  stops
}

// What a line has besides its digits. A stretch of blanks is one gap.
type Punctuation { gaps: Int = 0, points: Int = 0, commas: Int = 0, others: Int = 0 }

fn punctuation(line: Str) -> Punctuation {
  var marks = Punctuation {}, is_in_gap = false
  for byte in line.trim().bytes {
    match byte {
      '0'..='9' => {}
      '.' => marks.points += 1
      ',' => marks.commas += 1
      ' ' | '\t' => if not is_in_gap { marks.gaps += 1 }
      else => marks.others += 1
    }

    is_in_gap = byte is ' ' | '\t'
  }

  marks
}

pub fn are_alike(a: Entry, b: Entry) -> Bool { punctuation(a.text) == punctuation(b.text) }

// A line that only lacks some usual marks may be a reading whose "40.00" was trimmed to "40".
fn Punctuation.weight(self, usual: Punctuation) -> Int {
  if self == usual { return full_weight }
  has_extra =
    @gaps > usual.gaps or @points > usual.points or @commas > usual.commas or @others > usual.others
  if has_extra { full_weight - 4 } else { full_weight - 2 }
}

// "20.00 40 100" may be a header's three numbers, so it gives way to "20.00 312". It still
// outweighs "20 30".
fn Stop.weight(self, usual: Punctuation) -> Int {
  @punctuation.weight(usual) - if @is_grouped { 1 } else { 0 }
}

// A series of stops whose angles move one way in small steps. It weighs as much as its stops
// together.
type Run { first: Int, last: Int, weight: Int }

// The heaviest rising run through each stop.
fn rising_runs(angles: [F64], weights: [Int], far: F64) -> List<Run> {
  ending = runs_ending(angles, weights, far)
  mirrored = runs_ending(angles.reversed().map(angle => -angle), weights.reversed(), far)
  end = angles.size - 1
  List.filled_by(angles.size, i => Run {
    first: ending[i].first,
    last: end - mirrored[end - i].first,
    weight: ending[i].weight + mirrored[end - i].weight - weights[i],
  })
}

// The heaviest rising run that ends at each stop.
fn runs_ending(angles: [F64], weights: [Int], far: F64) -> List<Run> {
  var runs = List<Run>()
  for i, angle in angles {
    var first = i, weight = 0
    for earlier in max(i - lookahead, 0)..i {
      run = runs[earlier]
      is_one_step = finest_step <= angle - angles[earlier] <= far
      if is_one_step and run.weight > weight { (first, weight) = (run.first, run.weight) }
    }

    runs.push(Run { first, last: i, weight: weight + weights[i] })
  }

  runs
}

// `runs` has the run that each stop fits best.
type Layout { stops: [Stop], far: F64, runs: List<Run> }

fn Layout.new(stops: [Stop], usual: Punctuation, far: F64) -> Layout {
  weights = stops.map(stop => stop.weight(usual))
  rising = rising_runs(stops.map(stop => stop.angle), weights, far)
  falling = rising_runs(stops.map(stop => -stop.angle), weights, far)
  runs = List.filled_by(stops.size, i => {
    if fit(rising, i) >= fit(falling, i) { rising[i] } else { falling[i] }
  })

  Layout { stops, far, runs }
}

// Where a sweep turns round, a stop could join either leg. It belongs to the one that it shares
// with the stop beside it, even if the other is heavier.
fn fit(runs: [Run], i: Int) -> (Bool, Int) {
  weight = runs[i].weight
  is_shared = runs.get(i - 1)?.weight == weight or runs.get(i + 1)?.weight == weight
  (is_shared and weight >= sweep_weight, weight)
}

fn Layout.strays(self) -> List<Int> {
  swept = @swept_angles().sorted()
  var positions = List<Int>()
  for i, stop in @stops {
    is_alone = @runs[i].first == @runs[i].last

    // A short run, such as a log of temperatures, mustn't compete with a sweep for its angles.
    intrudes = not @is_in_a_sweep(i) and @is_covered(stop.angle, swept)

    // A header's Kα₁ and Kα₂ are close enough to each other to pass for a short range.
    is_wavelength = stop.angle <= longest_wavelength and not (@is_in_a_sweep(i) or swept.is_empty())
    if is_alone or intrudes or is_wavelength or @is_passed_over(i) {
      positions.extend(stop.positions)
    }
  }

  positions
}

fn Layout.swept_angles(self) -> List<F64> {
  var angles = List<F64>()
  for i, stop in @stops {
    if @is_in_a_sweep(i) and not @is_passed_over(i) { angles.push(stop.angle) }
  }

  angles
}

fn Layout.is_in_a_sweep(self, i: Int) -> Bool { @runs[i].weight >= sweep_weight }

// `swept` has to be sorted.
fn Layout.is_covered(self, angle: F64, swept: [F64]) -> Bool {
  below = swept.get(swept.partition_point(it => it <= angle) - 1) else return false
  above = swept.get(swept.partition_point(it => it < angle)) else return false
  above - below <= @far
}

// Whether a heavier run leaves a stop out, though it steps across that stop or comes near its
// angle.
fn Layout.is_passed_over(self, i: Int) -> Bool {
  (before, after) = (@heavier_neighbour(i, -1), @heavier_neighbour(i, 1))
  if before is some(a) and after is some(b) and @are_near(a, b) { return true }
  @gives_way(i, before) or @gives_way(i, after)
}

// The closest stop on one side that's in a heavier run.
fn Layout.heavier_neighbour(self, i: Int, side: Int) -> Int? {
  for distance in 1..=lookahead {
    other = i + side * distance
    if (try @runs.get(other)).weight > @runs[i].weight { return other }
  }

  none
}

// One sweep doesn't give way to the next, unless they share an end, which makes it a detour.
fn Layout.gives_way(self, i: Int, heavier: Int?) -> Bool {
  other = heavier else return false
  is_detour = @runs[i].first == @runs[other].first or @runs[i].last == @runs[other].last
  @are_near(i, other) and (is_detour or not @is_in_a_sweep(i))
}

fn Layout.are_near(self, a: Int, b: Int) -> Bool {
  (@stops[a].angle - @stops[b].angle).abs() <= @far
}
