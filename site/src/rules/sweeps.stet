// Traces the sweeps among an export's entries, and says how each entry stands to them. An
// instrument sweeps steadily through its angles, and writes each reading in the same way.
import ./entries { Entry, Punctuation, finest_step, punctuation }
import ./maths { commonest, median, steps_between }
import ./scan { fewest_readings, most_steps_apart }

// A sweep's next reading is looked for within this many stops.
const lookahead = 8

// The weight of a stop that's punctuated just as most are.
const full_weight = 6

// A run of this weight is a scan by itself.
const sweep_weight = full_weight * fewest_readings

// In degrees. Numbers that are this far apart are more likely a header's table than a survey.
const table_step = 1.0

// Entries that come together, with the same angle and punctuation, stand or fall as one stop.
pub data Stop { angle: F64, punctuation: Punctuation, is_grouped: Bool, positions: List<Int> }

// A stop has the first of these that's true of it.
pub type Standing =
  // A survey is a steady sweep whose steps are over twice the usual one. If a close-up has more
  // readings, the usual step is too fine to judge the survey by.
  | in_a_survey
  // No stop near it is a step away.
  | alone
  // A heavier run leaves it out.
  | passed_over
  | in_a_sweep
  // Its run is short, as a log of temperatures is, and competes with a sweep for its angles.
  | intruding
  // Its run is short, and lies outside the sweeps that the export has.
  | in_a_short_range
  // Its run is short, but the export has no sweep at all.
  | in_a_short_scan

// `swept` has the sweeps' angles in rising order, and `surveyed` has the surveys' positions.
pub type Sweeps { layout: Layout, swept: List<F64>, surveyed: Set<Int> }

// Returns none if there's only one angle.
pub fn sweeps_among(entries: [Entry]) -> Sweeps? {
  stops = stops_of(entries)
  by_angle = stops.sorted_by(stop => stop.angle)
  distinct = by_angle.chunks_by(stop => stop.angle)
  gaps = steps_between(distinct.map(same => same[0].angle)).filter(it => it >= finest_step)

  // Sweeps that almost coincide leave gaps that are much smaller than their step.
  step = max(median(gaps), steady_step(stops) else 0.0)
  if step == 0.0 { return none }

  far = most_steps_apart * step
  styles = distinct.map(same => same[0].punctuation)
  usual = commonest(styles) else panic("a step needs two stops")
  surveyed = in_surveys(stops, usual, step)

  // The entries' order tells nothing unless sweeps take in most of them, a step at a time. A
  // spreadsheet may have sorted them by their counts.
  as_written = Layout(stops, usual, far)
  swept = as_written.swept_angles()
  is_in_order = 3 * swept.size >= 2 * styles.count(style => style == usual)
    and median(steps_between(swept)) < 1.5 * step
  if is_in_order {
    return Sweeps { layout: as_written, swept: swept.sorted(), surveyed }
  }

  as_sorted = Layout(by_angle, usual, far)
  Sweeps { swept: as_sorted.swept_angles(), layout: as_sorted, surveyed }
}

pub fn Sweeps.stops(self) -> [Stop] { @layout.stops }

pub fn Sweeps.standing(self, i: Int) -> Standing {
  stop = @layout.stops[i]
  if @surveyed.has(stop.positions[0]) { return :in_a_survey }
  if @layout.is_alone(i) { return :alone }
  if @layout.is_passed_over(i) { return :passed_over }
  if @layout.is_in_a_sweep(i) { return :in_a_sweep }
  if @covers(stop.angle) { return :intruding }
  if @swept.is_empty() { :in_a_short_scan } else { :in_a_short_range }
}

fn Sweeps.covers(self, angle: F64) -> Bool {
  below = @swept.get(@swept.partition_point(it => it <= angle) - 1) else return false
  above = @swept.get(@swept.partition_point(it => it < angle)) else return false
  above - below <= @layout.far
}

// The positions of the entries in surveys. `stops` are in the order they were written.
fn in_surveys(stops: [Stop], usual: Punctuation, usual_step: F64) -> Set<Int> {
  var positions = List<Int>(), first = 0
  for end in 2..=stops.size {
    if end < stops.size and repeated_step(stops, end) is not none { continue }
    series = stops[first..end]
    step = (series[1].angle - series[0].angle).abs()
    if 2.0 * usual_step < step < table_step and series.sum(it => it.weight(usual)) >= sweep_weight {
      positions += series.flat_map(stop => stop.positions)
    }

    first = end - 1
  }

  Set.of(positions)
}

// The usual step from one stop to the next, unless chatter or a shuffle has upset most of them.
fn steady_step(stops: [Stop]) -> F64? {
  var steady = List<F64>()
  for i in 2..stops.size {
    if repeated_step(stops, i) is some(step) { steady.push(step) }
  }

  if 2 * steady.size > stops.size { median(steady) } else { none }
}

// The step up to a stop, if it's much the same as the one before.
fn repeated_step(stops: [Stop], i: Int) -> F64? {
  (last, next) = (stops[i - 1].angle - stops[i - 2].angle, stops[i].angle - stops[i - 1].angle)
  if (next - last).abs() < last.abs() / 10.0 { next.abs() } else { none }
}

fn stops_of(entries: [Entry]) -> List<Stop> {
  var stops = List<Stop>()
  for entry in entries {
    (angle, is_grouped) = (entry.reading.angle, entry.gaps_in_count > 0)
    var marks = punctuation(entry.text)
    marks.gaps -= entry.gaps_in_count
    if edit stops.last() is some(last)
        and last.angle == angle
        and last.punctuation == marks
        and last.is_grouped == is_grouped {
      last.positions.push(entry.position)
    } else {
      stops.push(Stop { angle, punctuation: marks, is_grouped, positions: [entry.position] })
    }
  }

  stops
}

// A line that only lacks some usual marks may be a reading whose "40.00" was trimmed to "40".
fn weight_of(marks: Punctuation, usual: Punctuation) -> Int {
  if marks == usual { return full_weight }
  has_extra = marks.gaps > usual.gaps
    or marks.points > usual.points
    or marks.commas > usual.commas
    or marks.others > usual.others
  if has_extra { full_weight - 4 } else { full_weight - 2 }
}

// "20.00 40 100" may be a header's three numbers, so it gives way to "20.00 312". It still
// outweighs "20 30".
fn Stop.weight(self, usual: Punctuation) -> Int {
  weight_of(@punctuation, usual) - if @is_grouped { 1 } else { 0 }
}

// A series of stops whose angles move one way in small steps. It weighs as much as its stops
// together.
type Run { first: Int, last: Int, weight: Int }

// The heaviest rising run through each stop.
fn rising_runs(angles: [F64], weights: [Int], far: F64) -> List<Run> {
  ending = runs_ending(angles, weights, far)
  mirrored = runs_ending(angles.reversed().map(angle => -angle), weights.reversed(), far)
  end = angles.size - 1
  List.filled_by(angles.size, i => Run {
    first: ending[i].first,
    last: end - mirrored[end - i].first,
    weight: ending[i].weight + mirrored[end - i].weight - weights[i],
  })
}

// The heaviest rising run that ends at each stop.
fn runs_ending(angles: [F64], weights: [Int], far: F64) -> List<Run> {
  var runs = List<Run>()
  for i, angle in angles {
    var first = i, weight = 0
    for earlier in max(i - lookahead, 0)..i {
      run = runs[earlier]
      is_one_step = finest_step <= angle - angles[earlier] <= far
      if is_one_step and run.weight > weight { (first, weight) = (run.first, run.weight) }
    }

    runs.push(Run { first, last: i, weight: weight + weights[i] })
  }

  runs
}

// Stops in some order, with the run that each fits best. A run's steps are no longer than `far`.
type Layout { stops: List<Stop>, far: F64, runs: List<Run> }

fn Layout.new(take stops: List<Stop>, usual: Punctuation, far: F64) -> Layout {
  weights = stops.map(stop => stop.weight(usual))
  rising = rising_runs(stops.map(stop => stop.angle), weights, far)
  falling = rising_runs(stops.map(stop => -stop.angle), weights, far)
  runs = List.filled_by(stops.size, i => {
    if fit(rising, i) >= fit(falling, i) { rising[i] } else { falling[i] }
  })

  Layout { stops, far, runs }
}

// Where a sweep turns round, a stop could join either leg. It belongs to the one that it shares
// with the stop beside it, even if the other is heavier.
fn fit(runs: [Run], i: Int) -> (Bool, Int) {
  weight = runs[i].weight
  is_shared = runs.get(i - 1)?.weight == weight or runs.get(i + 1)?.weight == weight
  (is_shared and weight >= sweep_weight, weight)
}

fn Layout.swept_angles(self) -> List<F64> {
  var angles = List<F64>()
  for i, stop in @stops {
    if @is_in_a_sweep(i) and not @is_passed_over(i) { angles.push(stop.angle) }
  }

  angles
}

fn Layout.is_alone(self, i: Int) -> Bool { @runs[i].first == @runs[i].last }

fn Layout.is_in_a_sweep(self, i: Int) -> Bool { @runs[i].weight >= sweep_weight }

// Whether a heavier run leaves a stop out, though it steps across that stop or comes near its
// angle.
fn Layout.is_passed_over(self, i: Int) -> Bool {
  (before, after) = (@heavier_neighbour(i, -1), @heavier_neighbour(i, 1))
  if before is some(a) and after is some(b) and @are_near(a, b) { return true }
  @gives_way(i, before) or @gives_way(i, after)
}

// The closest stop on one side that's in a heavier run.
fn Layout.heavier_neighbour(self, i: Int, side: Int) -> Int? {
  for distance in 1..=lookahead {
    other = i + side * distance
    if (try @runs.get(other)).weight > @runs[i].weight { return other }
  }

  none
}

// One sweep doesn't give way to the next, unless they share an end, which makes it a detour.
fn Layout.gives_way(self, i: Int, heavier: Int?) -> Bool {
  other = heavier else return false
  is_detour = @runs[i].first == @runs[other].first or @runs[i].last == @runs[other].last
  @are_near(i, other) and (is_detour or not @is_in_a_sweep(i))
}

fn Layout.are_near(self, a: Int, b: Int) -> Bool {
  (@stops[a].angle - @stops[b].angle).abs() <= @far
}
