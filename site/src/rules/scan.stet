// A scan as the instrument measured it.
import ./maths { median, steps_between }

// With fewer readings there's no telling a peak from noise.
pub const fewest_readings = 10

// Angles that are more than this many usual steps apart aren't neighbours.
pub const most_steps_apart = 20.0

// In degrees. Sweeps that almost coincide make the usual step so tiny that it can't tell a gap.
const narrowest_gap = 0.25

// A count has to stand alone this often to be taken for one photon.
const fewest_lone_photons = 5

// `angle` is 2θ, in degrees.
pub data Reading { angle: F64, counts: F64 }

// Other files can read these fields but can't write them, and nothing here edits a Scan. That's
// what keeps the raw counts raw.
pub type Scan {
  pub readonly angles: List<F64>,
  pub readonly counts: List<F64>,
  // A scan may leave out some angles, and those gaps part it into ranges. This numbers the range
  // that each reading is in.
  pub readonly ranges: List<Int>,
  // What one photon is written as, if the scan is weak enough to show that as its smallest count.
  pub readonly photon: F64?,
}
  claim @angles.size == @counts.size and @angles.size >= fewest_readings
  claim every i in 1..@angles.size { @angles[i - 1] < @angles[i] }
  claim every angle in @angles { not angle.is_nan() }
  claim @ranges.size == @angles.size and @ranges.is_sorted()

// Returns none unless there are enough readings, and their angles rise.
pub fn Scan.from_readings(readings: [Reading]) -> Scan? {
  claim (result is not none) == (readings.size >= fewest_readings and is_rising(readings))
  claim if result is some(scan) {
    scan.counts.size == readings.size and every i, reading in readings {
      identical(scan.angles[i], reading.angle) and identical(scan.counts[i], reading.counts)
    }
  }

  // A new range starts just where a reading is over twenty usual steps, and 0.25°, from the last.
  claim if result is some(scan) {
    every i in 1..scan.ranges.size {
      (scan.ranges[i] != scan.ranges[i - 1])
        == (scan.angles[i] - scan.angles[i - 1] > max(20.0 * scan.step(), 0.25))
    }
  }

  if readings.size < fewest_readings or not is_rising(readings) { return none }
  angles = readings.map(it => it.angle)
  far = max(most_steps_apart * median(steps_between(angles)), narrowest_gap)
  counts = readings.map(it => it.counts)
  Scan { angles, counts, ranges: range_numbers(angles, far), photon: photon_in(counts) }
}

// A scan with no noise can be mostly zeros too, but its smallest count is at the foot of a peak.
fn photon_in(counts: [F64]) -> F64? {
  if 2 * counts.count(it => it == 0.0) <= counts.size { return none }
  smallest = try counts.filter(it => it > 0.0).min()
  var times_alone = 0
  for i in 1..counts.size - 1 {
    if counts[i - 1] == 0.0 and counts[i] == smallest and counts[i + 1] == 0.0 { times_alone += 1 }
  }

  if times_alone >= fewest_lone_photons { smallest } else { none }
}

fn range_numbers(angles: [F64], far: F64) -> List<Int> {
  claim result.size == max(angles.size, 1) and result.is_sorted()
  claim every i in 1..angles.size {
    (result[i] != result[i - 1]) == (angles[i] - angles[i - 1] > far)
  }

  var numbers: List<Int> = [0]
  for i in 1..angles.size {
    numbers.push(numbers[i - 1] + if angles[i] - angles[i - 1] > far { 1 } else { 0 })
  }

  numbers
}

fn is_rising(readings: [Reading]) -> Bool {
  every i in 1..readings.size { readings[i - 1].angle < readings[i].angle }
}

pub fn Scan.first_angle(self) -> F64 { @angles[0] }

pub fn Scan.last_angle(self) -> F64 { @angles[@angles.size - 1] }

// The usual angle from one reading to the next. A gap in the scan doesn't change it.
pub fn Scan.step(self) -> F64 { median(steps_between(@angles)) }

// The counts within `reach` readings of a position, on its own side of any gap.
pub fn Scan.counts_near(self, position: Int, reach: Size) -> [F64] {
  near(@counts, @ranges, position, reach)
}

// The same, for any signal that has a value for each reading.
pub fn near(values: [F64], ranges: [Int], position: Int, reach: Size) -> [F64] {
  (start, end) = range_around(ranges, position)
  values[max(position - reach, start)..min(position + reach + 1, end)]
}

// The position of the first reading in a reading's range, and the one after its last.
pub fn range_around(ranges: [Int], position: Int) -> (Int, Int) {
  own = ranges[position]
  (ranges.partition_point(range => range < own), ranges.partition_point(range => range <= own))
}

// Gives `filter` the angles and counts of each range in turn, so that it never reaches across a
// gap.
pub fn Scan.by_range(self, counts: [F64], filter: fn([F64], [F64]) -> List<F64>) -> List<F64> {
  claim result.size == counts.size

  var filtered = counts.list(), start = 0
  for same in @ranges.chunks_by(number => number) {
    end = start + same.size
    filtered[start..end].copy_from(filter(@angles[start..end], counts[start..end]))
    start = end
  }

  filtered
}
