// Guesses where stripping has taken away a twin that wasn't there.
import ./noise { noise_in_range }
import ./scan { Scan }

// A reading is low if it's more than this many times the noise below zero.
const low_sigmas = 3.0

spec fn was_dug(scan: Scan, before: [F64], after: [F64], sigma: F64, i: Int) -> Bool {
  if not (0 <= i < min(before.size, after.size)) { return false }
  low = -3.0 * max(sigma, noise_in_range(scan, i))
  after[i] < low and not (before[i] < low)
}

// A reading and the next two are in one range, and were all dug.
spec fn starts_hole(scan: Scan, before: [F64], after: [F64], sigma: F64, first: Int) -> Bool {
  0 <= first < scan.ranges.size - 2
    and scan.ranges[first] == scan.ranges[first + 1] == scan.ranges[first + 2]
    and was_dug(scan, before, after, sigma, first)
    and was_dug(scan, before, after, sigma, first + 1)
    and was_dug(scan, before, after, sigma, first + 2)
}

pub spec fn is_in_hole(scan: Scan, before: [F64], after: [F64], sigma: F64, position: Int) -> Bool {
  starts_hole(scan, before, after, sigma, position - 2)
    or starts_hole(scan, before, after, sigma, position - 1)
    or starts_hole(scan, before, after, sigma, position)
}

// The position of the deepest reading in any hole, or of the first of them on a tie. `before` and
// `after` are the signal on each side of the step.
pub fn deepest_hole(scan: Scan, before: [F64], after: [F64], sigma: F64) -> Int? {
  require before.size == after.size == scan.counts.size

  claim if result is some(found) { is_in_hole(scan, before, after, sigma, found) }
  claim every i in 0..after.size {
    if is_in_hole(scan, before, after, sigma, i) {
      result is some(found)
        and (after[found] < after[i] or (after[found] == after[i] and found <= i))
    }
  }

  readings_in_holes(scan, before, after, sigma).min_by(i => after[i])
}

fn readings_in_holes(scan: Scan, before: [F64], after: [F64], sigma: F64) -> List<Int> {
  require before.size == after.size == scan.counts.size

  claim every i: Int { result.has(i) == is_in_hole(scan, before, after, sigma, i) }
  claim result.is_sorted()

  dug = List.filled_by(after.size, i => is_dug(scan, i, before[i], after[i], sigma))
  var found = List<Int>()
  for i in 0..dug.size {
    invariant every seen: Int {
      found.has(seen) == (seen < i and is_in_hole(scan, before, after, sigma, seen))
    }

    // A hole of any length is made of runs of three.
    if starts_three(dug, scan.ranges, i - 2)
        or starts_three(dug, scan.ranges, i - 1)
        or starts_three(dug, scan.ranges, i) {
      found.push(i)
    }
  }

  found
}

fn is_dug(scan: Scan, position: Int, before: F64, after: F64, sigma: F64) -> Bool {
  spec limit = -3.0 * max(sigma, noise_in_range(scan, position))
  claim result == (after < limit and not (before < limit))

  // Few readings get past σ, and this saves measuring the noise at the rest.
  if not (after < -low_sigmas * sigma) { return false }

  low = -low_sigmas * max(sigma, noise_in_range(scan, position))
  after < low and not (before < low)
}

fn starts_three(dug: [Bool], ranges: [Int], first: Int) -> Bool {
  0 <= first < dug.size - 2
    and dug[first]
    and dug[first + 1]
    and dug[first + 2]
    and ranges[first] == ranges[first + 2]
}
