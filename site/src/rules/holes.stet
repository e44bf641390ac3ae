// Guesses where stripping has taken away a twin that wasn't there.
import ./noise { noise_in_range }
import ./scan { Scan }

// A reading is low if it's more than this many times the noise below zero.
const low_sigmas = 3.0

// The position of the deepest reading in any hole, or of the first of them on a tie. `before` and
// `after` are the signal on each side of the step.
pub fn deepest_hole(scan: Scan, before: [F64], after: [F64], sigma: F64) -> Int? {
  dug = List.filled_by(after.size, i => is_dug(scan, i, before[i], after[i], sigma))
  var deepest: Int? = none
  for i, level in after {
    // A hole of any length is made of runs of three.
    is_in_hole = any first in i - 2..=i { starts_three(dug, scan.ranges, first) }
    if is_in_hole and (deepest is not some(other) or level < after[other]) { deepest = i }
  }

  deepest
}

fn is_dug(scan: Scan, position: Int, before: F64, after: F64, sigma: F64) -> Bool {
  // Few readings get past σ, and this saves measuring the noise at the rest.
  if not (after < -low_sigmas * sigma) { return false }

  low = -low_sigmas * max(sigma, noise_in_range(scan, position))
  after < low and not (before < low)
}

fn starts_three(dug: [Bool], ranges: [Int], first: Int) -> Bool {
  0 <= first < dug.size - 2
    and dug[first]
    and dug[first + 1]
    and dug[first + 2]
    and ranges[first] == ranges[first + 2]
}
