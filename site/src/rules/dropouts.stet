// Tells the zeros that an instrument writes while its beam is off from those of a weak scan.
import ./maths { median }
import ./noise { noise_level, smallest_change }

// Zeros are judged by this many readings on each side. Any with fewer between them go together.
const side_size = 5

// A scan's grain is the smallest change from one count to the next, which is at least what a photon
// adds. Where this many photons are due, chance gives a zero about once in three million readings.
// `Scan.photon` is no use here, since only a scan that's mostly zeros has one.
const fewest_grains = 15.0

// A scan whose counts were rescaled one by one has next to no grain, but it does show its noise.
const least_sigmas = 3.0

// The positions of the zeros that aren't readings. `counts` are in the order they were written.
pub fn dropouts(counts: [F64]) -> List<Int> {
  claim every position in result { counts.get(position) == some(0.0) }

  if not counts.has(0.0) { return [] }
  grain = smallest_change(counts) else return []
  least = max(fewest_grains * grain, least_sigmas * noise_level(counts))

  // If most counts are zero, those that come between zeros are lone photons, and not the beam.
  may_flicker = 2 * counts.count(it => it == 0.0) <= counts.size
  var found = List<Int>(), zeros = List<Int>()
  for i, count in counts {
    invariant every position in zeros { counts.get(position) == some(0.0) }

    if count != 0.0 { continue }
    zeros.push(i)
    after = counts[i + 1..min(i + 1 + side_size, counts.size)]
    if after.has(0.0) { continue }

    first = zeros[0]
    before = counts[max(first - side_size, 0)..first].reversed()
    is_dropout = falls_at_once(before, least)
      and falls_at_once(after, least)
      and counts[first..i].all(it => it == 0.0 or (may_flicker and it >= least))
    if is_dropout { found.extend(zeros) }
    zeros.clear()
  }

  found
}

// `side` runs away from the zeros, and is empty if they reach the export's end. A calculated peak
// that stands on nothing can start high, but it then rises far more steeply than a measured one.
fn falls_at_once(side: [F64], least: F64) -> Bool {
  nearest = side.first() else return true
  side.all(count => count >= least) and 10.0 * nearest >= median(side)
}
