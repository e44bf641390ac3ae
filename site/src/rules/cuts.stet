// Guesses where spike removal has cut the top off a real peak. A spike rises straight from the
// background, but a peak's top stands on its flanks.
import ./maths { median }
import ./noise { noise_in_range }
import ./scan { Scan }

// The background at a cut is the median of the raw counts within this many readings of its top.
const level_reach = 10

// A flank stands more than this many times the noise above that.
const flank_sigmas = 3.0

pub data Cut { first: Int, last: Int }

// The readings from `first` to `last` were all lowered, and the one on each side wasn't.
pub spec fn is_cut(raw: [F64], despiked: [F64], cut: Cut) -> Bool {
  0 <= cut.first <= cut.last < min(raw.size, despiked.size)
    and (every i in cut.first..=cut.last { despiked[i] < raw[i] })
    and not is_lowered(raw, despiked, cut.first - 1)
    and not is_lowered(raw, despiked, cut.last + 1)
}

pub fn suspect_cuts(scan: Scan, despiked: [F64]) -> List<Cut> {
  require despiked.size == scan.counts.size

  // Every suspect cut is listed, once, and nothing else is.
  claim every cut: Cut {
    result.has(cut) == (is_cut(scan.counts, despiked, cut) and is_suspect(scan, cut))
  }

  claim every i in 1..result.size { result[i - 1].last < result[i].last }

  cuts_in(scan.counts, despiked).filter(cut => is_suspect(scan, cut))
}

fn cuts_in(raw: [F64], despiked: [F64]) -> List<Cut> {
  require despiked.size == raw.size

  claim every cut: Cut { result.has(cut) == is_cut(raw, despiked, cut) }
  claim every later in 0..result.size {
    every earlier in 0..later { result[earlier].last < result[later].last }
  }

  var cuts = List<Cut>(), first = 0
  for i in 0..raw.size {
    invariant 0 <= first <= i and not is_lowered(raw, despiked, first - 1)
    invariant every seen in first..i { despiked[seen] < raw[seen] }
    invariant every cut: Cut {
      cuts.has(cut) == (is_cut(raw, despiked, cut) and cut.last < i)
    }

    if not is_lowered(raw, despiked, i) {
      first = i + 1
    } else if not is_lowered(raw, despiked, i + 1) {
      cuts.push(Cut { first, last: i })
    }
  }

  cuts
}

fn is_lowered(raw: [F64], despiked: [F64], position: Int) -> Bool {
  0 <= position < raw.size and despiked[position] < raw[position]
}

pub fn is_suspect(scan: Scan, cut: Cut) -> Bool {
  (raw, before, after) = (scan.counts[..], cut.first - 1, cut.last + 1)
  if before < 0 or after >= raw.size or scan.ranges[before] != scan.ranges[after] { return false }

  top = cut.positions().max_by(i => raw[i]) else panic("a cut has a reading")
  rise = min(raw[before], raw[after]) - median(scan.counts_near(top, level_reach))
  rise > flank_sigmas * noise_in_range(scan, top)
}

fn Cut.positions(self) -> List<Int> { List.filled_by(@last - @first + 1, i => @first + i) }

// The angle of the reading in these cuts that lost most. Of several, it's the lowest.
pub fn worst_cut_angle(scan: Scan, despiked: [F64], cuts: [Cut]) -> F64? {
  worst = try cuts.flat_map(cut => cut.positions()).max_by(i => scan.counts[i] - despiked[i])
  scan.angles[worst]
}
