// Finds the summits of a signal, and measures each one as a candidate for the peak table.
import ./peaks { Peak, degrees }
import ./scan { median }

// From a crest to a trough, noise spans about this many times its σ.
const ripple_sigmas = 7.0

// `noise_near` gives the signal's σ around a reading.
pub fn find_candidates(
  angles: [F64],
  counts: [F64],
  threshold: F64,
  noise_near: fn(Int) -> F64,
) -> List<Peak> {
  prominence = prominences(counts)
  usual = median(counts)
  var tops = List<Int>()
  for i, count in counts {
    if count <= threshold or prominence[i] <= threshold { continue }

    // Counts scatter most on a strong peak, where a ripple can outgrow the threshold. Reporting it
    // would list that peak twice.
    is_on_a_hill = count - prominence[i] > usual
    is_ripple = is_on_a_hill and prominence[i] < ripple_sigmas * noise_near(i)
    if not is_ripple { tops.push(i) }
  }

  // Each summit is measured only as far as the lowest points between it and its neighbours.
  stops = [0] + tops + [counts.size - 1]
  valleys = List.filled_by(tops.size + 1, i => lowest_between(counts, stops[i], stops[i + 1]))
  List.filled_by(tops.size, i => {
    (start, end) = (valleys[i], valleys[i + 1] + 1)
    hill = Hill { angles: angles[start..end], counts: counts[start..end], top: tops[i] - start }
    hill.measure(prominence[tops[i]], usual, start)
  })
}

// Each reading's prominence, which is zero unless it's a summit. Of two equal summits the earlier
// counts as the taller, or else a peak with a notch in its top would be found twice.
fn prominences(counts: [F64]) -> List<F64> {
  left = lows_since_taller(counts, (earlier, count) => earlier >= count)
  right = lows_since_taller(counts.reversed(), (later, count) => later > count).reversed()
  List.filled_by(counts.size, i => counts[i] - max(left[i], right[i]))
}

// For each reading, the lowest count since the last one that was taller.
fn lows_since_taller(counts: [F64], is_taller: fn(F64, F64) -> Bool) -> List<F64> {
  var lows = List<F64>(), unbeaten = List<Int>()
  for i, count in counts {
    var low = count
    while unbeaten.last() is some(rival) and not is_taller(counts[rival], count) {
      low = min(low, lows[rival])
      _ = unbeaten.pop()
    }

    lows.push(low)
    unbeaten.push(i)
  }

  lows
}

fn lowest_between(counts: [F64], first: Int, last: Int) -> Int {
  var lowest = first
  for i in first..=last {
    if counts[i] < counts[lowest] { lowest = i }
  }

  lowest
}

// The readings from one valley to the next.
type Hill { angles: [F64], counts: [F64], top: Int }

// `usual` is the signal's usual level, and `start` is the hill's position in the whole scan.
fn Hill.measure(self, prominence: F64, usual: F64, start: Int) -> Peak {
  height = @counts[@top]
  (first, last) = @span_above(max(min(usual, height - prominence), 0.0))
  Peak {
    angle: degrees(@centre()),
    height,
    prominence,
    width: @width_at(height / 2.0),
    first: start + first,
    last: start + last,
  }
}

// The first and last of the readings around the top that stay above `level`.
fn Hill.span_above(self, level: F64) -> (Int, Int) {
  var first = @top, last = @top
  while first > 0 and @counts[first - 1] > level { first -= 1 }
  while last < @counts.size - 1 and @counts[last + 1] > level { last += 1 }
  (first, last)
}

// The centre of mass of the hill's upper half, which is steadier than its single highest reading.
fn Hill.centre(self) -> F64 {
  foot = max(0.0, max(@counts[0], @counts[@counts.size - 1]))
  level = (foot + @counts[@top]) / 2.0
  (first, last) = @span_above(level)
  var mass = 0.0, moment = 0.0
  for i in first..=last {
    mass += @counts[i] - level
    moment += (@counts[i] - level) * @angles[i]
  }

  if mass > 0.0 { moment / mass } else { @angles[@top] }
}

fn Hill.width_at(self, level: F64) -> F64? {
  (first, last) = @span_above(level)
  if first == 0 or last == @counts.size - 1 { return none }
  @crossing(last, last + 1, level) - @crossing(first, first - 1, level)
}

// The angle at which the line from one reading to another passes through `level`.
fn Hill.crossing(self, above: Int, below: Int, level: F64) -> F64 {
  share = (@counts[above] - level) / (@counts[above] - @counts[below])
  @angles[above] + share * (@angles[below] - @angles[above])
}
