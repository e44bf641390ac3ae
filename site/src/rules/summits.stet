// Finds the summits of a signal, and measures each one as a candidate for the peak table.
import ./maths { median }
import ./peaks { Degrees, Peak, degrees }

// From a crest to a trough, noise spans about this many times its σ.
pub const ripple_sigmas = 7.0

// Summits are measured on `counts`, and the dips between them from `crest` down to `floor`.
// `ranges` numbers the range that each reading is in, and no summit is measured beyond its own.
pub data Signal { angles: [F64], ranges: [Int], counts: [F64], crest: [F64], floor: [F64] }

pub spec fn Signal.is_sound(self) -> Bool {
  @angles.size == @counts.size
    and @crest.size == @counts.size
    and @floor.size == @counts.size
    and @ranges.size == @counts.size
    and @ranges.is_sorted()
    and every angle in @angles { not angle.is_nan() }
}

// A peak's figures are those of this signal, at the reading that it calls its top.
pub spec fn is_measured_from(peak: Peak, signal: Signal) -> Bool {
  opaque
  0 <= peak.first <= peak.top <= peak.last < signal.counts.size
    and identical(peak.height, signal.counts[peak.top])
    and is_prominence(peak.prominence, signal, peak.top)
    and any centre: F64 {
      is_in_upper_half(centre, signal, peak.top) and is_rounded(peak.angle, centre)
    }
}

spec fn is_rounded(angle: Degrees, exact: F64) -> Bool {
  Degrees.from_float(exact, :half_even) == some(angle)
}

// The angle is within a stretch of readings around the top, all in one range and over half its
// height.
spec fn is_in_upper_half(angle: F64, signal: Signal, top: Int) -> Bool {
  opaque
  (angles, ranges, counts) = (signal.angles, signal.ranges, signal.counts)
  angles.size == ranges.size == counts.size and 0 <= top < counts.size and any first in 0..=top {
    any last in top..counts.size {
      angles[first] <= angle <= angles[last]
        and ranges[first] == ranges[last]
        and stays_above(counts[top] / 2.0, counts, first, top, last)
    }
  }
}

spec fn stays_above(level: F64, counts: [F64], first: Int, top: Int, last: Int) -> Bool {
  every i, count in counts {
    if first <= i <= last and i != top { count > level }
  }
}

// Prominence is the drop from the top to the bottom of the shallower of its two flanks.
spec fn is_prominence(prominence: F64, signal: Signal, top: Int) -> Bool {
  opaque
  any left: Flank {
    any right: Flank {
      is_flank(left, signal, top, :left)
        and is_flank(right, signal, top, :right)
        and identical(
          prominence,
          signal.crest[top] - max(signal.floor[left.bottom], signal.floor[right.bottom]),
        )
    }
  }
}

type Side = left | right

// A flank runs from a reading to `end`, just short of the first taller one or gap on that side.
type Flank { end: Int, bottom: Int }

spec fn is_flank(flank: Flank, signal: Signal, top: Int, side: Side) -> Bool {
  beyond = if side == :left { flank.end - 1 } else { flank.end + 1 }
  is_flank_so_far(flank, signal, top, side) and not signal.is_under(top, beyond, side)
}

spec fn is_flank_so_far(flank: Flank, signal: Signal, top: Int, side: Side) -> Bool {
  floor = signal.floor
  (first, last) = if side == :left { (flank.end, top) } else { (top, flank.end) }
  0 <= first <= flank.bottom <= last < floor.size and every i in first..=last {
    (i == top or signal.is_under(top, i, side))
      and (floor[flank.bottom] <= floor[i] or floor[i].is_nan())
  }
}

// Whether there's a reading at `other` that could be on one of the flanks of `top`.
fn Signal.is_under(self, top: Int, other: Int, side: Side) -> Bool {
  spec is_in_range = 0 <= other < @counts.size and @ranges.get(other) == @ranges.get(top)
  claim if result { is_in_range }
  claim if is_in_range and @counts.get(top) is some(height) {
    if result { @counts[other] <= height } else { not (@counts[other] < height) }
  }

  0 <= other < @counts.size
    and @ranges[other] == @ranges[top]
    and is_lower(@counts[other], @counts[top], side)
}

// Of two equal summits the earlier counts as the taller, or else a peak with a notch in its top
// would be found twice.
fn is_lower(count: F64, top: F64, side: Side) -> Bool {
  claim if count < top { result }
  claim if result { count <= top }

  if side == :left { count < top } else { count <= top }
}

// `noise_near` gives the signal's σ around a reading.
pub fn find_candidates(signal: Signal, threshold: F64, noise_near: fn(Int) -> F64) -> List<Peak> {
  proved require signal.is_sound()

  claim every peak in result { is_measured_from(peak, signal) }

  // No summit is proposed twice.
  claim every later in 0..result.size {
    every earlier in 0..later { result[earlier].top < result[later].top }
  }

  // None is missed that clears the threshold, and is too prominent to be a ripple.
  claim every i, drop in prominences(signal) {
    if signal.counts[i] > threshold and drop > threshold and drop >= 7.0 * noise_near(i) {
      any peak in result { peak.top == i and identical(peak.prominence, drop) }
    }
  }

  counts = signal.counts
  prominence = prominences(signal)
  usual = signal.usual_levels()
  var tops = List<Int>()
  for i, count in counts {
    invariant every later in 0..tops.size {
      every earlier in 0..later { tops[earlier] < tops[later] }
    }

    invariant every seen in 0..i {
      if counts[seen] > threshold
          and prominence[seen] > threshold
          and prominence[seen] >= 7.0 * noise_near(seen) {
        tops.has(seen)
      }
    }

    if count <= threshold or prominence[i] <= threshold { continue }

    // Counts scatter most on a strong peak, where a ripple can outgrow the threshold. Reporting it
    // would list that peak twice.
    is_on_a_hill = signal.crest[i] - prominence[i] > usual[i]
    is_ripple = is_on_a_hill and prominence[i] < ripple_sigmas * noise_near(i)
    if not is_ripple { tops.push(i) }
  }

  // Each summit is measured only as far as the lowest points between it and its neighbours.
  stops = [0] + tops + [counts.size - 1]
  candidates = List.filled_by(tops.size, i => {
    top = tops[i]
    (start, end) = (signal.valley(top, stops[i]), signal.valley(top, stops[i + 2]))
    Hill { signal, start, top, end }.measure(prominence[top], usual[top])
  })

  prove every i, top in tops {
    candidates[i].top == top and identical(candidates[i].prominence, prominence[top])
  }

  candidates
}

// For each reading, the median of its range.
fn Signal.usual_levels(self) -> List<F64> {
  var levels = List<F64>()
  for same in @ranges.chunks_by(number => number) {
    level = median(@counts[levels.size..levels.size + same.size])
    levels.grow_by(same.size, level)
  }

  levels
}

// Each reading's prominence, which is only above zero for a summit.
pub fn prominences(signal: Signal) -> List<F64> {
  proved require signal.is_sound()

  claim result.size == signal.counts.size
  claim every i, prominence in result { is_prominence(prominence, signal, i) }

  (left, right) = (flanks(signal, :left), flanks(signal, :right))
  List.filled_by(signal.counts.size, i => {
    signal.crest[i] - max(signal.floor[left.bottoms[i]], signal.floor[right.bottoms[i]])
  })
}

// A flank for each reading. In a browser, two lists of numbers are quicker than one of records.
type Flanks { ends: List<Int>, bottoms: List<Int> }

spec fn Flanks.at(self, i: Int) -> Flank {
  require 0 <= i < min(@ends.size, @bottoms.size)

  Flank { end: @ends[i], bottom: @bottoms[i] }
}

// A flank takes in a lower reading's flank whole, which saves walking that again.
fn flanks(signal: Signal, side: Side) -> Flanks {
  proved require signal.is_sound()

  claim result.ends.size == signal.counts.size and result.bottoms.size == signal.counts.size
  claim every i in 0..signal.counts.size { is_flank(result.at(i), signal, i, side) }

  (counts, floor) = (signal.counts, signal.floor)
  var found = Flanks { ends: List.filled(counts.size, 0), bottoms: List.filled(counts.size, 0) }
  outward = if side == :left { -1 } else { 1 }
  for done in 0..counts.size {
    invariant every i in 0..counts.size {
      if (if side == :left { i < done } else { i >= counts.size - done }) {
        is_flank(found.at(i), signal, i, side)
      }
    }

    top = if side == :left { done } else { counts.size - 1 - done }
    var end = top, bottom = top
    while signal.is_under(top, end + outward, side) {
      invariant is_flank_so_far(Flank { end, bottom }, signal, top, side)

      lower = end + outward
      if floor[found.bottoms[lower]] < floor[bottom] or floor[bottom].is_nan() {
        bottom = found.bottoms[lower]
      }

      end = found.ends[lower]
    }

    found.ends[top] = end
    found.bottoms[top] = bottom
  }

  found
}

// The lowest reading between `top` and `limit` that's in top's range. Of several, it's the first.
fn Signal.valley(self, top: Int, limit: Int) -> Int {
  claim @ranges.get(result) == @ranges.get(top)

  var lowest = top
  for i in reverse min(top, limit)..=max(top, limit) {
    if @ranges[i] == @ranges[top] and @counts[i] <= @counts[lowest] { lowest = i }
  }

  lowest
}

// A summit, with the valleys at which it starts and ends.
type Hill { signal: Signal, start: Int, top: Int, end: Int }
  claim @signal.ranges.get(@start) == @signal.ranges.get(@top) == @signal.ranges.get(@end)

// `usual` is the signal's usual level.
fn Hill.measure(self, prominence: F64, usual: F64) -> Peak {
  proved require @signal.is_sound()
  proved require is_prominence(prominence, @signal, @top)

  claim result.top == @top and identical(result.prominence, prominence)
  claim is_measured_from(result, @signal)

  height = @signal.counts[@top]
  (first, last) = @span_above(max(min(usual, @signal.crest[@top] - prominence), 0.0))
  Peak {
    angle: degrees(@centre()),
    height,
    prominence,
    width: @width_at(height / 2.0),
    top: @top,
    first,
    last,
  }
}

// The first and last of the readings around the top that stay above `level`.
fn Hill.span_above(self, level: F64) -> (Int, Int) {
  proved require @signal.is_sound() and 0 <= @top < @signal.counts.size

  claim 0 <= result.0 <= @top <= result.1 < @signal.counts.size
  claim @signal.ranges.get(result.0) == @signal.ranges.get(result.1)
  claim stays_above(level, @signal.counts, result.0, @top, result.1)

  counts = @signal.counts
  var first = @top, last = @top
  while first > @start and counts[first - 1] > level { first -= 1 }
  while last < @end and counts[last + 1] > level { last += 1 }
  (first, last)
}

// The centre of mass of the hill's upper half, which is steadier than its single highest reading.
fn Hill.centre(self) -> F64 {
  proved require @signal.is_sound()

  claim is_in_upper_half(result, @signal, @top)

  (angles, counts) = (@signal.angles, @signal.counts)
  foot = max(0.0, max(counts[@start], counts[@end]))
  level = (foot + counts[@top]) / 2.0
  (first, last) = @span_above(level)
  proof halfway_is_over_half(foot, counts[@top])
  prove stays_above(counts[@top] / 2.0, counts, first, @top, last)

  var mass = 0.0, moment = 0.0
  for i in first..=last {
    // A reading stands for more of the hill where the steps are wider.
    weight = (counts[i] - level) * (angles[min(i + 1, @end)] - angles[max(i - 1, @start)])
    mass += weight
    moment += weight * angles[i]
  }

  // Rounding can put the centre just outside its readings, and a hill with no mass has none.
  centre = moment / mass
  if angles[first] <= centre <= angles[last] { centre } else { angles[@top] }
}

proof fn halfway_is_over_half(foot: F64, height: F64) {
  claim if not (foot < 0.0) { not ((foot + height) / 2.0 < height / 2.0) }
}

fn Hill.width_at(self, level: F64) -> F64? {
  proved require @signal.is_sound() and 0 <= @top < @signal.counts.size

  (first, last) = @span_above(level)
  if first == @start or last == @end { return none }
  @crossing(last, last + 1, level) - @crossing(first, first - 1, level)
}

// The angle at which the line from one reading to another passes through `level`.
fn Hill.crossing(self, above: Int, below: Int, level: F64) -> F64 {
  (angles, counts) = (@signal.angles, @signal.counts)
  share = (counts[above] - level) / (counts[above] - counts[below])
  angles[above] + share * (angles[below] - angles[above])
}
