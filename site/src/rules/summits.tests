import ../testing/shapes { bell }

fn angles(size: Int) -> List<F64> { List.filled_by(size, i => 20.0 + 0.02 * F64(i)) }

fn found_in(counts: [F64], threshold: F64, noise: F64 = 1.0) -> List<Peak> {
  find_candidates(
    Signal {
      angles: angles(counts.size),
      ranges: counts.map(_ => 0),
      counts,
      crest: counts,
      floor: counts,
    },
    threshold,
    _ => noise,
  )
}

test "a peak between two readings is placed and measured" {
  found = found_in(angles(101).map(it => bell(it, 21.007, 0.2, 1000.0)), 50.0)
  expect found.size == 1 and found[0].angle == 21.007
  expect 996.0 < found[0].height < 997.0
  expect 0.199 < (try found[0].width) < 0.202
}

test "a lopsided peak's angle is the centre of mass of its upper half" {
  // Halfway up from its higher foot is 60, so 20.04°, 20.06° and 20.08° weigh 40, 30 and 30.
  [peak] = found_in([0.0, 55.0, 100.0, 90.0, 90.0, 55.0, 20.0], 10.0) else panic("there's one peak")
  expect (peak.angle, peak.top, peak.height, peak.prominence) == (20.058, 2, 100.0, 80.0)
}

test "two peaks that overlap are both found, but have no width" {
  counts = angles(101).map(it => bell(it, 20.88, 0.2, 1000.0) + bell(it, 21.12, 0.2, 1000.0))
  found = found_in(counts, 50.0)
  expect found.size == 2 and found.all(it => it.width is none)
  expect 20.87 < found[0].angle < 20.89 and 21.11 < found[1].angle < 21.13

  // No reading between them is left over, to look like a peak that was missed.
  expect found[0].last == found[1].first
}

test "a flat or a notched top is one peak" {
  expect found_in([0.0, 90.0, each(90.0, 85.0), 90.0, 0.0], 10.0).map(it => it.angle) == [20.04]
}

test "a ripple on a strong peak isn't a second one, even if it's over the threshold" {
  counts = [0.0, 0.0, 0.0, 9000.0, 8800.0, 8950.0, 0.0, 0.0, 0.0]
  expect found_in(counts, 50.0, noise: 95.0).size == 1

  // Where the scan is quiet, the same dip is real.
  expect found_in(counts, 50.0, noise: 10.0).size == 2
}

test "a dip on a flank has to be seven times the noise, but one to the baseline needn't be" {
  on_a_flank = [0.0, 0.0, 0.0, 9000.0, 8800.0, 8940.0, 0.0, 0.0, 0.0]
  expect found_in(on_a_flank, 50.0, noise: 20.0).size == 2
  expect found_in(on_a_flank, 50.0, noise: 20.1).size == 1
  expect found_in([0.0, 0.0, 60.0, 0.0, 0.0], 50.0, noise: 20.0).size == 1
}

test "a peak's readings run down to the baseline" {
  found = found_in([0.0, 0.0, 0.0, 5.0, 30.0, 100.0, 20.0, 0.0, 0.0], 10.0)
  expect found.map(it => (it.first, it.last)) == [(3, 6)]
}

test "a slope that runs off the end of the scan isn't a peak" {
  expect found_in([900.0, 500.0, 0.0, 0.0, 400.0, 800.0], 10.0).is_empty()
}

test "prominence matches a walk to either side" (digits: List<u8>) {
  counts = digits.map(it => F64(it % 8))
  crest = digits.map(it => F64(it % 8) - F64(it / 8 % 2))
  floor = digits.map(it => F64(it % 8 + it / 64))
  for i, found in prominences(Signal {
    angles: angles(counts.size),
    ranges: counts.map(_ => 0),
    counts,
    crest,
    floor,
  }) {
    start = (counts[..i].find_last_where(it => it >= counts[i]) else -1) + 1
    end = i + (counts[i..].find_where(it => it > counts[i]) else (counts.size - i))
    expect found == crest[i] - max(try floor[start..i + 1].min(), try floor[i..end].min())
  }
}

test "a candidate's height is a reading that belongs to it" (
  first: i8,
  rest: List<i8>,
  threshold: u8,
) {
  counts = [F64(first)] + rest.map(it => F64(it))
  for peak in found_in(counts, F64(threshold % 20)) {
    expect counts[peak.first..peak.last + 1].has(peak.height)
    expect if peak.width is some(width) { width > 0.0 }
  }
}
