import random
import ../testing/shapes { bell, scan_of, with_noise }
import ./pipeline { analyse }
import ./settings { Settings }

test "the noise is measured through a slope, a peak and a spike" {
  clean = List.filled_by(4000, i => 900.0 - 0.2 * F64(i) + bell(F64(i), 500.0, 9.0, 8000.0))
  var counts = with_noise(clean, 20.0)
  counts[77] += 50_000.0
  expect 19.0 < noise_level(counts) < 21.0
}

test "a scan with hardly any counts still has some noise" {
  expect noise_level([0.0, 0.0, 0.0, 0.0, 2.0, 0.0, 0.0, 0.0, 0.0, 0.0]) == 1.0
  expect noise_level([0.0, 0.0, 0.0, 0.0, 0.25, 0.0, 0.0, 0.0, 0.0, 0.0]) == 0.25
  expect noise_level(List.filled(10, 7.0)) == 1.0
}

test "the noise near a reading comes from both sides of it, and not from far away" {
  counts = List.filled_by(400, i => 50.0 + if 180 <= i <= 220 { F64(i % 2) * 100.0 } else { 0.0 })
  expect noise_in_range(scan_of(counts), each(190, 210)) > 100.0
  expect noise_in_range(scan_of(counts), each(0, 160, 240, 399)) == 1.0
}

test "photons that are each written as 10 aren't taken for spikes or peaks" {
  counts = List.filled_by(501, i => {
    if i is 25 | 50 | 75 | 100 | 125 | 200..=203 {
      10.0
    } else {
      F64(max(300 - 30 * (i - 400).abs(), 0))
    }
  })

  analysis = analyse(scan_of(counts, start: 20.0), Settings {})
  expect analysis.rows.map(row => row.angle) == [28.0]
  expect analysis.noise == 10.0 and analysis.despiked == counts
}

// `times` lone readings of `count`, each between two zeros.
fn lone(count: F64, times: Size) -> List<F64> {
  List.filled_by(4 * times, i => if i % 4 == 1 { count } else { 0.0 })
}

test "a weak scan has the same peaks, however many counts a photon is written as" (
  seed: u32,
  settings: Settings,
) {
  var rng = random.new(seed), photons = lone(1.0, 5)
  (width, height) = (5.0 + 25.0 * rng.float(), 30.0 * rng.float())
  for i in 0..300 {
    mean = 0.1 + bell(F64(i), 150.0, width, height)
    var count = 0.0
    for _ in 0..50 {
      if 50.0 * rng.float() < mean { count += 1.0 }
    }

    photons.push(count)
  }

  // Scaling by a power of two rounds nothing, so the figures have to agree exactly.
  scale = each(2.0, 16.0)
  chosen = each(Settings {}, settings)
  counted = analyse(scan_of(photons), chosen)
  scaled = analyse(scan_of(photons.map(it => scale * it)), chosen)
  expect scaled.rows.map(row => (row.angle, row.peak.height))
    == counted.rows.map(row => (row.angle, scale * row.peak.height))
  expect scaled.noise == scale * counted.noise and scaled.suspects == counted.suspects
}

test "a photon is the smallest count, alone five times, in a scan that's over half zeros" {
  // lone(10.0, 5) has fifteen zeros, and five other counts.
  (counts, photon) = each<(List<F64>, F64?)>(
    (lone(10.0, 5), 10.0),
    (lone(0.25, 5), 0.25),
    (lone(10.0, 5) + [-3.0], 10.0),
    (lone(10.0, 5) + List.filled(9, 20.0), 10.0),
    (lone(10.0, 5) + List.filled(10, 20.0), none),
    (lone(10.0, 5) + [5.0], none),
    (lone(10.0, 4) + [10.0, 10.0, 0.0, 20.0, 0.0], none),
    ([10.0] + lone(10.0, 4) + [10.0], none),
    (lone(0.0, 5), none),
  )
  expect scan_of(counts).photon == photon
}

test "it's the whole scan that decides whether a spot's noise is at least a photon" {
  expect noise_in_range(scan_of(lone(10.0, 5) + List.filled(200, 0.0)), 150) == 10.0

  quiet = lone(10.0, 5) + List.filled(40, 0.0)
  expect noise_in_range(scan_of(quiet), 25) == 10.0
  expect noise_in_range(scan_of(quiet + List.filled(200, 50.0)), 25) == 1.0
}
