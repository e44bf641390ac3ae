import random
import ../testing/answers { analysed }
import ../testing/scans { coarse_counts, coarse_export, sharp_peak }
import ../testing/shapes { tailed }
import ./account
import ./export { read_export }
import ./findings { finding }
import ./maths { median }
import ./noise { noise_level }
import ./pipeline { analyse }
import ./scan { Scan }
import ./settings { CorrectionSettings, Settings, SpikeSettings }

fn warning_for(text: Str, chosen: Settings = Settings {}) -> Text {
  finding(:spikes, analysed(text, chosen: chosen), chosen).warning else ""
}

fn tells_of(warning: Str, cuts: Int, angle: F64) -> Bool {
  warning.starts_with("{cuts} cut") and warning.contains(" at {angle}°.")
}

test "a lone spike is replaced with no warning" {
  text = coarse_export(coarse_counts([(30, [2100])]))
  analysis = analysed(text, chosen: Settings {})
  expect analysis.despiked[40] == 104.0 and analysis.rows.is_empty()
  expect warning_for(text) == ""
}

test "the warning counts the cuts, and names the reading that lost most" {
  counts = coarse_counts([(29, [200, 700, 2100, 700, 200]), (31, [300, 1300, 4100, 1300, 300])])
  expect warning_for(coarse_export(counts))
    == "2 cuts may be the tops of real peaks. The reading that lost most was measured at 31°. "
      + "Try switching this step off, or scanning in finer steps."
}

test "a tie goes to the lowest angle, and a spike that lost more isn't named" {
  peak: List<Int> = [200, 700, 2100, 700, 200]
  counts = coarse_counts([(29, peak), (30, [9000]), (31, peak)])
  expect tells_of(warning_for(coarse_export(counts)), 2, 29.0)
}

test "the angle that's named isn't corrected" {
  chosen = Settings { correction: CorrectionSettings { standard: :other, other_angle: 30.2 } }
  text = coarse_export(sharp_peak())
  expect analysed(text, chosen: chosen).rows.map(row => row.angle) == [30.2]
  expect tells_of(warning_for(text, chosen: chosen), 1, 30.0)
}

test "a wide cut that isn't suspect keeps its own warning, unless another cut is" {
  wide: List<Int> = [600, 2100, 600]
  expect warning_for(coarse_export(coarse_counts([(30, wide)]))).starts_with("Three or more")

  both = warning_for(coarse_export(coarse_counts([(30, wide), (31, [200, 700, 2100, 700, 200])])))
  expect tells_of(both, 1, 31.0) and not both.contains("Three or more")
}

// The rule, worked out slowly and a range at a time. Each suspect cut is a list of what its
// readings lost, with their angles.
fn suspects_by_hand(found: Scan, despiked: [F64]) -> List<List<(F64, F64)>> {
  var cuts = List<List<(F64, F64)>>()
  for own in List.filled_by(despiked.size, i => i).chunks_by(i => found.ranges[i]) {
    raw = own.map(i => found.counts[i])
    losses = own.map(i => (found.counts[i] - despiked[i], found.angles[i]))
    spared = List.filled_by(own.size, i => i).filter(i => losses[i].0 <= 0.0)
    for i in 1..spared.size {
      (before, after) = (spared[i - 1], spared[i])
      highest = raw[before + 1..after].max() else continue
      top = before + 1 + (raw[before + 1..after].find(highest) else panic("it's one of them"))
      level = median(raw[max(top - 10, 0)..min(top + 11, raw.size)])
      sigma = noise_level(raw[max(top - 30, 0)..min(top + 31, raw.size)])
      if min(raw[before], raw[after]) - level > 3.0 * sigma { cuts.push(losses[before + 1..after]) }
    }
  }

  cuts
}

// Sharp peaks and spikes, in three ranges whose levels and noise differ.
fn crowded_export(seed: u32) -> Text {
  var rng = random.new(seed), lines = List<Text>()
  for range in 1..=3 {
    (size, level, sigma) = (5 + rng.below(80), F64(rng.below(500) + 100), F64(10 * rng.below(4)))
    peaks = List.filled_by(rng.below(5), _ => {
      (F64(size) * rng.float(), 0.3 + 2.5 * rng.float(), 5000.0 * rng.float().powi(2))
    })

    for i in 0..size {
      signal = peaks.sum(((centre, width, height)) => tailed(F64(i), centre, width, height))
      angle = 20.0 * F64(range) + 0.05 * F64(i)
      lines.push("{angle.to_fixed(2)} {(level + signal + sigma * rng.normal()).round()}")
    }
  }

  lines.join("\n")
}

test "the step and the account tell of every suspect cut, and of no other" (
  seed: u32,
  spikes: SpikeSettings,
) {
  chosen = each(Settings {}, Settings { spikes })
  imported = read_export(crowded_export(seed))
  analysis = analyse(try imported.scan, chosen)
  warning = finding(:spikes, analysis, chosen).warning else ""
  cuts = suspects_by_hand(try imported.scan, analysis.despiked)
  if cuts.flat_map(cut => cut).min_by(((loss, angle)) => (-loss, angle)) is some(worst) {
    expect tells_of(warning, cuts.size, worst.1)
    expect account.describe("Scan", imported, chosen, analysis)[1].text.ends_with(warning)
  } else {
    expect not warning.contains("lost most")
  }
}

test "both flanks have to be more than three times the noise above the median" {
  // The background is flat, so the noise is one count.
  (before, after) = (each(3, 4), each(3, 4))
  var counts = List.filled(81, 100)
  (counts[39], counts[40], counts[41]) = (100 + before, 2100, 100 + after)
  expect tells_of(warning_for(coarse_export(counts)), 1, 30.0) == (before == 4 and after == 4)
}
