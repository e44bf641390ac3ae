// Which rows come through stripping.
import random
import ../testing/answers { analysed, rows_in, usual }
import ../testing/scans { base_count, export_of, plain_peaks, readings_with }
import ../testing/shapes { bell, scan_of, tailed, with_noise }
import ./bragg
import ./maths { to_float }
import ./pipeline { Analysis, analyse }
import ./settings { Ratio, Settings, StrippingSettings }

test "a peak beside a strong one keeps its row when both are stripped" {
  (pair, rows) = each<(List<(F64, F64)>, List<Text>)>(
    ([(28.1, 6000.0), (28.171, 3000.0)], ["28.107° 6028", "28.496° 8005", "40.000° 596"]),
    ([(28.0, 1000.0), (28.07, 500.0)], ["28.003° 999", "28.500° 7967", "40.000° 596"]),
    ([(28.95, 3000.0), (29.023, 1500.0)], ["28.501° 7971", "28.947° 2995", "40.000° 596"]),
  )
  text = export_of(readings_with(plain_peaks + [(28.572, 4000.0), (40.103, 300.0)] + pair))
  expect rows_in(analysed(text, chosen: usual.switched(:stripping, true))) == rows
}

fn twin_of(angle: F64) -> F64 {
  spacing = bragg.spacing_at(angle, 1.5406) else panic("the angle is possible")
  bragg.angle_for(spacing, 1.5444) else panic("the angle is well under 180°")
}

// 501 counts from `start`, in which each peak has a copper twin of `share` times its height.
fn doublets(start: F64, peaks: [(F64, F64)], width: F64, share: F64, base: Int) -> List<F64> {
  lines =
    peaks.flat_map(((centre, height)) => [(centre, height), (twin_of(centre), share * height)])
  List.filled_by(501, i => {
    signal = lines.sum(((centre, height)) => bell(start + 0.02 * F64(i), centre, width, height))
    (F64(base_count(i, level: base)) + signal).round()
  })
}

fn has_row_near(analysis: Analysis, angle: F64, reach: F64) -> Bool {
  analysis.rows.any(row => to_float(row.angle).is_near(angle, reach))
}

test "stripping gives the table of a scan with no twins, if both peaks had rows before" (
  seed: u32,
) {
  var rng = random.new(seed)
  (start, width) = (20.0 + 30.0 * rng.float(), 0.25 + 0.2 * rng.float())
  (strong, weak) = (start + 5.0, start + 5.0 + each(-1.0, 1.0) * width * (1.0 + 2.0 * rng.float()))
  peaks = [(strong, 8000.0), (weak, 100.0 + 7000.0 * rng.float().powi(2))]
  (chosen, base) = each((usual, 100), (usual.switched(:background, false), 2000))
  twinned = scan_of(doublets(start, peaks, width, 0.5, base), start: start)
  if analyse(twinned, chosen).rows.size < 2 { return }

  single = analyse(scan_of(doublets(start, peaks, width, 0.0, base), start: start), chosen)
  stripped = analyse(twinned, chosen.switched(:stripping, true))
  expect stripped.rows.size == single.rows.size
  expect single.rows.all(row => has_row_near(stripped, to_float(row.angle), 0.02))
}

test "what's left of a twin gets no row, while it's under the dip that parted it from its peak" (
  seed: u32,
) {
  var rng = random.new(seed)
  centre = 60.0 + 60.0 * rng.float()
  (start, twin) = (centre - 5.0, twin_of(centre))
  (other, base) = each((usual, 100), (usual.switched(:background, false), 5000))
  counts =
    doublets(start, [(centre, 8000.0)], (twin - centre) * (0.5 + 0.3 * rng.float()), 0.5, base)
  stripping = StrippingSettings { is_on: true, ratio: each<Ratio>(0.3, 0.4, 0.5, 0.7) }
  stripped = analyse(scan_of(counts, start: start), Settings { ..other, stripping })

  top = 250 + ((twin - centre) / 0.02).round().to_int_clamped()
  if (try stripped.smoothed[top - 2..top + 9].max()) > (try stripped.levelled[250..top].min()) {
    return
  }

  expect stripped.rows.size == 1 and has_row_near(stripped, centre, 0.02)
}

test "no hump beside a hole gets a row" (seed: u32) {
  // The peak has no twin, so stripping digs a hole in its tail.
  var rng = random.new(seed)
  (start, width) = (20.0 + 100.0 * rng.float(), 0.06 + 0.3 * rng.float())
  clean = List.filled_by(501, i => 100.0 + tailed(0.02 * F64(i), 5.0, width, 20_000.0))
  scan = scan_of(with_noise(clean, 10.0, seed: seed), start: start)
  chosen = usual.switched(:background, each(true, false))
  expect analyse(scan, chosen.switched(:stripping, true)).rows.size
    <= analyse(scan, chosen).rows.size
}
