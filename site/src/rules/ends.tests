// Rows near the ends of a scan's ranges.
import random
import ../testing/answers { analysed, report_on, rows_in, usual }
import ../testing/scans { export_of, plain_readings, plain_rows, readings_with }
import ../testing/shapes { scan_of, with_noise }
import ./maths { to_float }
import ./pipeline { analyse }
import ./settings { BackgroundSettings, BackgroundWindow, Settings }

test "the account names a row that's too near an end" {
  whole = plain_readings()
  (readings, name) = each(
    (whole.filter(it => it.angle >= 28.4), "Peak 1 (28.524°)"),
    (whole.filter(it => it.angle <= 28.6), "Peak 1 (28.476°)"),
    (whole.filter(it => not (28.62 <= it.angle <= 29.08)), "Peak 1 (28.476°)"),
    (readings_with([(28.5, 4000.0), (44.9, 8000.0)]), "Peak 2 (44.876°)"),
  )
  expect report_on(export_of(readings)).contains("Caution: {name} is too near an end")
}

test "it names none while they're all clear of the ends" {
  first = each(25.0, 27.0)
  text = export_of(plain_readings().filter(it => it.angle >= first))
  expect not report_on(text).contains("Caution")
}

test "a row is too near if it's under half the window away, and is named as the table lists it" {
  peaks = [(28.5, 8000.0), (35.0, 700.0), (40.0, 600.0)]
  text = export_of(readings_with(peaks, first: 27.02, last: 41.48))
  expect report_on(text, chosen: Settings {})
    .contains("Peaks 1 (28.442°), 3 (39.942°) are too near")

  narrower = Settings { background: BackgroundSettings { window: 2.9 } }
  expect not report_on(text, chosen: narrower).contains("too near")
}

test "a row has the figures that the whole scan gives it, or else it's named" (seed: u32) {
  set_time_limit(120s)
  var rng = random.new(seed)
  (window, widest) = each<(BackgroundWindow, F64)>((1, 0.4), (3, 1.2), (8, 1.2))
  chosen = Settings { ..usual, background: BackgroundSettings { window } }
  whole = readings_with(
    [(35.0, 8000.0)],
    first: 29.0,
    last: 41.0,
    width: 0.1 + (widest - 0.1) * rng.float(),
  )
  [right] = analysed(export_of(whole), chosen: chosen).rows else panic("there's one peak")

  // The readings stop on one side of the peak, for good or for a gap.
  (side, room) = (each(-1.0, 1.0), 0.1 + 4.0 * rng.float().powi(3))
  resumes = room + each(1.0, 99.0)
  text = export_of(whole.filter(it => not (room < side * (it.angle - 35.0) < resumes)))
  report = report_on(text, chosen: chosen)
  for i, row in analysed(text, chosen: chosen).rows {
    is_right =
      (row.height / right.height - 1.0).abs() < 0.01 and to_float(row.angle).is_near(35.0, 0.01)
    expect is_right or report.contains(" {i + 1} ({row.angle}°)")
  }
}

test "one high reading near an end makes no row, just as it doesn't in the middle" {
  var readings = plain_readings()
  readings[each(501, 1, 999)].counts += 24.0
  expect rows_in(analysed(export_of(readings))) == plain_rows
}

test "noise in the outer five readings of a range changes no table" (seed: u32) {
  var rng = random.new(seed)
  var readings = plain_readings().filter(it => not (33.0 < it.angle < 35.0))
  chosen = each(
    usual,
    usual.switched(:background, false),
    usual.switched(:smoothing, false),
    usual.switched(:stripping, true),
  )
  quiet = analysed(export_of(readings), chosen: chosen)

  // These are the scan's two ends and the gap's two sides. Each reading moves by up to 3σ.
  for first in [0, 396, 401, readings.size - 5] {
    for i in first..first + 5 { readings[i].counts += F64(rng.below(29) - 14) }
  }

  expect rows_in(analysed(export_of(readings), chosen: chosen)) == rows_in(quiet)
}

test "none of 500 scans of plain noise has a row" {
  flat = List.filled(300, 400.0)
  for seed in 0..500 {
    expect analyse(scan_of(with_noise(flat, 20.0, seed: seed)), usual).rows == []
  }
}

test "a real peak near an end keeps its row, even if it's weak, or its top is in the last five" {
  (room, height, width) = each((0.4, 25.0, 0.3), (0.06, 2000.0, 0.1), (0.08, 300.0, 0.1))
  centre = each(25.0 + room, 45.0 - room)
  rows = analysed(export_of(readings_with([(centre, height)], width: width))).rows
  expect rows.size == 1 and to_float(rows[0].angle).is_near(centre, 0.02)
}
