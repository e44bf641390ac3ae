// Taking the table's heights before smoothing.
import ../testing/shapes { bell, scan_of, with_noise }
import ./findings { finding }
import ./peak_table { cells_of }
import ./pipeline { analyse }
import ./remarks { heights_note }
import ./scan { Scan }
import ./settings { CorrectionSettings, PeakSettings, Settings, Sigmas, SmoothingSettings, Step }

fn with_box(chosen: Settings, is_ticked: Bool) -> Settings {
  Settings {
    ..chosen,
    peaks: PeakSettings { ..chosen.peaks, takes_heights_before_smoothing: is_ticked },
  }
}

// Only a moving average over five readings, so that the heights can be worked out by hand.
fn averaged(threshold: Sigmas = 3) -> Settings {
  Settings {
    smoothing: SmoothingSettings { smoother: :moving_average, window: 5 },
    peaks: PeakSettings { threshold },
  }
    .switched(:spikes, false)
    .switched(:background, false)
}

// Each shape has five readings, and they're centred at 26°, 27° and so on. The rest are zeros, so σ
// is one count.
fn scan_with(shapes: [List<F64>]) -> Scan {
  var counts = List.filled(50 * shapes.size + 50, 0.0)
  for at, shape in shapes {
    for i, count in shape { counts[50 * at + 48 + i] = count }
  }

  scan_of(counts)
}

fn heights(scan: Scan, chosen: Settings) -> List<Text> {
  cells_of(analyse(scan, chosen)).map(it => "{it.height} {it.relative}%")
}

const sharp: List<F64> = [50.0, 200.0, 1000.0, 200.0, 50.0]
const broad: List<F64> = [400.0, 550.0, 600.0, 550.0, 400.0]

test "a sharp peak gets its height back, and the others become shares of that" {
  scan = scan_with([sharp, broad])
  expect heights(scan, averaged()) == ["300 60.0%", "500 100.0%"]
  expect heights(scan, with_box(averaged(), true)) == ["1000 100.0%", "600 60.0%"]
}

test "the height is read at the smoothed top, even if the highest reading is beside it" {
  scan = scan_with([[100.0, 900.0, 700.0, 200.0, 100.0]])
  expect heights(scan, with_box(averaged(), true)) == ["700 100.0%"]
}

test "a row keeps its smoothed height just when its reading doesn't clear the threshold" {
  (reading, listed) = each<(F64, Str)>(
    (21.0, "21.0 2.1%"),
    (20.0, "84.0 8.4%"),
    (0.0, "80.0 8.0%"),
    (-10.0, "78.0 7.8%"),
  )
  scan = scan_with([sharp, [100.0, 100.0, reading, 100.0, 100.0]])
  expect heights(scan, with_box(averaged(threshold: 20), true)) == ["1000 100.0%", listed]
}

test "the note names just the rows that keep their smoothed heights" {
  notched: List<F64> = [100.0, 100.0, 0.0, 100.0, 100.0]
  (shapes, exceptions) = each<(List<List<F64>>, Str)>(
    ([], ""),
    ([sharp, broad], ""),
    (
      [sharp, notched],
      " Peak 2 keeps its smoothed height, since its top reading alone doesn’t clear the threshold.",
    ),
    (
      [notched, sharp, notched],
      " Peaks 1, 3 keep their smoothed heights, since their top readings alone don’t clear the threshold.",
    ),
  )
  chosen = with_box(averaged(), true)
  expect heights_note(analyse(scan_with(shapes), chosen), chosen.peaks)
    == "Heights were taken before smoothing, and angles and widths after it.{exceptions}"
}

test "the reference is the tallest peak after smoothing, whichever the table lists as higher" {
  correction = CorrectionSettings { standard: :other, other_angle: 26.5, tolerance: 1 }
  chosen = with_box(Settings { ..averaged(), correction }, true)
  expect analyse(scan_with([sharp, broad]), chosen).rows.map(row => row.angle) == [25.5, 26.5]
}

// A sharp peak, its twin, a broad peak and a weak one, around silicon's line.
fn noisy_scan(seed: u8) -> Scan {
  clean = List.filled_by(200, i => {
    angle = 27.0 + 0.02 * F64(i)
    300.0
      + bell(angle, 28.2, 0.08, 2000.0)
      + bell(angle, 28.28, 0.08, 1000.0)
      + bell(angle, 28.7, 0.3, 1800.0)
      + bell(angle, 30.0, 0.4, F64(seed))
  })

  scan_of(with_noise(clean, 20.0, seed: seed), start: 27.0)
}

test "ticking the box changes the rows' heights, and nothing else" (chosen: Settings, seed: u8) {
  (off, on) = (with_box(chosen, false), with_box(chosen, true))
  (clear, ticked) = (analyse(noisy_scan(seed), off), analyse(noisy_scan(seed), on))
  var restored = copy ticked
  for edit row in restored.rows { row.height = row.peak.height }
  expect restored == clear
  expect Step.all.all(step => finding(step, ticked, on) == finding(step, clear, off))
}

test "with smoothing off, ticking the box changes no figure" (other: Settings, seed: u8) {
  chosen = other.switched(:smoothing, false).switched(:peaks, true)
  expect cells_of(analyse(noisy_scan(seed), with_box(chosen, true)))
    == cells_of(analyse(noisy_scan(seed), with_box(chosen, false)))
}

test "every listed height clears the threshold, and the largest is 100%" (
  other: Settings,
  seed: u8,
) {
  chosen = Settings { ..other, peaks: PeakSettings { threshold: each<Sigmas>(0.5, 3) } }
  analysis = analyse(noisy_scan(seed), with_box(chosen, true))
  threshold = try analysis.threshold
  expect analysis.rows.all(row => row.height > threshold)

  shares = cells_of(analysis).filter_map(it => it.relative.to_float())
  expect shares.size == analysis.rows.size and (shares.is_empty() or shares.max() == 100.0)
}
