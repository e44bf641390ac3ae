import ../testing/shapes { are_near, bell, scan_of, tailed, with_noise }
import ./findings { finding }
import ./maths { to_float }
import ./scan { Reading }
import ./settings { BackgroundSettings, SmoothingSettings, SpikeSettings, Step, StrippingSettings }

// Silicon's line and one at 40°, both measured 0.1° too high, with a spike at 35°.
fn offset_scan() -> Scan {
  var counts = List.filled_by(1000, i => {
    angle = 25.0 + 0.02 * F64(i)
    500.0 - 5.0 * angle + bell(angle, 28.542, 0.3, 2000.0) + bell(angle, 40.1, 0.3, 1000.0)
  })

  counts[500] += 3000.0
  scan_of(with_noise(counts, 1.0))
}

test "the steps together recover the true angles and spacings" {
  rows = analyse(offset_scan(), Settings {}).rows
  expect rows.map(row => row.angle) == [28.442, 40.0]
  expect rows.map(row => row.spacing?.to_fixed(4) else "") == ["3.1356", "2.2522"]
  expect 1950.0 < rows[0].peak.height < 2005.0 and 975.0 < rows[1].peak.height < 1005.0
}

test "without spike removal, the spike is reported as a peak" {
  rows = analyse(offset_scan(), Settings {}.switched(:spikes, false)).rows
  expect rows.map(row => row.peak.angle) == [28.542, 35.0, 40.1]
}

test "without background subtraction, the peaks stand on it" {
  rows = analyse(offset_scan(), Settings {}.switched(:background, false)).rows
  expect rows.size == 2 and 1275.0 < rows[1].peak.height < 1305.0
}

// A block of readings in the middle of 201 zeros, so that σ is one count.
fn block(width: Int, height: F64) -> Scan {
  scan_of(List.filled_by(201, i => if 2 * (i - 100).abs() < width { height } else { 0.0 }))
}

test "the spike cutoff is the chosen multiple of the noise" {
  chosen = Settings { spikes: SpikeSettings { cutoff: 10 } }
  expect analyse(block(1, 10.0), chosen).despiked[100] == 10.0
  expect analyse(block(1, 10.5), chosen).despiked[100] == 0.0
}

test "smoothing uses the chosen method, over exactly the chosen window" {
  smoothing = SmoothingSettings { smoother: :moving_average, window: 9 }
  chosen = Settings { smoothing }.switched(:spikes, false).switched(:background, false)
  expect analyse(block(1, 90.0), chosen).smoothed == block(9, 10.0).counts
  expect noise_share(smoothing).is_near(1.0 / 3.0, 1e-12)
}

test "what's narrower than the background window stays, and what's much broader goes" {
  // The window is 20 readings, and the blocks are 7 and 51.
  chosen = Settings { background: BackgroundSettings { window: 0.4 } }.switched(:spikes, false)
  expect analyse(block(7, 100.0), chosen).levelled[100] == 100.0
  expect analyse(block(51, 100.0), chosen).levelled[100] == 0.0
}

test "the tallest peak needn't be the most prominent" {
  var counts = List.filled_by(200, i => if i < 100 { 500.0 } else { 0.0 })
  (counts[50], counts[150]) = (600.0, 400.0)
  chosen =
    Settings {}.switched(:spikes, false).switched(:background, false).switched(:smoothing, false)
  analysis = analyse(scan_of(counts), chosen)
  expect analysis.rows.map(row => row.peak.prominence) == [100.0, 400.0]
  expect analysis.tallest()?.peak.height == 600.0
}

test "a flat scan has no peaks" {
  scan = scan_of(List.filled(50, each(0.0, 0.1, 7.0, -3.0, 1e15)))
  expect analyse(scan, Settings {}.switched(each(Step.all), false)).rows.is_empty()
}

test "any scan can be analysed with any settings" (extra: List<i16>, settings: Settings) {
  counts = List.filled(10, 0.0) + extra.map(it => F64(it)) + [0.0]
  scan = scan_of(counts, step: each(1e-6, 0.02, 180.0 / F64(counts.size)), start: 0.0)
  analysis = analyse(scan, settings)
  for row in analysis.rows {
    expect analysis.peaks_alone().has(row.peak.height) and (try analysis.threshold) > 0.0
  }
}

test "a step that's off leaves no trace, however its controls were left" (other: Settings) {
  scan = scan_of(offset_scan().counts[140..220], start: 27.8)
  step = each(Step.all)
  fiddled = match step {
    :spikes => Settings { spikes: other.spikes }
    :background => Settings { background: other.background }
    :stripping => Settings { stripping: other.stripping }
    :smoothing => Settings { smoothing: other.smoothing }
    :peaks => Settings { peaks: other.peaks }
    :correction => Settings { correction: other.correction }
  }

  expect analyse(scan, fiddled.switched(step, false))
    == analyse(scan, Settings {}.switched(step, false))
}

// One peak at 30°, on a flat background.
fn lone_peak(width: F64, height: F64) -> List<F64> {
  List.filled_by(501, i => (100.0 + tailed(25.0 + 0.02 * F64(i), 30.0, width, height)).round())
}

test "the troughs that smoothing digs beside a sharp peak don't turn its tails into peaks" {
  scan = scan_of(with_noise(lone_peak(0.08, 20_000.0), 10.0))
  expect analyse(scan, Settings {}).rows.map(row => row.angle) == [30.0]
}

test "a peak whose top is taken for a spike doesn't leave a row on each side" {
  scan = scan_of(with_noise(lone_peak(0.06, 20_000.0), 10.0), step: 0.05)
  chosen = Settings { spikes: SpikeSettings { window: 21 } }.switched(:smoothing, false)
  expect analyse(scan, chosen).rows.count(row => 37 < row.angle < 38) == 1
}

// Rounding to whole counts is noise, which a low threshold rightly lets in.
fn rows_over_rounding(analysis: Analysis) -> Int {
  analysis.rows.count(row => row.peak.prominence > 3.0)
}

fn any_lone_peak(breadth: u8, strength: u8) -> Scan {
  scan_of(lone_peak(0.04 + 0.01 * F64(breadth % 30), 1000.0 * (1.0 + F64(strength))))
}

test "a lone peak gets one row, however far one cleaning step is pushed" (
  other: Settings,
  breadth: u8,
  strength: u8,
) {
  peaks = PeakSettings { ..other.peaks, is_on: true }
  chosen = each(
    Settings { peaks, spikes: other.spikes },
    Settings { peaks, background: other.background },
    Settings { peaks, stripping: other.stripping },
    Settings { peaks, smoothing: other.smoothing },
  )
  expect rows_over_rounding(analyse(any_lone_peak(breadth, strength), chosen)) == 1
}

test "if several steps together give a lone peak more rows, one of them warns" (
  chosen: Settings,
  breadth: u8,
  strength: u8,
) {
  analysis = analyse(any_lone_peak(breadth, strength), chosen)
  cleaning: List<Step> = [:spikes, :background, :smoothing]
  expect rows_over_rounding(analysis) <= 1
    or cleaning.any(step => finding(step, analysis, chosen).warning is not none)
}

test "the dip that stripping digs in a peak's tail doesn't make a peak of what's beyond it" {
  scan = scan_of(lone_peak(0.1, 20_000.0), start: 95.0)
  analysis = analyse(scan, Settings {}.switched(:stripping, true).switched(:background, false))
  expect (try analysis.smoothed[265..270].min()) < -5000.0
  expect (try analysis.smoothed[270..].max()) > (try analysis.threshold)
  expect analysis.rows.size == 1
}

test "nor does the hump that smoothing builds beside that dip" {
  analysis = analyse(scan_of(lone_peak(0.08, 20_000.0)), Settings {}.switched(:stripping, true))
  expect any i in 255..265 { analysis.smoothed[i] > analysis.levelled[i] + 100.0 }
  expect analysis.rows.size == 1
}

test "smoothing warns that it flattened a peak, even if stripping has then split its top" {
  chosen = Settings {
    stripping: StrippingSettings { is_on: true, ratio: 0.3 },
    smoothing: SmoothingSettings { smoother: :moving_average, window: 15 },
    peaks: PeakSettings { gap: 0.02 },
    tube: :iron,
  }
    .switched(:spikes, false)
    .switched(:background, false)
  warning = try finding(:smoothing, analyse(any_lone_peak(0, 0), chosen), chosen).warning

  // Its top went from 1064 to 224.
  expect warning.starts_with("The tallest peak lost 79% of its height")
}

test "a weak peak on a sharp one's tail keeps its row" {
  centre = each(29.6, 30.4)
  sharp = lone_peak(0.08, 20_000.0)
  counts = List.filled_by(501, i => sharp[i] + bell(25.0 + 0.02 * F64(i), centre, 0.12, 400.0))
  rows = analyse(scan_of(with_noise(counts, 10.0)), Settings {}).rows
  expect rows.size == 2 and rows.any(row => (to_float(row.angle) - centre).abs() < 0.02)
}

// A scan of `shape`. Each range has its first and last angle and its step, in hundredths.
fn scan_over(ranges: [(Int, Int, Int)], shape: fn(F64) -> F64) -> Scan {
  angles = ranges.flat_map(((first, last, step)) => {
    List.filled_by((last - first) / step + 1, i => F64(first + i * step) / 100.0)
  })

  readings = angles.map(angle => Reading { angle, counts: shape(angle).round() })
  Scan.from_readings(readings) else panic("there are enough readings")
}

test "the gap between two ranges isn't a peak" {
  ranges = [(2000, 3000, 2), (4500, 5500, 2)]
  slope = scan_over(ranges, angle => 2000.0 - 30.0 * angle)
  flanks =
    scan_over(ranges, angle => bell(angle, 30.1, 0.3, 2000.0) + bell(angle, 44.9, 0.3, 2000.0))
  expect [slope, flanks].flat_map(scan => analyse(scan, Settings {}).rows.map(it => it.angle)) == []
}

test "stripping doesn't cross a gap" {
  scan =
    scan_over([(500, 600, 2), (6000, 6100, 2)], angle => if angle < 30.0 { 300.0 } else { 600.0 })
  chosen = Settings {}.switched(:background, false).switched(:stripping, true)
  expect are_near(analyse(scan, chosen).stripped, List.filled(51, 200.0) + List.filled(51, 400.0))
}

test "smoothing isn't blamed for a stripped peak's being lower than the next range" {
  scan = scan_over([(2000, 3000, 2), (4500, 5500, 2)], angle => {
    if angle > 40.0 { 9000.0 } else { bell(angle, 29.94, 0.1, 2000.0) }
  })

  chosen = Settings {
    stripping: StrippingSettings { is_on: true },
    smoothing: SmoothingSettings { window: 9 },
  }

  analysis = analyse(scan, chosen.switched(:background, false).switched(:spikes, false))
  expect analysis.rows.size == 1 and finding(:smoothing, analysis, chosen).warning is none
}

test "two ranges are cleaned and measured just as each would be alone" (
  settings: Settings,
  slope: i8,
  before: i8,
  after: i8,
) {
  // There's a peak within a degree or so of each edge of the gap, on one side of it or the other.
  low = (2000, 3000, 2)
  high = (4500, 5500, 2)
  choices: List<List<(Int, Int, Int)>> = [[low], [high], [low, high]]
  chosen = Settings { ..settings, peaks: PeakSettings {} }.switched(:correction, false)
  [first, second, both] = choices.map(ranges => {
    scan = scan_over(ranges, angle => {
      8000.0
        + F64(slope) * angle
        + bell(angle, 30.0 + F64(before) / 100.0, 0.3, 2000.0)
        + bell(angle, 45.0 + F64(after) / 100.0, 0.3, 900.0)
    })

    analyse(scan, chosen)
  }) else panic("there are three scans")

  expect both.smoothed == first.smoothed + second.smoothed
  expect both.rows.map(figures) == (first.rows + second.rows).map(figures)
}

fn figures(row: Row) -> (Degrees, F64, F64?) { (row.angle, row.peak.height, row.peak.width) }

test "a few readings that are missing from a peak's top don't part it" {
  scan = scan_over([(2000, 2994, 2), (3006, 4000, 2)], angle => bell(angle, 30.0, 0.6, 2000.0))
  expect analyse(scan, Settings {}).rows.map(row => row.angle) == [30.0]
}

test "a range may have only a reading or two" (settings: Settings) {
  scan = scan_over([(1000, 1000, 2), (2000, 2100, 2), (5000, 5002, 2)], angle => angle)
  expect analyse(scan, Settings { ..settings, peaks: PeakSettings {} }).rows.is_empty()
}

test "a peak isn't pulled toward the side that's measured in finer steps" {
  scan = scan_over([(2000, 3000, 1), (3005, 5000, 5)], angle => bell(angle, 30.0, 0.5, 5000.0))
  [row] = analyse(scan, Settings {}.switched(:smoothing, false)).rows else panic("there's one peak")
  expect 29.998 <= row.angle <= 30.002
}

test "a peak that's measured in finer steps than the rest isn't taken for background" {
  ranges = [(1000, 2790, 10), (2800, 3100, 1), (3110, 8000, 10)]
  scan = scan_over(ranges, angle => bell(angle, 29.5, 0.5, 5000.0))
  expect (try analyse(scan, Settings {}).tallest()).peak.height > 4950.0
}

test "a peak's angle and height don't depend on where the step changes" (
  place: i8,
  slope: i8,
  before: u8,
  after: u8,
) {
  (first, second) = (1 + Int(before % 5), 1 + Int(after % 5))
  centre = 30.0 + F64(place) / 200.0
  scan = scan_over(
    [(2400, 3000, first), (3000 + second, 3600, second)],
    angle => 8000.0 + F64(slope) * angle + bell(angle, centre, 0.5, 5000.0),
  )
  analysis = analyse(scan, Settings {}.switched(:smoothing, each(false, true)))
  expect analysis.rows.size == 1
  expect (to_float(analysis.rows[0].angle) - centre).abs() < 0.005

  // Smoothing's window is a number of readings, so it may take more where they're further apart.
  expect ((try analysis.levelled.max()) - 5000.0).abs() < 50.0
}

test "sweeps that almost coincide don't make every step look like a gap" {
  sweeps = each(2..=10)
  readings = List.filled_by(500 * sweeps, i => {
    angle = 25.0 + 0.02 * F64(i / sweeps) + 0.0001 * F64(i % sweeps)
    Reading { angle, counts: bell(angle, 30.0, 0.5, 5000.0).round() }
  })

  // To Savitzky–Golay, so many readings at each angle are a staircase, whose edges it overshoots.
  chosen = Settings {}.switched(:smoothing, sweeps < 9)
  expect analyse(try Scan.from_readings(readings), chosen).rows.map(row => row.angle) == [30.0]
}
