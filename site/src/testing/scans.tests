// The made-up scans that tests share. All but the worked scan stand on the same base.
import ../rules/scan { Reading }
import ./shapes { bell }

// The base goes 100, 104, 100 and so on, which gives a steady σ of 4.84 with nothing left to
// chance.
pub fn base_count(position: Int, level: Int = 100) -> Int { level + 4 * (position % 2) }

// Each peak has an angle and a height, and is added to the base.
pub fn readings_with(
  peaks: [(F64, F64)],
  first: F64 = 25.0,
  last: F64 = 45.0,
  step: F64 = 0.02,
  width: F64 = 0.3,
) -> List<Reading> {
  List.filled_by(((last - first) / step).round().to_int_clamped() + 1, i => {
    angle = (first + step * F64(i)).round_to(3)
    signal = peaks.sum(((centre, height)) => bell(angle, centre, width, height))
    Reading { angle, counts: (F64(base_count(i)) + signal).round() }
  })
}

pub fn line_of(reading: Reading) -> Text { "{reading.angle.to_fixed(3)} {reading.counts}" }

pub fn export_of(readings: [Reading]) -> Text { readings.map(it => line_of(it)).join("\n") }

// The plain scan has two peaks, and is for tests to cut short, damage or add to.
pub fn plain_readings() -> List<Reading> { readings_with(plain_peaks) }

pub const plain_peaks: List<(F64, F64)> = [(28.5, 8000.0), (40.0, 600.0)]
pub const plain_rows: List<Text> = ["28.500° 7962", "40.000° 597"]

// As an instrument writes them while its beam is off.
pub fn zeroed(readings: [Reading], from: F64, to: F64) -> List<Reading> {
  readings.map(it => if from <= it.angle <= to { Reading { ..it, counts: 0.0 } } else { it })
}

// The high scan has 301 readings from 66° to 72°, where a peak's Kα₂ is 0.2° away from it.
fn high_export(signal: fn(F64) -> F64) -> Text {
  lines = List.filled_by(301, i => {
    angle = 66.0 + 0.02 * F64(i)
    "{angle.to_fixed(2)} {(F64(base_count(i)) + signal(angle)).round()}"
  })

  lines.join("\n")
}

// Each peak has an angle and a height, and is 0.1° wide.
pub fn high_export_with(peaks: [(F64, F64)]) -> Text {
  high_export(angle => peaks.sum(((centre, height)) => bell(angle, centre, 0.1, height)))
}

// Silicon's (400) line and its Kα₂.
pub fn pair_export() -> Text { high_export_with([(69.13, 2000.0), (69.325, 1000.0)]) }

// A peak and its Kα₂, too broad to be told apart.
pub fn merged_export() -> Text {
  high_export(angle => bell(angle, 69.12, 0.3, 2000.0) + bell(angle, 69.315, 0.3, 1000.0))
}

// A sharp peak at 67.5°, and a broad one at 70.5° whose middle reading has `spike` added.
pub fn mixed_export(spike: F64 = 0.0) -> Text {
  high_export(angle => {
    extra = if angle.is_near(70.5, 0.001) { spike } else { 0.0 }
    bell(angle, 67.5, 0.1, 2000.0) + bell(angle, 70.5, 0.3, 1800.0) + extra
  })
}

// The coarse scan has 81 counts, for 28° to 32° by 0.05°, so a peak is only a few readings wide.
// Each peak replaces the counts around its angle.
pub fn coarse_counts(peaks: [(Int, List<Int>)]) -> List<Int> {
  var counts = List.filled_by(81, i => base_count(i))
  for (angle, peak) in peaks {
    for i, count in peak { counts[20 * (angle - 28) - peak.size / 2 + i] = count }
  }

  counts
}

// Spike removal takes the top off this one.
pub fn sharp_peak() -> List<Int> { coarse_counts([(30, [200, 700, 2100, 700, 200])]) }

// `between` goes between each angle and its count.
pub fn coarse_export(counts: [Int], between: Str = " ") -> Text {
  List
    .filled_by(counts.size, i => "{(28.0 + 0.05 * F64(i)).to_fixed(2)}{between}{counts[i]}")
    .join("\n")
}

// The worked scan is simple enough to work through by hand. It has 401 readings from 25° to 65°, on
// a flat background of 100. There's a peak of 1000 at 28.6° and one of 400 at 60.2°, each 0.5°
// wide, and a spike of 700 at 40°. It has no noise, so σ is taken to be one count.
pub fn worked_export() -> Text {
  var lines: List<Text> = ["Échantillon 7", "angle;coups"]
  for tenths in 250..=650 {
    spike = if tenths == 400 { 700 } else { 0 }
    counts = 100 + triangle(tenths, 286, 1000) + triangle(tenths, 602, 400) + spike
    lines.push("{tenths / 10},{tenths % 10};{counts}")
  }

  lines.join("\n")
}

fn triangle(position: Int, centre: Int, height: Int) -> Int {
  max(0, height - height * (position - centre).abs() / 5)
}
