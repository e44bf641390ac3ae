// A plain scan of two peaks, which tests cut short, damage or add to.
import ./rules/account
import ./rules/export { read_export }
import ./rules/pipeline { Analysis, analyse }
import ./rules/scan { Reading }
import ./rules/settings { CorrectionSettings, Settings }
import ./rules/shapes { bell }
import ./rules/wording { counts_text }

// Each has an angle and a height, and is 0.3° wide.
pub const two_peaks: List<(F64, F64)> = [(28.5, 8000.0), (40.0, 600.0)]
pub const two_rows: List<Text> = ["28.500° 7962", "40.000° 597"]

// A student's own scan starts with the correction off.
pub const usual = Settings { correction: CorrectionSettings { is_on: false } }

// The counts go 100, 104, 100 and so on, with the peaks added.
pub fn readings_with(
  peaks: [(F64, F64)],
  first: F64 = 25.0,
  last: F64 = 45.0,
  step: F64 = 0.02,
  width: F64 = 0.3,
) -> List<Reading> {
  List.filled_by(((last - first) / step).round().to_int_clamped() + 1, i => {
    angle = (first + step * F64(i)).round_to(3)
    signal = peaks.sum(((centre, height)) => bell(angle, centre, width, height))
    Reading { angle, counts: (F64(100 + 4 * (i % 2)) + signal).round() }
  })
}

pub fn plain_readings() -> List<Reading> { readings_with(two_peaks) }

pub fn line_of(reading: Reading) -> Text { "{reading.angle.to_fixed(3)} {reading.counts}" }

pub fn export_of(readings: [Reading]) -> Text { readings.map(it => line_of(it)).join("\n") }

pub fn analysed(text: Str, chosen: Settings = usual) -> Analysis {
  analyse(read_export(text).scan else panic("there are enough readings"), chosen)
}

// Each row's angle and height.
pub fn rows_in(analysis: Analysis) -> List<Text> {
  analysis.rows.map(row => "{row.angle}° {counts_text(row.height)}")
}

pub fn report_on(text: Str, chosen: Settings = usual) -> Text {
  analysis = analysed(text, chosen: chosen)
  account.report(account.describe("Scan", read_export(text), chosen, analysis), analysis)
}
