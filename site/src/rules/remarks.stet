// What's said under the peak table. To say something more, add it to `on_scan` or `on_step`. The
// page and the account both print all that those give. What's said beside a step is in
// findings.stet.
import ./ends { is_near_an_end }
import ./export { Export }
import ./pipeline { Analysis }
import ./scan { Scan }
import ./settings { PeakSettings, Settings, Step }
import ./stretches { lost_stretches }

// The page adds the notes to the table's caption, and shows each warning as an alert.
pub data Remarks { notes: List<Text> = [], warnings: List<Text> = [] }

// These follow from the export alone. The account has them in its paragraph on the scan.
pub fn on_scan(imported: Export) -> Remarks {
  Remarks { warnings: given([stretch_warning(imported)]) }
}

// These follow the settings too. The account has them in that step's paragraph.
pub fn on_step(step: Step, scan: Scan, analysis: Analysis, chosen: Settings) -> Remarks {
  match step {
    :peaks => Remarks {
      notes: given([heights_note(analysis, chosen.peaks)]),
      warnings: given([end_warning(scan, analysis, chosen)]),
    }
    else => Remarks {}
  }
}

fn given(texts: [Text?]) -> List<Text> { texts.filter_map(text => text) }

pub fn stretch_warning(imported: Export) -> Text? {
  stretches = lost_stretches(imported)
  widest = try stretches.min_by(it => (-it.width(), it.from))
  which = if stretches.size == 1 { "," } else { ". The widest is" }
  "Lines were set aside in {stretches.size.with_noun("stretch", "stretches")} of the scan{which} "
    + "from {widest.from}° to {widest.to}°. A peak there may be missing or too low, "
    + "which would make the others look stronger than they are."
}

// Names the rows under which the background can't be known.
pub fn end_warning(scan: Scan, analysis: Analysis, chosen: Settings) -> Text? {
  claim (result is not none)
    == (chosen.background.is_on
      and any row in analysis.rows { is_near_an_end(scan, row.peak, chosen.background.window) })

  if not chosen.background.is_on { return none }
  var names = List<Text>()
  for i, row in analysis.rows {
    if is_near_an_end(scan, row.peak, chosen.background.window) {
      names.push("{i + 1} ({row.angle}°)")
    }
  }

  if names.is_empty() { return none }
  which = if names.size == 1 { "Peak {names[0]} is" } else { "Peaks {names.join(", ")} are" }
  "{which} too near an end of the scan, or a gap in it, to be trusted. "
    + "The background can’t be known there, so heights, angles and widths may be wrong."
}

// Says that the heights were taken before smoothing, if they were, and names any that weren't.
pub fn heights_note(analysis: Analysis, chosen: PeakSettings) -> Text? {
  if not (chosen.is_on and chosen.takes_heights_before_smoothing) { return none }
  note = "Heights were taken before smoothing, and angles and widths after it."
  match still_smoothed(analysis) {
    [] => note
    [number] => "{note} Peak {number} keeps its smoothed height, "
      + "since its top reading alone doesn’t clear the threshold."
    numbers => "{note} Peaks {numbers.map(it => "{it}").join(", ")} keep their smoothed heights, "
      + "since their top readings alone don’t clear the threshold."
  }
}

// The numbers of the rows whose heights aren't the readings that smoothing was given.
fn still_smoothed(analysis: Analysis) -> List<Int> {
  List.filled_by(analysis.rows.size, i => i + 1).filter(number => {
    row = analysis.rows[number - 1]
    row.height != analysis.stripped[row.peak.top]
  })
}
