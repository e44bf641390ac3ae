// What the rules make of an export, for tests that don't open the page.
import ../rules/account
import ../rules/dropouts { dropouts }
import ../rules/export { Export, Reason, read_export }
import ../rules/pipeline { Analysis, analyse }
import ../rules/settings { CorrectionSettings, Settings }
import ../rules/wording { counts_text }

// A student's own scan starts with the correction off. `Settings {}` has it on.
pub const usual = Settings { correction: CorrectionSettings { is_on: false } }

// Each line that was set aside, by its number.
pub fn reasons_in(read: Export) -> List<(Int, Reason)> {
  read.skipped.map(it => (it.number, it.reason))
}

// A drawn count may be a zero among strong ones. dropouts.tests checks which those are.
pub fn without_dropouts(counts: [F64]) -> List<F64> {
  lost = dropouts(counts)
  List.filled_by(counts.size, i => i).filter(i => not lost.has(i)).map(i => counts[i])
}

pub fn analysed(text: Str, chosen: Settings = usual) -> Analysis {
  analyse(read_export(text).scan else panic("there are enough readings"), chosen)
}

// Each row's angle and height.
pub fn rows_in(analysis: Analysis) -> List<Text> {
  analysis.rows.map(row => "{row.angle}° {counts_text(row.height)}")
}

pub fn report_on(text: Str, chosen: Settings = usual) -> Text {
  analysis = analysed(text, chosen: chosen)
  account.report(account.describe("Scan", read_export(text), chosen, analysis), analysis)
}
