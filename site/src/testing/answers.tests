// What the rules make of an export, for tests that don't open the page.
import ../rules/account
import ../rules/export { read_export }
import ../rules/pipeline { Analysis, analyse }
import ../rules/settings { CorrectionSettings, Settings }
import ../rules/wording { counts_text }

// A student's own scan starts with the correction off. `Settings {}` has it on.
pub const usual = Settings { correction: CorrectionSettings { is_on: false } }

pub fn analysed(text: Str, chosen: Settings = usual) -> Analysis {
  analyse(read_export(text).scan else panic("there are enough readings"), chosen)
}

// Each row's angle and height.
pub fn rows_in(analysis: Analysis) -> List<Text> {
  analysis.rows.map(row => "{row.angle}° {counts_text(row.height)}")
}

pub fn report_on(text: Str, chosen: Settings = usual) -> Text {
  analysis = analysed(text, chosen: chosen)
  account.report(account.describe("Scan", read_export(text), chosen, analysis), analysis)
}
