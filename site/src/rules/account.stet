// The written account of an analysis, with enough in it for someone else to repeat the work.
import ./export { Export }
import ./findings { finding }
import ./peak_table
import ./pipeline { Analysis }
import ./remarks { Remarks, end_warning, stretch_warning }
import ./scan { Scan }
import ./settings { Settings, Step }
import ./wording { counts_text, doublet_text, wavelength_note }

pub data Paragraph { key heading: Text, text: Text }

pub fn describe(
  name: Str,
  imported: Export,
  chosen: Settings,
  analysis: Analysis,
) -> List<Paragraph> {
  // Spike removal's warning is never left out.
  claim if finding(:spikes, analysis, chosen).warning is some(warning) {
    any paragraph in result { paragraph.text.ends_with(warning) }
  }

  // Nor is stripping's, even while that's off.
  claim if finding(:stripping, analysis, chosen).warning is some(warning) {
    any paragraph in result { paragraph.text.ends_with(warning) }
  }

  // Nor are the two that go under the table.
  claim if stretch_warning(imported) is some(warning) {
    any paragraph in result { paragraph.text.ends_with(warning) }
  }

  claim if imported.scan is some(found) and end_warning(found, analysis, chosen) is some(warning) {
    any paragraph in result { paragraph.text.ends_with(warning) }
  }

  scan = imported.scan else panic("only a scan is analysed")
  var paragraphs: List<Paragraph> = [
    Paragraph { heading: "Scan", text: of_scan(name, imported, scan, analysis) },
  ]
  for step in Step.all {
    paragraphs.push(Paragraph { heading: step.title, text: of_step(step, scan, chosen, analysis) })
  }

  why = if wavelength_note(chosen) is some(note) { " {note}" } else { "" }
  spacings = "Each spacing is from Bragg’s law, d = λ / (2 sin θ), "
    + "with λ = {chosen.wavelength()} Å ({chosen.tube.label}).{why}"
  paragraphs.push(Paragraph { heading: "Spacings", text: spacings })
  paragraphs
}

// The account and then the peak table, as plain text.
pub fn report(paragraphs: [Paragraph], analysis: Analysis) -> Text {
  prose = paragraphs.map(it => "{it.heading}. {it.text}").join("\n\n")
  "Powder Scan to Peaks\n\n{prose}\n\n{peak_table.aligned(peak_table.cells_of(analysis))}\n"
}

fn of_scan(name: Str, imported: Export, found: Scan, analysis: Analysis) -> Text {
  "“{name}” has {found.counts.size} readings from {found.first_angle()}° to {found.last_angle()}° 2θ, "
    + "typically {found.step().round_to(6)}° apart. "
    + "Angles came from column {imported.columns.angle + 1} "
    + "and counts from column {imported.columns.counts + 1}, "
    + "with {imported.skipped.size.with_noun("other line", "other lines")} set aside. "
    + "The raw counts’ noise was σ = {counts_text(analysis.noise)} counts."
    + said(remarks.on_scan(imported))
}

fn of_step(step: Step, scan: Scan, chosen: Settings, analysis: Analysis) -> Text {
  found = finding(step, analysis, chosen)
  used = if chosen.is_on(step) { "{method(step, chosen)} " } else { "" }
  var more = remarks.on_step(step, scan, analysis, chosen)
  if found.warning is some(warning) { more.warnings.insert(0, warning) }
  "{used}{found.summary}{said(more)}"
}

// The sentences that end a paragraph.
fn said(more: Remarks) -> Text {
  var text = ""
  for note in more.notes { text += " {note}" }
  for warning in more.warnings { text += " Caution: {warning}" }
  text
}

fn method(step: Step, chosen: Settings) -> Text {
  match step {
    :spikes => "Used a Hampel filter over {chosen.spikes.window} readings, "
      + "with a cutoff of {chosen.spikes.cutoff}σ."
    :background => "Used SNIP clipping, with a window of {chosen.background.window}°."
    :stripping => "Used Rachinger’s method, with a ratio of {chosen.stripping.ratio}, "
      + "for {doublet_text(chosen)}."
    :smoothing => "Used a window of {chosen.smoothing.window} readings "
      + "({chosen.smoothing.smoother.label})."
    :peaks => "Required a height and a prominence over {chosen.peaks.threshold}σ, "
      + "and counted peaks within {chosen.peaks.gap}° as one."
    :correction if not chosen.peaks.is_on => "Made no correction."
    :correction => "Looked for the reference, {chosen.correction.standard.label}, "
      + "within ±{chosen.correction.tolerance}° of its known angle."
  }
}
