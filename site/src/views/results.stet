// The peak table, beside Bragg's law worked out for one of its rows.
import extra/data_table
import ../lab
import ../rules/marking { Marking, mark }
import ../rules/maths { to_float }
import ../rules/peak_table { Cells, Column, cells_of }
import ../rules/peaks { Degrees }
import ../rules/remarks
import ../rules/settings { Step, Tube }
import ../rules/wording { wavelength_note }
import ./bragg_figure { BraggFigure }
import ./stage { Warning }

// The measured angle of the peak that was picked. Rows come and go as the settings change, so it's
// the nearest one that's shown.
var picked: Degrees? = none

live picked_row = match @picked {
  some(angle) => lab.analysis.rows.min_by(row => (row.peak.angle - angle).abs())
  none => lab.analysis.tallest()
}

live marks = lab.sample.map(sample => mark(sample, lab.analysis.rows.map(row => row.peak.angle)))

pub view Results() {
  <section class="stage results" id="results">
    <div class="controls">
      <header><span class="numeral">"7"</span><h2>"Peaks and spacings"</h2></header>
      <p class="lesson">
        "Atomic planes reflect strongly when the ray from the next plane down travels exactly "
        "one wavelength further. That’s Bragg’s law, " <b class="law">"λ = 2d sin θ"</b> "."
      </p>
      <WavelengthControls/>
      if @picked_row is some(row) and row.spacing is some(spacing) {
        <BraggFigure angle={row.angle} spacing={spacing} wavelength={lab.chosen.wavelength()}/>
      }
    </div>
    <div class="plots">
      <PeakTable/>
      if @marks is some(marks) { <Score marks={marks}/> }
    </div>
  </section>
}

view WavelengthControls() {
  <label>
    "X-ray tube"
    <select value={lab.chosen.tube} on.change={lab.adjust(it => it.tube = value)}>
      for tube in Tube.all {
        <option value={tube.name}>
          {tube.label}
          if tube.wavelength is some(wavelength) { ", {to_float(wavelength)} Å" }
        </option>
      }
    </select>
  </label>
  if wavelength_note(lab.chosen) is some(note) { <p class="lesson why">{note}</p> }
  if lab.chosen.tube is :other {
    <label>
      "Wavelength, in Å"
      <input
        inputmode="decimal"
        value={lab.chosen.other_wavelength}
        on.change={lab.adjust(it => it.other_wavelength = value)}
      />
    </label>
  }
}

// No column can be sorted, since the rows are always in order of angle.
view PeakTable() {
  live figures = Column.all.map(
    it => data_table.column(it.name, it.heading, sortable: false, numeric: it != :number)
  )
  live answer =
    data_table.column("answer", "True identity", hidden: @marks is none, has_data: false)
  live table =
    data_table.table(cells_of(lab.analysis), cells => cells.measured, @figures + [@answer])

  <data_table.Table
    table={@table}
    label="Peaks"
    cards={false}
    empty={
      if lab.chosen.peaks.is_on {
        "No peak clears the threshold. Try lowering it."
      } else {
        "Peak finding is switched off."
      }
    }
  >
    view cell(cells, field) {
      match field {
        "number" => <PickButton cells={cells}/>
        "spacing" => <b>{cells.spacing}</b>
        "answer" => <Answer name={@marks?.names.get(cells.number - 1) else none}/>
        else => "{@table.cell_text(cells, field)}"
      }
    }
  </data_table.Table>
  if @table.page_count > 1 { <data_table.Footer table={@table}/> }
  <UnderTable/>
}

view UnderTable() {
  // This is kept apart, so that moving a slider doesn't work it out again.
  live on_scan = remarks.on_scan(lab.imported)
  live all =
    [@on_scan] + Step.all.map(step => remarks.on_step(step, lab.scan, lab.analysis, lab.chosen))

  for i, warning in @all.flat_map(it => it.warnings) key i { <Warning text={warning}/> }
  <p class="lesson">
    "Heights are in counts. FWHM is the full width at half height, and is blank where the "
    "signal doesn’t fall that far on both sides."
    for i, note in @all.flat_map(it => it.notes) key i { " {note}" }
  </p>
}

view PickButton(cells: Cells) {
  live angle = Degrees.read(cells.measured)

  <button
    class="plain pick row-link"
    aria-label="Work out peak {cells.number}"
    aria-current={@picked_row?.peak.angle == @angle}
    on.click={@picked = @angle}
  >
    "{cells.number}"
  </button>
}

view Answer(name: Text?) {
  if name is some(known) {
    <span class="muted">{known}</span>
  } else {
    <span class="badge danger">"No true peak"</span>
  }
}

view Score(marks: Marking) {
  <p class="score">
    <b>
      "You found {marks.found_count()} of the {marks.true_count()} true peaks, "
      "and {marks.false_count().with_noun("false one", "false ones")}."
    </b>
    if not marks.missed.is_empty() {
      " Still missing: {marks.missed.map(it => it.name).join(", ")}."
    }
  </p>
}
