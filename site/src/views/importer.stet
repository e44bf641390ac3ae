// The dialog that takes in a student's own scan. Nothing changes until they've seen what was read.
import uploads
import widgets/dialog
import widgets/toasts
import ../lab
import ../rules/bench { Source }
import ../rules/export { Columns, Export, read_export }
import ../rules/plot { Span }
import ../rules/scan { Scan, fewest_readings }
import ./skipped_lines { SkippedLines }

// A long scan is a few hundred kilobytes. Much more is the wrong file, and would freeze the page.
const most_megabytes = 4
const most_bytes = most_megabytes * 1_000_000
const too_large = "That’s over {most_megabytes} MB, which is too large for a powder scan."

var is_open = false
var name = ""
var text = ""
var columns: Columns? = none

live preview = read_export(if @text.size > most_bytes { "" } else { @text }, chosen: @columns)

pub fn open(source: Source = Source { name: "", text: "" }) {
  (@name, @text, @columns) = (source.name, source.text, source.columns)
  @is_open = true
}

// Takes text that was pasted anywhere on the page, outside its fields.
pub fn take_paste(event: TextEvent) {
  if event.in_text_field or event.text.is_blank() { return }
  event.prevent_default()
  open(source: Source { name: "", text: event.text })
}

pub action open_file(files: List<File>) {
  restart if running

  file = files.first() else return
  if Files.size(file) > most_bytes { return refuse(too_large) }
  bytes = await Files.read_bytes(file) else return refuse("That file couldn’t be read.")
  open(source: Source { name: Files.name(file), text: export.file_text(bytes) })
}

fn refuse(why: Str) { toasts.show(why, kind: :error) }

fn accept() {
  if @preview.scan is none { return }
  lab.use_own(Source {
    name: if @name.is_blank() { "My scan" } else { @name.trim() },
    text: @text,
    columns: @columns,
  })

  @is_open = false
}

pub view Importer() {
  if @is_open {
    <dialog.AlertDialog class="importer" aria-label="Your scan" on.close={@is_open = false}>
      <form on.submit={accept()}>
        <h2>"Your scan"</h2>
        <label>
          "Paste the whole export, chatter and all"
          <textarea
            aria-label="Export"
            autofocus
            wrap="off"
            spellcheck="false"
            placeholder="2theta  counts\n20.00   312\n20.02   298\n…"
            value={edit @text}
          ></textarea>
        </label>
        if @preview.column_count > 2 or @columns is not none { <ColumnChoice/> }
        if not @text.is_blank() { <Preview/> }
        <label>"Name" <input placeholder="My scan" maxlength="80" value={edit @name}/></label>
        if lab.own is some(own) and own.text != @text {
          <p class="lesson">"This will take the place of “{own.name}”."</p>
        }
        <footer>
          <uploads.FileButton multiple={false} on.files={open_file(value)}>
            "Open a file…"
          </uploads.FileButton>
          <button type="button" class="end ghost" on.click={@is_open = false}>"Cancel"</button>
          <button class="primary" disabled={@preview.scan is none}>"Use this scan"</button>
        </footer>
      </form>
    </dialog.AlertDialog>
  }
}

view ColumnChoice() {
  live used = @preview.columns

  // Picking the other one's column swaps the two.
  fn choose(angle: Size, counts: Size) {
    @columns = if angle == counts {
      Columns { angle: @used.counts, counts: @used.angle }
    } else {
      Columns { angle, counts }
    }
  }

  <div class="row">
    <ColumnSelect
      label="Angles are in"
      chosen={@used.angle}
      on.choose={choose(value, @used.counts)}
    />
    <ColumnSelect
      label="Counts are in"
      chosen={@used.counts}
      on.choose={choose(@used.angle, value)}
    />
  </div>
}

view ColumnSelect(label: Str, chosen: Size, on.choose: Size) {
  <label>
    {label}
    <select value={chosen} on.change={on.choose(value)}>
      for column in 0..@preview.column_count {
        <option value="{column}">"Column {column + 1}"</option>
      }
    </select>
  </label>
}

view Preview() {
  if @preview.scan is some(found) {
    <Thumbnail found={found}/>
    <p role="status">
      "Found {found.counts.size} readings, from {found.first_angle()}° to {found.last_angle()}°."
    </p>
  } else if @text.size > most_bytes {
    <p class="alert warning" role="status">{too_large}</p>
  } else {
    <p class="alert warning" role="status">
      "Found {@preview.kept.size.with_noun("reading", "readings")}, and a scan needs {fewest_readings}. "
      "Each is a line with the angle 2θ, from 0 to 180, and then the counts."
    </p>
  }
  <SkippedLines lines={@preview.skipped}/>
}

view Thumbnail(found: Scan) {
  across = Span { low: found.first_angle(), high: found.last_angle() }
  up = plot.fitting_span(found.angles, [found.counts], across)

  <svg viewBox="0 0 {plot.size} {plot.size}" preserveAspectRatio="none" aria-hidden="true">
    <path d={plot.line_path(found.angles, found.counts, across, up)}/>
  </svg>
}
