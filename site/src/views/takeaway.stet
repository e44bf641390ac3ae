// What a student leaves with: the written account, and the peak table as a file.
import icons { Icon }
import widgets/toasts
import ../lab
import ../rules/account
import ../rules/peak_table

live paragraphs = account.describe(lab.source.name, lab.imported, lab.chosen, lab.analysis)
live report = account.report(@paragraphs, lab.analysis)

var uses_decimal_commas = false

action copy_report() {
  skip if running

  if await Clipboard.write(@report) {
    toasts.show("Copied the account and the peak table.", kind: :success)
  } else {
    toasts.show("This browser wouldn’t copy it. Download it instead.", kind: :error)
  }
}

fn download_table() {
  text = peak_table.to_csv(
    peak_table.cells_of(lab.analysis),
    if @uses_decimal_commas { :comma } else { :point },
  )
  download("peaks.csv", "text/csv", text)
}

fn download(ending: Str, content_type: Str, text: Str) {
  Files.download(Files.from_bytes("{lab.source.name} {ending}", content_type, text))
}

pub view Takeaway() {
  <section class="stage results" id="account">
    <div class="controls">
      <header><span class="numeral">"8"</span><h2>"Written account"</h2></header>
      <p class="lesson">
        "Other settings would have given other peaks, so a table should never travel alone. "
        "The report has this account of your settings, and then the table."
      </p>
      <button class="primary" on.click={download("report.txt", "text/plain", @report)}>
        <Icon name={icons.download}/>"Download the report"
      </button>
      <button on.click={copy_report()}><Icon name={icons.clipboard_copy}/>"Copy the report"</button>
      <button on.click={download_table()}>
        <Icon name={icons.sheet}/>"Download the table as CSV"
      </button>
      <label>
        <input type="checkbox" checked={edit @uses_decimal_commas}/>"Use decimal commas in the CSV"
      </label>
    </div>
    <article aria-label="Account of your settings">
      for paragraph in @paragraphs { <p><b>"{paragraph.heading}. "</b> {paragraph.text}</p> }
    </article>
  </section>
}
