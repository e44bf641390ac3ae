// The lines of an export that weren't used, so that nothing is dropped in silence.
import fields
import extra/data_table
import ../rules/export { SkippedLine }

data ListedLine { number: Text, text: Text, reason: Text }
ListedLine is fields.Fields

pub view SkippedLines(lines: List<SkippedLine>) {
  live rows = lines.map(it => ListedLine {
    number: "{it.number}",
    text: it.text.first_bytes(200),
    reason: it.reason.label,
  })

  live columns = [
    data_table.column("number", "Line", sortable: false),
    data_table.column("reason", "Why", sortable: false),
    data_table.column("text", "Text", sortable: false),
  ]
  live table = data_table.table(@rows, row => row.number, @columns)

  if not lines.is_empty() {
    <details>
      <summary>"{lines.size.with_noun("line", "lines")} set aside"</summary>
      <data_table.Table
        table={@table}
        label="Lines set aside"
        cards={false}
        style.max-height="13rem"
      />
      if @table.page_count > 1 { <data_table.Footer table={@table}/> }
    </details>
  }
}
