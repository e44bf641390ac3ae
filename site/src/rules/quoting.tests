// Exports that a spreadsheet has written as CSV.
import ../plain_scan { plain_readings, rows_in, two_rows, usual }
import ./export { Columns, read_export }
import ./pipeline { analyse }
import ./scan { Reading }

type Layout = numbered_and_grouped | french_with_errors | with_a_status | french_counts_last

fn line_in(layout: Layout, number: Int, reading: Reading) -> Text {
  (angle, count) = (reading.angle.to_fixed(2), reading.counts.to_int_clamped())
  french = "\"{angle.replace(".", ",")}\""
  match layout {
    :numbered_and_grouped if count >= 1000 => "{number},{angle},\"{count.with_commas()}\""
    :numbered_and_grouped => "{number},{angle},{count}"
    :french_with_errors => "{french},{count},{reading.counts.sqrt().round()}"
    :with_a_status => "{angle},{count},\"OK\""
    :french_counts_last => "{french},2,{count}"
  }
}

test "a scan with some quoted cells is read whole, with its counts as they were written" {
  (layout, readings) = (each(Layout.all), plain_readings())
  text = List.filled_by(readings.size, i => line_in(layout, i + 1, readings[i])).join("\n")
  chosen = if layout is :french_counts_last { some(Columns { angle: 0, counts: 2 }) } else { none }
  read = read_export(text, chosen: chosen)
  expect read.skipped.size == 0 and read.kept.map(it => it.reading) == readings
  scan = try read.scan
  expect scan.counts[175] == 8104.0 and rows_in(analyse(scan, usual)) == two_rows
}
