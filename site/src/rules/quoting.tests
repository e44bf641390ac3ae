// Exports that a spreadsheet has written as CSV.
import csv
import random
import ../testing/answers { rows_in, usual }
import ../testing/scans { plain_readings, plain_rows }
import ./export { Columns, read_export }
import ./numbers { DecimalMark, split_fields }
import ./pipeline { analyse }
import ./scan { Reading }

type Layout = numbered_and_grouped | french_with_errors | with_a_status | french_counts_last

fn line_in(layout: Layout, number: Int, reading: Reading) -> Text {
  (angle, count) = (reading.angle.to_fixed(2), reading.counts.to_int_clamped())
  french = "\"{angle.replace(".", ",")}\""
  match layout {
    :numbered_and_grouped if count >= 1000 => "{number},{angle},\"{count.with_commas()}\""
    :numbered_and_grouped => "{number},{angle},{count}"
    :french_with_errors => "{french},{count},{reading.counts.sqrt().round()}"
    :with_a_status => "{angle},{count},\"OK\""
    :french_counts_last => "{french},2,{count}"
  }
}

test "a scan with some quoted cells is read whole, with its counts as they were written" {
  (layout, readings) = (each(Layout.all), plain_readings())
  text = List.filled_by(readings.size, i => line_in(layout, i + 1, readings[i])).join("\n")
  chosen = if layout is :french_counts_last { some(Columns { angle: 0, counts: 2 }) } else { none }
  read = read_export(text, chosen: chosen)
  expect read.skipped.size == 0 and read.kept.map(it => it.reading) == readings
  scan = try read.scan
  expect scan.counts[175] == 8104.0 and rows_in(analyse(scan, usual)) == plain_rows
}

// A cell has to be quoted if it holds a separator or a quote, and any other may be.
fn written(cell: Str, separator: Str, is_quoted: Bool) -> Text {
  needs_quotes = [separator, ";", "\t", `"`].any(it => cell.contains(it))
  if is_quoted or needs_quotes { "\"{cell.replace(`"`, `""`)}\"" } else { cell }
}

const remarks: List<Text> = ["OK", "slit 1,5", "open; 40 kV", "a\tb", `said "fine", 3`, ""]

test "a line has the cells that the CSV library finds in it" (
  choices: List<(u8, Bool)>,
  is_first_quoted: Bool,
) {
  cells = ["28.50", "28,50", "176", "8,104", "8 104", "8104,5", "-3"].map(it => Text(it)) + remarks
  (separator, symbol) = each<(csv.Separator, Str)>((',', ","), (';', ";"), ('\t', "\t"))
  drawn = choices.map(((choice, is_quoted)) => written(cells[choice % 13], symbol, is_quoted))
  line = ([written("28.50", symbol, is_first_quoted)] + drawn + ["7"]).join(symbol)
  expect split_fields(line) == csv.rows(line, separator)[0].map(it => it.replace(`"`, ""))
}

test "quoting any of an export's cells changes no reading" (seed: u32, mark: DecimalMark) {
  var rng = random.new(seed), lines = List<Text>()
  (separator, chance) = (each(",", ";", "\t"), each(0.0, 0.3, 1.0))
  (is_numbered, has_error, has_remark) = (rng.below(2) == 0, rng.below(2) == 0, rng.below(2) == 0)
  thousands = ["", " ", mark.thousands][rng.below(3)]
  unit = if is_numbered { "" } else { ["", "°", " deg"][rng.below(3)] }
  readings = plain_readings()[150..200]
  for i, reading in readings {
    var cells: List<Text> = [
      reading.angle.to_fixed(2).replace(".", mark.symbol) + unit,
      reading.counts.to_int_clamped().with_commas().replace(",", thousands),
    ]
    if is_numbered { cells.insert(0, "{i + 1}") }
    if has_error {
      cells.push(reading.counts.sqrt().to_fixed(1).replace(".", mark.symbol))
    }

    if has_remark { cells.push(remarks[rng.below(remarks.size)]) }
    lines.push(cells.map(cell => written(cell, separator, rng.float() < chance)).join(separator))
  }

  expect read_export(lines.join("\n")).kept.map(it => it.reading) == readings.list()
}
