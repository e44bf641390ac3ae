// Picks the readings out of an instrument's export, and accounts for every other line.
import ./numbers
import ./scan { Reading, Scan, median, steps_between }
import ./sweeps { Row, commonest, finest_step, strays }

// No detector counts this high, and sums of larger numbers could overflow.
const most_counts = 1e15

pub table Reason | label: Str {
  chatter        | "Not a reading"
  other_shape    | "Wrong number of columns"
  out_of_range   | "Impossible angle or count"
  stray          | "Doesn’t fit the readings around it"
  repeat         | "Angle already measured"
}

pub data SkippedLine { number: Int, text: Text, reason: Reason }

// Which columns to read, counting from zero.
pub data Columns { angle: Size, counts: Size }

// `scan` is none if there are too few readings.
pub data Export {
  scan: Scan?,
  reading_count: Int,
  skipped: List<SkippedLine>,
  column_count: Int,
  columns: Columns,
}

// A line, with the reason for leaving it out once there is one.
type Line { number: Int, text: Text, fields: List<Text>, values: List<F64>, reason: Reason? = none }

// Instruments' software writes UTF-8, Latin-1 or Windows' UTF-16. A wrong guess between the first
// two can only garble the chatter, since the numbers are plain ASCII.
pub fn file_text(bytes: [u8]) -> Text {
  if bytes is [0xff, 0xfe, ..] {
    return Text.from_utf16(List.filled_by(bytes.size / 2, i => bytes.load_le16(2 * i)))
  }

  if bytes.utf8() is some(text) { text } else { Text.from_latin1(bytes) }
}

// Guesses the columns, unless `chosen` names two that the export has.
pub fn read_export(text: Str, chosen: Columns? = none) -> Export {
  var lines = numbered_lines(text)
  column_count = usual_column_count(lines)
  columns = if chosen is some(wanted) and max(wanted.angle, wanted.counts) < column_count {
    wanted
  } else {
    guess_columns(lines, column_count)
  }

  unit = usual_unit(lines, column_count, columns.angle)
  for edit line in lines { line.reason = fault(line, column_count, columns, unit) }
  for position in strays(rows_of(lines, columns)) { lines[position].reason = :stray }

  // The sort is stable, so it's the first reading at each angle that's kept.
  var readings = List<Reading>()
  for row in rows_of(lines, columns).sorted_by(it => it.reading.angle) {
    if readings.last() is some(last) and row.reading.angle - last.angle < finest_step {
      lines[row.position].reason = :repeat
    } else {
      readings.push(row.reading)
    }
  }

  Export {
    scan: Scan.from_readings(readings),
    reading_count: readings.size,
    skipped: lines.filter_map(it => SkippedLine {
      number: it.number,
      text: it.text,
      reason: try it.reason,
    }),
    column_count,
    columns,
  }
}

// Blank lines are counted, so that the numbers match an editor's, but they aren't listed.
fn numbered_lines(text: Str) -> List<Line> {
  texts = text.replace("\u{feff}", "").replace("\r\n", "\n").replace("\r", "\n").lines()
  fields = texts.map(line => numbers.split_fields(line))
  mark = numbers.decimal_mark(fields)

  var lines = List<Line>()
  for i, line in texts {
    if line.is_blank() { continue }
    values = numbers.leading_numbers(fields[i], mark)
    lines.push(Line { number: i + 1, text: line, fields: fields[i], values })
  }

  lines
}

fn usual_column_count(lines: [Line]) -> Int {
  commonest(lines.map(line => line.values.size).filter(count => count >= 2)) else 2
}

// The angle comes first, unless the first column only numbers the rows from 0 or 1.
fn guess_columns(lines: [Line], column_count: Int) -> Columns {
  firsts =
    lines.filter_map(it => if it.values.size == column_count { it.values.first() } else { none })
  is_numbered = column_count > 2 and firsts.has(1.0) and median(steps_between(firsts)) == 1.0
  if is_numbered { Columns { angle: 1, counts: 2 } } else { Columns { angle: 0, counts: 1 } }
}

// What most lines have after their angle, which is nothing unless it's a word such as "deg".
fn usual_unit(lines: [Line], column_count: Int, column: Size) -> Text {
  units = lines.filter_map(line => {
    if line.values.size == column_count { Text(numbers.remark(line.fields[column])) } else { none }
  })

  commonest(units) else ""
}

fn fault(line: Line, column_count: Int, columns: Columns, unit: Str) -> Reason? {
  values = line.values
  if values.size < 2 { return :chatter }
  if values.size != column_count { return :other_shape }

  // A number with some other unit, such as "40 kV", isn't an angle.
  remark = numbers.remark(line.fields[columns.angle])
  if remark != "" and remark != unit { return :chatter }

  is_possible =
    0.0 <= values[columns.angle] <= 180.0 and values[columns.counts].abs() <= most_counts
  if is_possible { none } else { :out_of_range }
}

fn rows_of(lines: [Line], columns: Columns) -> List<Row> {
  var rows = List<Row>()
  for position, line in lines {
    if line.reason is not none { continue }
    reading = Reading { angle: line.values[columns.angle], counts: line.values[columns.counts] }
    rows.push(Row { position, text: line.text, reading })
  }

  rows
}
