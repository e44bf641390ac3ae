// Picks the readings out of an instrument's export, and accounts for every other line.
import ./dropouts { dropouts }
import ./entries { Entry, finest_step }
import ./maths { commonest, median, steps_between }
import ./numbers
import ./scan { Reading, Scan, fewest_readings }
import ./sheet { Line, Notation, Sheet, lines_of, numbers_on, read_sheet }
import ./strays { strays }

// No detector counts this high, and sums of larger numbers could overflow.
const most_counts = 1e15

pub table Reason | label: Str {
  chatter        | "Not a reading"
  other_shape    | "Wrong number of columns"
  out_of_range   | "Impossible angle or count"
  stray          | "Doesn’t fit the readings around it"
  dropout        | "Beam dropout"
  repeat         | "Angle already measured"
}

// Lines are numbered from one, and blank ones count, so that the numbers match an editor's.
pub data KeptLine { number: Int, reading: Reading }
pub data SkippedLine { number: Int, text: Text, reason: Reason }

// Which columns to read, counting from zero.
pub data Columns { angle: Size, counts: Size }

// `scan` is none if there are too few readings. `kept` says where each came from, in order of
// angle.
pub data Export {
  scan: Scan?,
  kept: List<KeptLine>,
  skipped: List<SkippedLine>,
  column_count: Int,
  columns: Columns,
  notation: Notation,
}

// Instruments' software writes UTF-8, Latin-1 or Windows' UTF-16. A wrong guess between the first
// two can only garble the chatter, since the numbers are plain ASCII.
pub fn file_text(bytes: [u8]) -> Text {
  if bytes is [0xff, 0xfe, ..] {
    return Text.from_utf16(List.filled_by(bytes.size / 2, i => bytes.load_le16(2 * i)))
  }

  if bytes.utf8() is some(text) { text } else { Text.from_latin1(bytes) }
}

// Guesses the columns, unless `chosen` names two that the export has.
pub fn read_export(text: Str, chosen: Columns? = none) -> Export {
  spec written = lines_of(text)

  // Each line that isn't blank is a reading or is set aside: never both, and never twice.
  claim every i, line in written {
    result.kept.count(it => it.number == i + 1) + result.skipped.count(it => it.number == i + 1)
      == if line.is_blank() { 0 } else { 1 }
  }

  // A line that's set aside is quoted as it was written.
  claim every line in result.skipped { written.get(line.number - 1) == line.text }

  // The reason that's given is true of that line.
  claim every line in result.skipped {
    applies(
      line.reason,
      numbers.split_fields(numbers.without_unit(line.text, result.notation.degrees)),
      numbers_on(line.text, result.notation),
      result.column_count,
      result.columns,
    )
  }

  // A reading's angle and count are the numbers in the two columns of its own line.
  claim every line in result.kept {
    1 <= line.number <= written.size
      and is_read_from(
        line.reading,
        numbers_on(written[line.number - 1], result.notation),
        result.columns,
      )
  }

  // The scan has exactly those readings, and there's a scan whenever there are enough of them.
  claim (result.scan is not none) == (result.kept.size >= fewest_readings)
  claim if result.scan is some(found) {
    found.counts.size == result.kept.size and every i, line in result.kept {
      identical(found.angles[i], line.reading.angle)
        and identical(found.counts[i], line.reading.counts)
    }
  }

  // An export of three or more columns never has two of them joined into one count.
  claim if result.notation.joins_thousands { result.column_count == 2 }

  // The counts are never the angles over again.
  claim result.columns.angle != result.columns.counts

  claim if chosen is some(wanted)
      and wanted.angle != wanted.counts
      and max(wanted.angle, wanted.counts) < result.column_count {
    result.columns == wanted
  }

  sheet = read_sheet(text)
  columns = columns_to_read(sheet, chosen)
  (kept, skipped) = sift(sheet, columns)
  Export {
    scan: Scan.from_readings(kept.map(line => line.reading)),
    kept,
    skipped,
    column_count: sheet.column_count,
    columns,
    notation: sheet.notation,
  }
}

spec fn is_read_from(reading: Reading, values: [F64], columns: Columns) -> Bool {
  max(columns.angle, columns.counts) < values.size
    and identical(reading.angle, values[columns.angle])
    and identical(reading.counts, values[columns.counts])
}

// Whether a line is a stray or a repeat, or its zero is a dropout, depends on the other lines, and
// is only tested.
spec fn applies(
  reason: Reason,
  fields: [Text],
  values: [F64],
  column_count: Int,
  columns: Columns,
) -> Bool {
  match reason {
    :chatter =>
      values.size < 2 or (fields.get(columns.angle) is some(field) and numbers.remark(field) != "")
    :other_shape => values.size != column_count
    :out_of_range => (values.get(columns.angle) is some(angle) and not (0.0 <= angle <= 180.0))
      or (values.get(columns.counts) is some(counts) and not (counts.abs() <= most_counts))
    :dropout => values.get(columns.counts) == some(0.0)
    :stray | :repeat => true
  }
}

fn columns_to_read(sheet: Sheet, chosen: Columns?) -> Columns {
  if chosen is some(wanted)
      and wanted.angle != wanted.counts
      and max(wanted.angle, wanted.counts) < sheet.column_count {
    wanted
  } else {
    guess_columns(sheet)
  }
}

// The angle comes first, unless the first column only numbers the lines from 0 or 1.
fn guess_columns(sheet: Sheet) -> Columns {
  firsts = sheet.lines.filter_map(line => {
    if line.values.size == sheet.column_count { line.values.first() } else { none }
  })

  is_numbered = sheet.column_count > 2 and firsts.has(1.0) and median(steps_between(firsts)) == 1.0
  if is_numbered { Columns { angle: 1, counts: 2 } } else { Columns { angle: 0, counts: 1 } }
}

// Each line is first judged by itself. Strays, dropouts and repeats are then found in turn, each
// among the lines that are left.
fn sift(sheet: Sheet, columns: Columns) -> (List<KeptLine>, List<SkippedLine>) {
  claim every i, line in sheet.lines {
    result.0.count(it => it.number == i + 1) + result.1.count(it => it.number == i + 1)
      == if line.text.is_blank() { 0 } else { 1 }
  }

  claim every it in result.1 {
    sheet.lines.get(it.number - 1) is some(line)
      and line.text == it.text
      and applies(it.reason, line.fields, line.values, sheet.column_count, columns)
  }

  claim every it in result.0 {
    sheet.lines.get(it.number - 1) is some(line) and is_read_from(it.reading, line.values, columns)
  }

  claim every i in 1..result.0.size { result.0[i - 1].reading.angle < result.0[i].reading.angle }

  lines = sheet.lines
  unit = usual_unit(sheet, columns.angle)
  var reasons = lines.map(line => fault(line, sheet.column_count, columns, unit))
  mark_strays(lines, columns, edit reasons)

  // These go before the repeats, so that an angle that's measured again keeps its real reading.
  mark_dropouts(lines, columns, edit reasons)
  kept = first_at_each_angle(entries_of(lines, reasons, columns), edit reasons)
  (kept, skipped_lines(lines, reasons))
}

// What most lines have after their angle, which is nothing unless it's a word such as "deg".
fn usual_unit(sheet: Sheet, column: Size) -> Text {
  if sheet.notation.degrees is some(name) and column == 0 { return name }
  units = sheet.lines.filter_map(line => {
    if line.values.size != sheet.column_count { return none }
    Text(numbers.remark(line.fields[column]))
  })

  commonest(units) else ""
}

fn fault(line: Line, column_count: Int, columns: Columns, unit: Str) -> Reason? {
  claim if line.text.is_blank() { result is not none }
  claim if result is some(reason) and not line.text.is_blank() {
    applies(reason, line.fields, line.values, column_count, columns)
  }

  values = line.values
  if values.size < 2 or line.text.is_blank() { return :chatter }
  if values.size != column_count { return :other_shape }

  // A number with some other unit, such as "40 kV", isn't an angle.
  remark = numbers.remark(line.fields[columns.angle])
  if remark != "" and remark != unit { return :chatter }

  is_possible =
    0.0 <= values[columns.angle] <= 180.0 and values[columns.counts].abs() <= most_counts
  if is_possible { none } else { :out_of_range }
}

// The lines that there's no reason yet to set aside.
fn entries_of(lines: [Line], reasons: [Reason?], columns: Columns) -> List<Entry> {
  require reasons.size == lines.size

  claim every i, reason in reasons {
    result.count(entry => entry.position == i) == if reason is none { 1 } else { 0 }
  }

  claim every entry in result {
    0 <= entry.position < lines.size
      and is_read_from(entry.reading, lines[entry.position].values, columns)
  }

  var entries = List<Entry>()
  for position, line in lines {
    if reasons[position] is not none { continue }
    reading = Reading { angle: line.values[columns.angle], counts: line.values[columns.counts] }
    entries.push(Entry { position, text: line.text, reading, gaps_in_count: line.gaps_in_count })
  }

  entries
}

fn mark_strays(lines: [Line], columns: Columns, edit reasons: List<Reason?>) {
  require reasons.size == lines.size

  claim reasons.size == lines.size
  claim every i, reason in old reasons { reasons[i] == reason or reasons[i] == some(:stray) }

  for position in strays(entries_of(lines, reasons, columns)) { reasons[position] = :stray }
}

fn mark_dropouts(lines: [Line], columns: Columns, edit reasons: List<Reason?>) {
  require reasons.size == lines.size

  claim reasons.size == lines.size
  claim every i, reason in old reasons {
    reasons[i] == reason
      or (reasons[i] == some(:dropout) and lines[i].values.get(columns.counts) == some(0.0))
  }

  entries = entries_of(lines, reasons, columns)
  for at in dropouts(entries.map(entry => entry.reading.counts)) {
    reasons[entries[at].position] = :dropout
  }
}

// Marks the other entries as repeats.
fn first_at_each_angle(entries: [Entry], edit reasons: List<Reason?>) -> List<KeptLine> {
  proved require every i, reason in reasons {
    entries.count(entry => entry.position == i) == if reason is none { 1 } else { 0 }
  }

  claim reasons.size == (old reasons).size
  claim every i, reason in reasons {
    result.count(line => line.number == i + 1) == if reason is none { 1 } else { 0 }
  }

  claim every i, reason in old reasons { reasons[i] == reason or reasons[i] == some(:repeat) }

  claim every line in result {
    any entry in entries {
      line.number == entry.position + 1 and identical(line.reading, entry.reading)
    }
  }

  claim every i in 1..result.size { result[i - 1].reading.angle < result[i].reading.angle }

  // The sort is stable, so it's the first reading at each angle that's kept.
  by_angle = entries.sorted_by(entry => entry.reading.angle)
  var kept = List<KeptLine>()
  for at, entry in by_angle {
    invariant every i, reason in reasons {
      kept.count(line => line.number == i + 1) + by_angle[at..].count(it => it.position == i)
        == if reason is none { 1 } else { 0 }
    }

    if kept.last() is some(last) and not (entry.reading.angle - last.reading.angle >= finest_step) {
      reasons[entry.position] = :repeat
    } else {
      proof if kept.last() is some(last) { a_step_rises(last.reading.angle, entry.reading.angle) }
      kept.push(KeptLine { number: entry.position + 1, reading: entry.reading })
    }
  }

  kept
}

proof fn a_step_rises(from: F64, to: F64) {
  claim if to - from >= finest_step { from < to }
}

fn skipped_lines(lines: [Line], reasons: [Reason?]) -> List<SkippedLine> {
  require reasons.size == lines.size

  claim every i, line in lines {
    result.count(it => it.number == i + 1)
      == if reasons[i] is none or line.text.is_blank() { 0 } else { 1 }
  }

  claim every line in result {
    lines.get(line.number - 1)?.text == line.text
      and not line.text.is_blank()
      and reasons[line.number - 1] == some(line.reason)
  }

  var skipped = List<SkippedLine>()
  for position, line in lines {
    if reasons[position] is some(reason) and not line.text.is_blank() {
      skipped.push(SkippedLine { number: position + 1, text: line.text, reason })
    }
  }

  skipped
}
