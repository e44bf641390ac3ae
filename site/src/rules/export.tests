// Twelve readings from 20.00° to 20.22°, whose counts run from 100 to 111.
fn sweep() -> List<Text> {
  List.filled_by(12, i => "20.{(2 * i).zero_pad(2)} {100 + i}")
}

fn sweep_counts() -> List<F64> { List.filled_by(12, i => F64(100 + i)) }

fn reasons(read: Export) -> List<(Int, Reason)> { read.skipped.map(it => (it.number, it.reason)) }

test "chatter is set aside, with its line number and a reason" {
  rows = sweep()
  lines = ["# Sample 4", "", "40 30", "20.00 0.02 20.22"]
    + rows[..6]
    + ["TEMP 24.1", "20.10 999", "200.0 5", "20.11 1e300", "35 12"]
    + rows[6..]
  read = read_export(lines.join(each("\n", "\r\n", "\r")))
  expect read.scan?.counts == sweep_counts()
  expect reasons(read) == [
    (1, :chatter), (3, :stray), (4, :other_shape), (11, :chatter), (12, :repeat),
    (13, :out_of_range), (14, :out_of_range), (15, :stray),
  ]
}

// The 21 readings from 39.80° to 40.20°, each of 500 counts.
fn around_forty() -> List<Text> {
  List.filled_by(21, i => "{(39.8 + 0.02 * F64(i)).to_fixed(2)},500")
}

test "a status line with units is chatter, wherever it falls" {
  var lines = around_forty()
  position = each(0..=21)
  lines.insert(position, each("40 kV, 30 mA", "25 C, 45 %", "40.01 °C;45", "39.9 kV\t30"))
  read = read_export(lines.join("\n"))
  expect read.scan?.counts == List.filled(21, 500.0)
  expect reasons(read) == [(position + 1, :chatter)]
}

test "readings may have units of their own" {
  var lines = around_forty().map(line => line.replace(",", " deg, ") + " cps")
  lines.insert(5, "40 kV, 30 mA")
  read = read_export(lines.join("\n"))
  expect read.scan?.counts == List.filled(21, 500.0) and reasons(read) == [(6, :chatter)]
}

test "a remark after a count doesn't cost the reading" {
  var lines = around_forty().map(line => line + ",22")
  lines[10] = "40.00,500 OVERFLOW,22"
  expect read_export(lines.join("\n")).scan?.counts == List.filled(21, 500.0)
}

test "a byte-order mark doesn't cost the first reading" {
  expect read_export("\u{feff}" + sweep().join("\n")).scan?.counts == sweep_counts()
}

test "a scan that runs downward is put in order" {
  expect read_export(sweep().reversed().join("\n")).scan?.counts == sweep_counts()
}

test "both ranges of a scan with a gap are kept" {
  read = read_export((sweep() + ["50.00 7", "50.02 8"]).join("\n"))
  expect read.reading_count == 14 and read.skipped.is_empty()
  expect (try read.scan).step().is_near(0.02, 1e-9)
}

test "a column of row numbers isn't taken for the angle" {
  rows = sweep()
  text = List.filled_by(12, i => "{i + 1} {rows[i]} 9").join("\n")
  expect read_export(text).scan?.counts == sweep_counts()
  expect read_export(text, chosen: Columns { angle: 1, counts: 3 }).scan?.counts
    == List.filled(12, 9.0)
  expect read_export(text, chosen: Columns { angle: 1, counts: 4 }).scan?.counts == sweep_counts()
}

test "it takes ten readings to make a scan" {
  expect read_export("").scan is none
  expect read_export(sweep()[..9].join("\n")).scan is none
  expect read_export(sweep()[..10].join("\n")).scan is not none
}

test "every line that isn't blank is a reading or is listed" (rows: List<(u8, i32)>, noise: Text) {
  text = rows.map(row => "{row.0} {row.1}").join("\n")
    + "\n"
    + noise.replace("\r", "").replace("\u{feff}", "")
  read = read_export(text)
  expect read.reading_count + read.skipped.size == text.lines().count(line => not line.is_blank())
}

test "counts come through chatter unaltered" (extra: List<(i32, Bool)>) {
  var lines = sweep(), expected = sweep_counts()
  for i, (eighths, has_chatter) in extra {
    if has_chatter { lines.push("! detector reset {i}") }
    lines.push("{(20.24 + 0.02 * F64(i)).to_fixed(2)} {F64(eighths) / 8.0}")
    expected.push(F64(eighths) / 8.0)
  }

  expect read_export(lines.join("\n")).scan?.counts == expected
}

test "a file may be in UTF-8, Latin-1 or UTF-16" {
  expect file_text("2°") == "2°" and file_text([0x32, 0xb0]) == "2°"
  expect file_text([0xff, 0xfe, 0x32, 0, 0xb0, 0]) == "\u{feff}2°"
}
