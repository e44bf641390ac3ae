// An export's lines, columns and encodings. Strays, sweeps, the beat, dropouts, units, thousands
// and quoting each have a file of their own.
import ../testing/answers { reasons_in, without_dropouts }
import ../testing/exports { short_counts, short_sweep }

test "chatter is set aside, with its line number and a reason" {
  rows = short_sweep()
  lines = ["# Sample 4", "", "40 30", "20.00 0.02 20.22"]
    + rows[..6]
    + ["TEMP 24.1", "20.10 999", "200.0 5", "20.11 1e300", "35 12"]
    + rows[6..]
  read = read_export(lines.join(each("\n", "\r\n", "\r")))
  expect read.scan?.counts == short_counts()
  expect reasons_in(read) == [
    (1, :chatter), (3, :stray), (4, :other_shape), (11, :chatter), (12, :repeat),
    (13, :out_of_range), (14, :out_of_range), (15, :stray),
  ]
}

test "a byte-order mark doesn't cost the first reading" {
  expect read_export("\u{feff}" + short_sweep().join("\n")).scan?.counts == short_counts()
}

test "a scan that runs downward is put in order" {
  expect read_export(short_sweep().reversed().join("\n")).scan?.counts == short_counts()
}

test "a column of row numbers isn't taken for the angle" {
  rows = short_sweep()
  text = List.filled_by(12, i => "{i + 1} {rows[i]} 9").join("\n")
  expect read_export(text).scan?.counts == short_counts()
  expect read_export(text, chosen: Columns { angle: 1, counts: 3 }).scan?.counts
    == List.filled(12, 9.0)
  expect read_export(text, chosen: Columns { angle: 1, counts: 4 }).scan?.counts == short_counts()
}

test "whole or low angles aren't taken for row numbers" {
  (start, step) = each((20.0, 1.0), (0.5, 0.25))
  angles = List.filled_by(12, i => start + step * F64(i))
  expect read_export(angles.map(angle => "{angle} 100 10").join("\n")).scan?.angles == angles
}

test "a header that's longer than the scan doesn't decide its columns or its decimal mark" {
  text = "Anode=Cu,1.5406\n".repeat(30) + short_sweep().join("\n").replace(".", ",")
  expect read_export(text).scan?.counts == short_counts()
}

test "very fine steps aren't repeats" {
  text = List.filled_by(12, i => "20.{i.zero_pad(5)} {100 + i}").join("\n")
  expect read_export(text).scan?.counts == short_counts()
}

test "it takes ten readings to make a scan" {
  expect read_export("").scan is none
  expect read_export(short_sweep()[..9].join("\n")).scan is none
  expect read_export(short_sweep()[..10].join("\n")).scan is not none
}

test "every line that isn't blank is a reading or is listed" (rows: List<(u8, i32)>, noise: Text) {
  text = rows.map(row => "{row.0} {row.1}").join("\n")
    + "\n"
    + noise.replace("\r", "").replace("\u{feff}", "")
  read = read_export(text)
  expect read.kept.size + read.skipped.size == text.lines().count(line => not line.is_blank())
}

test "counts come through chatter unaltered" (extra: List<(i32, Bool)>) {
  var lines = short_sweep(), expected = short_counts()
  for i, (eighths, has_chatter) in extra {
    if has_chatter { lines.push("! detector reset {i}") }
    lines.push("{(20.24 + 0.02 * F64(i)).to_fixed(2)} {F64(eighths) / 8.0}")
    expected.push(F64(eighths) / 8.0)
  }

  expect read_export(lines.join("\n")).scan?.counts == without_dropouts(expected)
}

test "a file may be in UTF-8, Latin-1 or UTF-16" {
  expect file_text("2°") == "2°" and file_text([0x32, 0xb0]) == "2°"
  expect file_text([0xff, 0xfe, 0x32, 0, 0xb0, 0]) == "\u{feff}2°"
}
