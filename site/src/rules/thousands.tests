// Counts whose thousands are grouped by spaces.
import ../testing/answers { reasons_in, without_dropouts }
import ../testing/exports { StrongCounts, grouped_lines, with_strong }
import ../testing/scans { coarse_export, sharp_peak }
import ./export { read_export }
import ./numbers { DecimalMark }

test "a peak's top is read when its thousands are grouped by a space" {
  read = read_export(coarse_export(sharp_peak()).replace(".", ",").replace("2100", "2 100"))
  expect read.skipped == [] and read.scan?.counts == sharp_peak().map(it => F64(it))
}

test "grouping the thousands of the strong counts changes no reading" (
  strong: StrongCounts,
  mark: DecimalMark,
  place: u8,
  is_downward: Bool,
) {
  counts = with_strong(strong)
  (between, thousands) = each((" ", " "), ("   ", " "), ("\t", " "), (";", " "), (" ", "\u{202f}"))
  var lines = grouped_lines(counts, mark.symbol, between, thousands)
  if is_downward { lines.reverse() }
  chatter = each("40 30", "40 30 100")
  lines.insert(place % 82, chatter)
  read = read_export(lines.join("\n"))
  expect read.scan?.counts == without_dropouts(counts.map(it => F64(it)))
  expect read.skipped.filter(it => it.reason != :dropout).map(it => it.text) == [chatter]
}

test "only one to three digits, and then groups of three after single spaces, are one count" {
  (written, count) = each<(Text, F64?)>(
    ("12 345 678", 12_345_678.0),
    ("999 000", 999_000.0),
    ("0 532", 532.0),
    ("2 100 OVERFLOW", 2100.0),
    ("2  100", none),
    ("2\t100", none),
    ("2 10", none),
    ("2 1000", none),
    ("2000 100", none),
    ("2 100 7", none),
    ("2 1.5", none),
    ("2 100.5", none),
    ("-2 100", none),
  )
  read = read_export(coarse_export(sharp_peak()).replace("2100", written))
  expect read.kept.first_where(line => line.number == 41)?.reading.counts == count
}

test "spaces don't group thousands unless the usual line is two numbers parted by spaces" {
  var lines = coarse_export(sharp_peak(), between: each(",", ", ", ";", "\t", " deg, ", " 9 9 "))
    .lines()
    .map(line => Text(line))
  lines[40] = "30.00 2 100"
  expect reasons_in(read_export(lines.join("\n"))) == [(41, :other_shape)]
}

test "a third column isn't joined to the counts" {
  expect read_export(coarse_export(sharp_peak(), between: " 7 ")).scan?.counts
    == List.filled(81, 7.0)
}

test "a grouped line has to fit the sweep, and neither replaces a reading nor loses to chatter" {
  var lines = grouped_lines(sharp_peak(), ",", " ", " ")
  position = each(0, 1, 20, 40, 41, 81)
  lines.insert(position, each("28,00 40 100", "28 32 100", "29,00 5 000", "28,97 5 000", "30 30"))
  read = read_export(lines.join("\n"))
  expect read.scan?.counts == sharp_peak().map(it => F64(it))
  expect reasons_in(read) == [(position + 1, :stray)]
}

test "a status line after every reading doesn't hide that thousands are grouped" {
  status = each("25 45", "40 kV, 30 mA", "40 kV 30 mA")
  text = grouped_lines(sharp_peak(), ".", " ", " ").map(line => "{line}\n{status}").join("\n")
  expect read_export(text).scan?.counts == sharp_peak().map(it => F64(it))
}
