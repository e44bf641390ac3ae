import random
import ../testing/scans { coarse_export, sharp_peak }

// Twelve readings from 20.00° to 20.22°, whose counts run from 100 to 111.
fn sweep() -> List<Text> {
  List.filled_by(12, i => "20.{(2 * i).zero_pad(2)} {100 + i}")
}

fn sweep_counts() -> List<F64> { List.filled_by(12, i => F64(100 + i)) }

fn reasons(read: Export) -> List<(Int, Reason)> { read.skipped.map(it => (it.number, it.reason)) }

// A drawn count may be a zero among strong ones. dropouts.tests checks which those are.
fn without_dropouts(counts: [F64]) -> List<F64> {
  lost = dropouts(counts)
  List.filled_by(counts.size, i => i).filter(i => not lost.has(i)).map(i => counts[i])
}

test "chatter is set aside, with its line number and a reason" {
  rows = sweep()
  lines = ["# Sample 4", "", "40 30", "20.00 0.02 20.22"]
    + rows[..6]
    + ["TEMP 24.1", "20.10 999", "200.0 5", "20.11 1e300", "35 12"]
    + rows[6..]
  read = read_export(lines.join(each("\n", "\r\n", "\r")))
  expect read.scan?.counts == sweep_counts()
  expect reasons(read) == [
    (1, :chatter), (3, :stray), (4, :other_shape), (11, :chatter), (12, :repeat),
    (13, :out_of_range), (14, :out_of_range), (15, :stray),
  ]
}

// The 21 readings from 39.80° to 40.20°, each of 500 counts.
fn around_forty() -> List<Text> {
  List.filled_by(21, i => "{(39.8 + 0.02 * F64(i)).to_fixed(2)},500")
}

test "a status line with units is chatter, wherever it falls" {
  var lines = around_forty()
  position = each(0..=21)
  lines.insert(position, each("40 kV, 30 mA", "25 C, 45 %", "40.01 °C;45", "39.9 kV\t30"))
  read = read_export(lines.join("\n"))
  expect read.scan?.counts == List.filled(21, 500.0)
  expect reasons(read) == [(position + 1, :chatter)]
}

test "readings may have units of their own" {
  var lines = around_forty().map(line => line.replace(",", " deg, ") + " cps")
  lines[0] = "39.80, 500"
  lines.insert(5, "40 kV, 30 mA")
  read = read_export(lines.join("\n"))
  expect read.scan?.counts == List.filled(21, 500.0) and reasons(read) == [(6, :chatter)]
}

test "a remark after a count doesn't cost the reading" {
  var lines = around_forty().map(line => line + ",22")
  lines[10] = "40.00,500 OVERFLOW,22"
  expect read_export(lines.join("\n")).scan?.counts == List.filled(21, 500.0)
}

test "bare numbers neither replace a reading nor cut one off, wherever they fall" {
  rows = if each(false, true) { around_forty().reversed() } else { around_forty() }
  position = each(0..=21)
  chatter = List.filled(each(1, 2), Text(each("40 30", "40,30", "25 45", "40.00,30 mA")))
  read = read_export((rows[..position] + chatter + rows[position..]).join("\n"))
  expect read.scan?.counts == List.filled(21, 500.0)
  expect read.skipped.map(it => it.text) == chatter
}

test "a header that gives the range or the step isn't the first reading" {
  header = each("20.00 20.22", "20.00 0.02")
  expect read_export("{header}\n" + sweep().join("\n")).scan?.counts == sweep_counts()
}

test "a reading whose zeros a spreadsheet trimmed isn't replaced" {
  chatter = each("40 30", "40;30")
  text = around_forty().join("\n").replace("40.00,500", "{chatter}\n40,500")
  expect read_export(text).scan?.counts == List.filled(21, 500.0)
}

test "a line that's written like a reading is a stray if it's out of turn" {
  var lines = around_forty()
  position = each(0, 5, 15, 21)
  lines.insert(position, each("40.00,30", "40.01,30"))
  read = read_export(lines.join("\n"))
  expect read.scan?.counts == List.filled(21, 500.0) and reasons(read) == [(position + 1, :stray)]
}

test "a log of temperatures isn't a second sweep" {
  rows = List.filled_by(400, i => "{(20.0 + 0.02 * F64(i)).to_fixed(2)} 500")
  log: List<Text> = ["24.98 45", "25.00 45", "25.03 46"]
  expect read_export((log + rows).join("\n")).scan?.counts == List.filled(400, 500.0)

  // This log is outside the scan's range, and has a line after every third reading.
  mixed =
    List.filled_by(400, i => rows[i] + if i % 3 == 1 { "\n{F64(3500 + i) / 100.0} 45" } else { "" })
  expect read_export(mixed.join("\n")).scan?.counts == List.filled(400, 500.0)
}

test "a status line may follow every reading" {
  status = each("25 45", "40 30", "25 C, 45 %", "25 C, 45 %\n40 kV, 30 mA")
  text = around_forty().map(line => "{line}\n{status}").join("\n")
  expect read_export(text).scan?.counts == List.filled(21, 500.0)
}

test "of two sweeps the first is kept, and the second fills in beyond it" {
  longer = List.filled_by(each(15, 40), i => "20.{(2 * i).zero_pad(2)} 7")
  second = if each(false, true) { longer.reversed() } else { longer }
  read = read_export((sweep() + second).join("\n"))
  expect read.scan?.counts == sweep_counts() + List.filled(second.size - 12, 7.0)
  expect read.skipped.all(it => it.reason == :repeat)
}

test "an export without chatter keeps the first reading at each of its angles" {
  // Each range has its first angle and its step, in hundredths, and its number of readings.
  ranges = each<List<(Int, Int, Int)>>(
    [(2000, 2, 50), (2098, 2, 80)],
    [(2000, 2, 50), (2086, 2, 80)],
    [(2000, 2, 50), (2084, 2, 80)],
    [(2000, 1, 50), (2050, 10, 20)],
    [(5000, 2, 50), (2000, 2, 20)],
    [(2000, 2, 50), (3000, 2, 4), (4000, 2, 20)],
    [(2000, 5, 50), (2100, 1, 30)],
    [(2000, 2, 50), (2099, -2, 50)],
    [(2000, 2, 50), (2099, -2, 20)],
    [(2000, 2, 20), (2039, -2, 50)],
  )
  times = each(1, 2, 12)
  angles = ranges.flat_map(((first, step, size)) => {
    List.filled_by(size * times, i => first + step * (i / times))
  })

  text = List.filled_by(angles.size, i => "{(F64(angles[i]) / 100.0).to_fixed(2)} {i}").join("\n")
  firsts = List.filled_by(6000, angle => angles.find(angle)).filter_map(it => F64(try it))
  expect read_export(text).scan?.counts == firsts
}

test "sweeps whose angles differ by a hair don't make the rest of the scan look far apart" {
  again = List.filled_by(60, i => "20.{(2 * (i % 12)).zero_pad(2)}0{1 + i / 12} 7")
  read = read_export((List.filled_by(40, i => "20.{(2 * i).zero_pad(2)}00 5") + again).join("\n"))
  expect read.kept.size == 100
}

test "a sweep that's half fine and half coarse is kept whole" {
  angles = [40.02, 40.52, 40.54, 40.56, 40.58, 40.6, 40.62, 41.12, 41.62, 42.12, 42.62]
  expect read_export(angles.map(angle => "{angle} 5").join("\n")).scan?.angles == angles.list()
}

test "two ranges that are written in alternate lines are both kept" {
  lines = List.filled_by(12, i => "{sweep()[i]}\n50.{(2 * i).zero_pad(2)} 7") + ["20.24 112"]
  expect read_export(lines.join("\n")).scan?.counts
    == sweep_counts() + [112.0] + List.filled(12, 7.0)
}

test "rows that are in no order are all kept" (seed: u32) {
  size = each(12, 40, 300)
  var rows = List.filled_by(size, i => "{(20.0 + 0.02 * F64(i)).to_fixed(2)} {i}")
  var rng = random.new(seed)
  rng.shuffle(edit rows)
  expect read_export("40 30\n" + rows.join("\n")).scan?.counts == List.filled_by(size, i => F64(i))
}

test "a byte-order mark doesn't cost the first reading" {
  expect read_export("\u{feff}" + sweep().join("\n")).scan?.counts == sweep_counts()
}

test "a scan that runs downward is put in order" {
  expect read_export(sweep().reversed().join("\n")).scan?.counts == sweep_counts()
}

test "both ranges of a scan with a gap are kept" {
  read = read_export((sweep() + ["50.00 7", "50.02 8"]).join("\n"))
  expect read.kept.size == 14 and read.skipped.is_empty()
  expect (try read.scan).step().is_near(0.02, 1e-9)
}

test "a column of row numbers isn't taken for the angle" {
  rows = sweep()
  text = List.filled_by(12, i => "{i + 1} {rows[i]} 9").join("\n")
  expect read_export(text).scan?.counts == sweep_counts()
  expect read_export(text, chosen: Columns { angle: 1, counts: 3 }).scan?.counts
    == List.filled(12, 9.0)
  expect read_export(text, chosen: Columns { angle: 1, counts: 4 }).scan?.counts == sweep_counts()
}

test "whole or low angles aren't taken for row numbers" {
  (start, step) = each((20.0, 1.0), (0.5, 0.25))
  angles = List.filled_by(12, i => start + step * F64(i))
  expect read_export(angles.map(angle => "{angle} 100 10").join("\n")).scan?.angles == angles
}

test "a header that's longer than the scan doesn't decide its columns or its decimal mark" {
  text = "Anode=Cu,1.5406\n".repeat(30) + sweep().join("\n").replace(".", ",")
  expect read_export(text).scan?.counts == sweep_counts()
}

test "a last reading may be up to twenty steps beyond the one before it" {
  expect reasons(read_export((sweep() + ["20.60 7"]).join("\n"))).is_empty()
  expect reasons(read_export((sweep() + ["20.64 7"]).join("\n"))) == [(13, :stray)]
}

test "seven lines of bare numbers don't cut off the last reading" {
  rows = sweep()
  chatter = List.filled_by(7, i => "{30 + 10 * i} 45")
  expect read_export((rows[..11] + chatter + rows[11..]).join("\n")).scan?.counts == sweep_counts()
}

test "padding doesn't make a line less like a reading" {
  var lines = sweep()
  lines.insert(5, "20.10   7")
  expect (try read_export(lines.join("\n")).scan).counts[5] == 7.0
}

test "very fine steps aren't repeats" {
  text = List.filled_by(12, i => "20.{i.zero_pad(5)} {100 + i}").join("\n")
  expect read_export(text).scan?.counts == sweep_counts()
}

test "a lone reading isn't a stray" {
  expect read_export("20.0 5\n".repeat(each(1, 2))).kept.map(it => it.number) == [1]
}

test "it takes ten readings to make a scan" {
  expect read_export("").scan is none
  expect read_export(sweep()[..9].join("\n")).scan is none
  expect read_export(sweep()[..10].join("\n")).scan is not none
}

test "every line that isn't blank is a reading or is listed" (rows: List<(u8, i32)>, noise: Text) {
  text = rows.map(row => "{row.0} {row.1}").join("\n")
    + "\n"
    + noise.replace("\r", "").replace("\u{feff}", "")
  read = read_export(text)
  expect read.kept.size + read.skipped.size == text.lines().count(line => not line.is_blank())
}

test "counts come through chatter unaltered" (extra: List<(i32, Bool)>) {
  var lines = sweep(), expected = sweep_counts()
  for i, (eighths, has_chatter) in extra {
    if has_chatter { lines.push("! detector reset {i}") }
    lines.push("{(20.24 + 0.02 * F64(i)).to_fixed(2)} {F64(eighths) / 8.0}")
    expected.push(F64(eighths) / 8.0)
  }

  expect read_export(lines.join("\n")).scan?.counts == without_dropouts(expected)
}

table Dialect | separator: Str | mark: Str {
  spaces      | "   "          | "."
  tabs        | "\t"           | "."
  commas      | ","            | "."
  french      | ";"            | ","
}

type Status = words | units | bare_on_a_reading | bare_and_far

// Each status line goes before the reading with its number, or else at the end.
type Statuses = List<(u8, Status)> where it.size <= 7

test "no mix of status lines changes, adds or loses a reading" (
  statuses: Statuses,
  dialect: Dialect,
  start: u8,
  is_downward: Bool,
) {
  // Every sweep has 30 readings, and one of them is at 40°.
  hundredths = List.filled_by(30, i => 4000 + 2 * (i - Int(start % 30)))
  var lines = List<Text>(), listed = List<Int>()
  for i in 0..=30 {
    for (place, status) in statuses {
      if place % 31 != i { continue }
      lines.push(match status {
        :words => "TUBE 40 30"
        :units => "39.99 kV, 30 mA"
        :bare_on_a_reading => "40 30"
        :bare_and_far => "25 45"
      })

      listed.push(lines.size)
    }

    angle = hundredths.get(if is_downward { 29 - i } else { i }) else continue
    lines.push("{angle / 100}{dialect.mark}{(angle % 100).zero_pad(2)}{dialect.separator}{angle}")
  }

  read = read_export(lines.join("\n"))
  expect read.scan?.angles == hundredths.map(it => F64(it) / 100.0)
  expect read.scan?.counts == hundredths.map(it => F64(it))
  expect read.skipped.map(it => it.number) == listed
}

test "a file may be in UTF-8, Latin-1 or UTF-16" {
  expect file_text("2°") == "2°" and file_text([0x32, 0xb0]) == "2°"
  expect file_text([0xff, 0xfe, 0x32, 0, 0xb0, 0]) == "\u{feff}2°"
}

test "a header's numbers neither replace the first count nor come before it" {
  header = each("start end\n39.80 40.20", "kV mA\n39.5 30", "start end\n39.79 40.21")
  rows = around_forty().map(line => line.replace(",", " ") + ".0")
  read = read_export("{header}\n2theta counts\n" + rows.join("\n"))
  expect read.scan?.counts == List.filled(21, 500.0)
}

test "a status line isn't squeezed in between two readings" {
  text = List.filled_by(21, i => "{(39.81 + 0.02 * F64(i)).to_fixed(2)},500\n40 30").join("\n")
  expect read_export(text).scan?.counts == List.filled(21, 500.0)
}

test "numbers that are off the sweep's beat are chatter, in a header, a footer or a status line" (
  dialect: Dialect,
  thousandths: u16,
  is_downward: Bool,
) {
  // The sweep stops at every fiftieth of a degree, and the chatter is between two of those.
  near = F64(39_300 + 20 * (thousandths % 70) + 3 + thousandths / 70 % 15) / 1000.0
  rising = around_forty().map(line => in_dialect(line, dialect))
  rows = if is_downward { rising.reversed() } else { rising }
  labelled: List<Text> = ["kV mA", in_dialect("{near},30", dialect), "ready"]
  status: List<Text> = [in_dialect("{near},30.5", dialect)]
  place = each(-2..=21)
  lines = match place {
    -2 => labelled + rows
    -1 => rows + labelled
    else => rows[..place] + status + rows[place..]
  }

  expect read_export(lines.join("\n")).scan?.counts == List.filled(21, 500.0)
}

fn in_dialect(line: Str, dialect: Dialect) -> Text {
  line.replace(",", dialect.separator).replace(".", dialect.mark)
}

test "rounded angles, trimmed zeros and status lines don't put a reading off the beat" (
  ten_thousandths: u8,
  start: u8,
  status_after: u8,
) {
  step = F64(110 + Int(ten_thousandths)) / 10_000.0
  places = each(2, 3, 4)
  lines = List.filled_by(1000, i => {
    angle = (19.98 + F64(start % 5) / 100.0 + step * F64(i)).round_to(places)
    "{angle} {i}" + if i % 998 == status_after % 3 { "\nshutter open" } else { "" }
  })

  expect read_export(lines.join(each("\n", "\n\n"))).scan?.counts
    == List.filled_by(1000, i => F64(i))
}

test "a peak's top is read when its thousands are grouped by a space" {
  read = read_export(coarse_export(sharp_peak()).replace(".", ",").replace("2100", "2 100"))
  expect read.skipped == [] and read.scan?.counts == sharp_peak().map(it => F64(it))
}

// Each takes the place of the count with its number. Over half of the 81 stay under a thousand.
type StrongCounts = List<(u8, u32)> where it.size <= 35

fn with_strong(strong: StrongCounts) -> List<Int> {
  var counts = sharp_peak()
  for (place, count) in strong { counts[place % 81] = Int(count) }
  counts
}

// The lines of a coarse export, with `thousands` between the groups of each count's digits.
fn grouped_lines(counts: [Int], mark: Str, between: Str, thousands: Str) -> List<Text> {
  List.filled_by(counts.size, i => {
    (28.0 + 0.05 * F64(i)).to_fixed(2).replace(".", mark)
      + between
      + counts[i].with_commas().replace(",", thousands)
  })
}

test "grouping the thousands of the strong counts changes no reading" (
  strong: StrongCounts,
  mark: DecimalMark,
  place: u8,
  is_downward: Bool,
) {
  counts = with_strong(strong)
  (between, thousands) = each((" ", " "), ("   ", " "), ("\t", " "), (";", " "), (" ", "\u{202f}"))
  var lines = grouped_lines(counts, mark.symbol, between, thousands)
  if is_downward { lines.reverse() }
  chatter = each("40 30", "40 30 100")
  lines.insert(place % 82, chatter)
  read = read_export(lines.join("\n"))
  expect read.scan?.counts == without_dropouts(counts.map(it => F64(it)))
  expect read.skipped.filter(it => it.reason != :dropout).map(it => it.text) == [chatter]
}

test "only one to three digits, and then groups of three after single spaces, are one count" {
  (written, count) = each<(Text, F64?)>(
    ("12 345 678", 12_345_678.0),
    ("999 000", 999_000.0),
    ("0 532", 532.0),
    ("2 100 OVERFLOW", 2100.0),
    ("2  100", none),
    ("2\t100", none),
    ("2 10", none),
    ("2 1000", none),
    ("2000 100", none),
    ("2 100 7", none),
    ("2 1.5", none),
    ("2 100.5", none),
    ("-2 100", none),
  )
  read = read_export(coarse_export(sharp_peak()).replace("2100", written))
  expect read.kept.first_where(line => line.number == 41)?.reading.counts == count
}

test "spaces don't group thousands unless the usual line is two numbers parted by spaces" {
  var lines = coarse_export(sharp_peak(), between: each(",", ", ", ";", "\t", " deg, ", " 9 9 "))
    .lines()
    .map(line => Text(line))
  lines[40] = "30.00 2 100"
  expect reasons(read_export(lines.join("\n"))) == [(41, :other_shape)]
}

test "a third column isn't joined to the counts" {
  expect read_export(coarse_export(sharp_peak(), between: " 7 ")).scan?.counts
    == List.filled(81, 7.0)
}

test "a grouped line has to fit the sweep, and neither replaces a reading nor loses to chatter" {
  var lines = grouped_lines(sharp_peak(), ",", " ", " ")
  position = each(0, 1, 20, 40, 41, 81)
  lines.insert(position, each("28,00 40 100", "28 32 100", "29,00 5 000", "28,97 5 000", "30 30"))
  read = read_export(lines.join("\n"))
  expect read.scan?.counts == sharp_peak().map(it => F64(it))
  expect reasons(read) == [(position + 1, :stray)]
}

test "a status line after every reading doesn't hide that thousands are grouped" {
  status = each("25 45", "40 kV, 30 mA", "40 kV 30 mA")
  text = grouped_lines(sharp_peak(), ".", " ", " ").map(line => "{line}\n{status}").join("\n")
  expect read_export(text).scan?.counts == sharp_peak().map(it => F64(it))
}

test "an angle's unit may be followed by just a space" {
  read = read_export("40 kV 30 mA\n" + coarse_export(sharp_peak(), between: each("° ", " deg ")))
  expect read.kept.size == 81 and reasons(read) == [(1, :chatter)]
  expect read.scan == read_export(coarse_export(sharp_peak())).scan
}

test "giving most angles their unit changes no reading" (
  strong: StrongCounts,
  mark: DecimalMark,
  bare: u8,
) {
  counts = with_strong(strong)
  (unit, separator) = (each("°", " °", "deg", " deg"), each(" ", "   ", "\t", ";", ", "))
  lines = grouped_lines(counts, mark.symbol, separator, " ")[..bare % 41]
    + grouped_lines(counts, mark.symbol, "{unit}{separator}", " ")[bare % 41..]
  read = read_export("40 kV 30 mA\n" + lines.join("\n"))
  plain = read_export("40 kV 30 mA\n" + coarse_export(counts))
  expect read.scan == read_export(coarse_export(counts)).scan and reasons(read) == reasons(plain)
  expect reasons(read).filter(it => it.1 != :dropout) == [(1, :chatter)]
}

test "a line with a unit that no more than half of them have isn't a reading" {
  mark = each(".", ",")
  rows = grouped_lines(sharp_peak(), mark, " ", "")
  status = grouped_lines(List.filled(each(1, 81), 45), mark, each("° ", " deg "), "")
  read = read_export((status + rows).join("\n"))
  expect read.scan?.counts == sharp_peak().map(it => F64(it))
  expect read.skipped.map(it => it.text) == status
}

test "the decimals of a lone angle with a unit aren't taken for its count" {
  var lines = grouped_lines(sharp_peak(), ",", " ", "")
  lines[0] = each("28,00 deg 100", "28,00 ° 100", "28,00° 100")
  expect reasons(read_export(lines.join("\n"))) == [(1, :chatter)]
}

test "neither a long header nor a line with another unit upsets a scan in degrees" {
  (usual, other) = each(("° ", " deg "), (" deg ", "° "), ("° ", "°C "), (" deg ", " degC "))
  header = "Anode Cu\n".repeat(100) + "27.95{other}45\n"
  read = read_export(header + coarse_export(sharp_peak(), between: usual))
  expect read.scan == read_export(coarse_export(sharp_peak())).scan and read.skipped.size == 101
}
