// Bare numbers that look like readings, and are set aside.
import random
import ../testing/answers { reasons_in }
import ../testing/exports { Dialect, around_forty, short_counts, short_sweep }
import ../testing/scans { export_of, plain_readings, readings_with }
import ./export { read_export }
import ./maths { to_float }
import ./scan { Reading }
import ./settings { Tube }

test "bare numbers neither replace a reading nor cut one off, wherever they fall" {
  rows = if each(false, true) { around_forty().reversed() } else { around_forty() }
  position = each(0..=21)
  chatter = List.filled(each(1, 2), Text(each("40 30", "40,30", "25 45", "40.00,30 mA")))
  read = read_export((rows[..position] + chatter + rows[position..]).join("\n"))
  expect read.scan?.counts == List.filled(21, 500.0)
  expect read.skipped.map(it => it.text) == chatter
}

test "a header that gives the range or the step isn't the first reading" {
  header = each("20.00 20.22", "20.00 0.02")
  expect read_export("{header}\n" + short_sweep().join("\n")).scan?.counts == short_counts()
}

test "a reading whose zeros a spreadsheet trimmed isn't replaced" {
  chatter = each("40 30", "40;30")
  text = around_forty().join("\n").replace("40.00,500", "{chatter}\n40,500")
  expect read_export(text).scan?.counts == List.filled(21, 500.0)
}

test "a line that's written like a reading is a stray if it's out of turn" {
  var lines = around_forty()
  position = each(0, 5, 15, 21)
  lines.insert(position, each("40.00,30", "40.01,30"))
  read = read_export(lines.join("\n"))
  expect read.scan?.counts == List.filled(21, 500.0)
    and reasons_in(read) == [(position + 1, :stray)]
}

test "padding doesn't make a line less like a reading" {
  var lines = short_sweep()
  lines.insert(5, "20.10   7")
  expect (try read_export(lines.join("\n")).scan).counts[5] == 7.0
}

test "a log of temperatures isn't a second sweep" {
  rows = List.filled_by(400, i => "{(20.0 + 0.02 * F64(i)).to_fixed(2)} 500")
  log: List<Text> = ["24.98 45", "25.00 45", "25.03 46"]
  expect read_export((log + rows).join("\n")).scan?.counts == List.filled(400, 500.0)

  // This log is outside the scan's range, and has a line after every third reading.
  mixed =
    List.filled_by(400, i => rows[i] + if i % 3 == 1 { "\n{F64(3500 + i) / 100.0} 45" } else { "" })
  expect read_export(mixed.join("\n")).scan?.counts == List.filled(400, 500.0)
}

test "a status line may follow every reading" {
  status = each("25 45", "40 30", "25 C, 45 %", "25 C, 45 %\n40 kV, 30 mA")
  text = around_forty().map(line => "{line}\n{status}").join("\n")
  expect read_export(text).scan?.counts == List.filled(21, 500.0)
}

test "a last reading may be up to twenty steps beyond the one before it" {
  expect reasons_in(read_export((short_sweep() + ["20.60 7"]).join("\n"))).is_empty()
  expect reasons_in(read_export((short_sweep() + ["20.64 7"]).join("\n"))) == [(13, :stray)]
}

test "seven lines of bare numbers don't cut off the last reading" {
  rows = short_sweep()
  chatter = List.filled_by(7, i => "{30 + 10 * i} 45")
  expect read_export((rows[..11] + chatter + rows[11..]).join("\n")).scan?.counts == short_counts()
}

test "a lone reading isn't a stray" {
  expect read_export("20.0 5\n".repeat(each(1, 2))).kept.map(it => it.number) == [1]
}

type Status = words | units | bare_on_a_reading | bare_and_far

// Each status line goes before the reading with its number, or else at the end.
type Statuses = List<(u8, Status)> where it.size <= 7

test "no mix of status lines changes, adds or loses a reading" (
  statuses: Statuses,
  dialect: Dialect,
  start: u8,
  is_downward: Bool,
) {
  // Every sweep has 30 readings, and one of them is at 40°.
  hundredths = List.filled_by(30, i => 4000 + 2 * (i - Int(start % 30)))
  var lines = List<Text>(), listed = List<Int>()
  for i in 0..=30 {
    for (place, status) in statuses {
      if place % 31 != i { continue }
      lines.push(match status {
        :words => "TUBE 40 30"
        :units => "39.99 kV, 30 mA"
        :bare_on_a_reading => "40 30"
        :bare_and_far => "25 45"
      })

      listed.push(lines.size)
    }

    angle = hundredths.get(if is_downward { 29 - i } else { i }) else continue
    lines.push("{angle / 100}{dialect.mark}{(angle % 100).zero_pad(2)}{dialect.separator}{angle}")
  }

  read = read_export(lines.join("\n"))
  expect read.scan?.angles == hundredths.map(it => F64(it) / 100.0)
  expect read.scan?.counts == hundredths.map(it => F64(it))
  expect read.skipped.map(it => it.number) == listed
}

test "a header's table of round numbers isn't a survey" {
  (step, value) = each((5.0, "45"), (1.0, "45"), (0.5, "4.5"))
  table_lines = List.filled_by(12, i => "{(50.0 + step * F64(i)).to_fixed(1)} {value}")
  readings = readings_with([], last: 27.0)
  read = read_export(table_lines.join("\n") + "\n" + export_of(readings))
  expect read.kept.map(it => it.reading) == readings
}

test "a header's two wavelengths are set aside" {
  read = read_export("1.540598 1.0\n1.544426 0.5\n" + export_of(plain_readings()))
  expect read.skipped.map(it => (it.number, it.reason)) == [(1, :stray), (2, :stray)]
  expect read.kept.map(it => it.reading) == plain_readings()
}

test "no tube's wavelengths are readings, however they and the scan are written" (
  tube: Tube,
  seed: u32,
) {
  var rng = random.new(seed)
  (first, second) = (tube.wavelength else return, tube.alpha2 else return)
  weights = [["1.0", "0.5"], ["100", "50"]][rng.below(2)]
  header = "{to_float(first)} {weights[0]}\n{to_float(second)} {weights[1]}"

  // Copper's two lines are 0.004 apart, and a scan with a close-up has no one step.
  step = [0.004, 0.02, 0.05][rng.below(3)]
  start = 5.0 + F64(rng.below(30))
  var readings = readings_with([], first: start, last: start + 40.0 * step, step: step)
  if rng.below(2) == 0 {
    readings += readings_with([], first: 50.0, last: 52.0, step: 0.1)
  }

  text = export_of(readings)
  read =
    read_export(each("{header}\n{text}", "{header}\n2theta counts\n{text}", "{text}\n{header}"))
  expect read.kept.map(it => it.reading) == readings
}

test "a scan may itself be at angles as low as a wavelength" {
  readings = readings_with([], first: 1.0, last: each(1.18, 4.0))
    + readings_with([], first: 20.0, last: each(20.02, 22.0))
  expect read_export(export_of(readings)).kept.map(it => it.reading) == readings
}

type Stride = still | short | long | backward

test "skipping the weighing of an unbroken sweep changes nothing" (
  size: u8,
  oddities: List<(u8, Stride, Text)>,
) {
  var entries = List<Entry>(), angle = 40.0
  for position in 0..Int(size % 40) {
    (_, stride, text) = oddities.first_where(it => it.0 == position) else (0, :short, "")
    angle += match stride {
      :still => 0.0
      :short => 0.02
      :long => 0.5
      :backward => -0.02
    }

    entries.push(Entry { position, text, reading: Reading { angle, counts: 1.0 } })
  }

  expect out_of_turn(entries) == strays_by_weight(entries)
}
