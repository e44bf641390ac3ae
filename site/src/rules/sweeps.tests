// Real sweeps, which are kept however they're laid out.
import random
import ../testing/answers { analysed, rows_in }
import ../testing/exports { short_counts, short_sweep }
import ../testing/scans { export_of, plain_peaks, readings_with }
import ./export { read_export }

test "both ranges of a scan with a gap are kept" {
  read = read_export((short_sweep() + ["50.00 7", "50.02 8"]).join("\n"))
  expect read.kept.size == 14 and read.skipped.is_empty()
  expect (try read.scan).step().is_near(0.02, 1e-9)
}

test "two ranges that are written in alternate lines are both kept" {
  lines = List.filled_by(12, i => "{short_sweep()[i]}\n50.{(2 * i).zero_pad(2)} 7") + ["20.24 112"]
  expect read_export(lines.join("\n")).scan?.counts
    == short_counts() + [112.0] + List.filled(12, 7.0)
}

test "of two sweeps the first is kept, and the second fills in beyond it" {
  longer = List.filled_by(each(15, 40), i => "20.{(2 * i).zero_pad(2)} 7")
  second = if each(false, true) { longer.reversed() } else { longer }
  read = read_export((short_sweep() + second).join("\n"))
  expect read.scan?.counts == short_counts() + List.filled(second.size - 12, 7.0)
  expect read.skipped.all(it => it.reason == :repeat)
}

test "an export without chatter keeps the first reading at each of its angles" {
  // Each range has its first angle and its step, in hundredths, and its number of readings.
  ranges = each<List<(Int, Int, Int)>>(
    [(2000, 2, 50), (2098, 2, 80)],
    [(2000, 2, 50), (2086, 2, 80)],
    [(2000, 2, 50), (2084, 2, 80)],
    [(2000, 1, 50), (2050, 10, 20)],
    [(5000, 2, 50), (2000, 2, 20)],
    [(2000, 2, 50), (3000, 2, 4), (4000, 2, 20)],
    [(2000, 5, 50), (2100, 1, 30)],
    [(2000, 2, 50), (2099, -2, 50)],
    [(2000, 2, 50), (2099, -2, 20)],
    [(2000, 2, 20), (2039, -2, 50)],
  )
  times = each(1, 2, 12)
  angles = ranges.flat_map(((first, step, size)) => {
    List.filled_by(size * times, i => first + step * (i / times))
  })

  text = List.filled_by(angles.size, i => "{(F64(angles[i]) / 100.0).to_fixed(2)} {i}").join("\n")
  firsts = List.filled_by(6000, angle => angles.find(angle)).filter_map(it => F64(try it))
  expect read_export(text).scan?.counts == firsts
}

test "sweeps whose angles differ by a hair don't make the rest of the scan look far apart" {
  again = List.filled_by(60, i => "20.{(2 * (i % 12)).zero_pad(2)}0{1 + i / 12} 7")
  read = read_export((List.filled_by(40, i => "20.{(2 * i).zero_pad(2)}00 5") + again).join("\n"))
  expect read.kept.size == 100
}

test "a sweep that's half fine and half coarse is kept whole" {
  angles = [40.02, 40.52, 40.54, 40.56, 40.58, 40.6, 40.62, 41.12, 41.62, 42.12, 42.62]
  expect read_export(angles.map(angle => "{angle} 5").join("\n")).scan?.angles == angles.list()
}

test "rows that are in no order are all kept" (seed: u32) {
  size = each(12, 40, 300)
  var rows = List.filled_by(size, i => "{(20.0 + 0.02 * F64(i)).to_fixed(2)} {i}")
  var rng = random.new(seed)
  rng.shuffle(edit rows)
  expect read_export("40 30\n" + rows.join("\n")).scan?.counts == List.filled_by(size, i => F64(i))
}

test "a survey is kept, though a much finer close-up follows it" {
  text = export_of(
    readings_with(plain_peaks, step: 0.1)
      + readings_with(plain_peaks, first: 28.0, last: 29.0, step: 0.004)
  )
  read = read_export(text)
  expect read.kept.size == 441 and read.skipped.map(it => it.reason) == List.filled(11, :repeat)
  expect rows_in(analysed(text)) == ["28.500° 8000", "40.000° 361"]
}

test "a survey and a longer close-up are both kept whole, whatever their steps and order" (
  seed: u32,
) {
  // Steps and angles are in thousandths. Either sweep may come first, and may run either way.
  var rng = random.new(seed)
  (coarse, fine) = ([50, 100, 250, 500][rng.below(4)], [1, 4, 5, 20][rng.below(4)])
  survey = List.filled_by(15 + rng.below(40), i => 25_000 + coarse * i)
  start = survey[rng.below(survey.size)]
  var sweeps: List<List<Int>> = [
    survey,
    List.filled_by(120 + rng.below(100), i => start + fine * i),
  ]
  rng.shuffle(edit sweeps)
  angles = sweeps.flat_map(sweep => if rng.below(4) == 0 { sweep.reversed() } else { sweep })

  // A spreadsheet may have trimmed the angles' zeros.
  is_trimmed = each(false, true)
  lines = angles
    .map(it => F64(it) / 1000.0)
    .map(it => if is_trimmed { "{it} 7" } else { "{it.to_fixed(3)} 7" })
  expect read_export(each("", "90 30\n") + lines.join("\n")).scan?.angles
    == Set.of(angles).keys().sorted().map(it => F64(it) / 1000.0)
}
