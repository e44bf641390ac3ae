import random
import ../testing/answers { analysed, rows_in }
import ../testing/scans { export_of, plain_peaks, plain_readings, readings_with }
import ./export { read_export }
import ./maths { to_float }
import ./settings { Tube }

type Stride = still | short | long | backward

test "skipping the weighing of an unbroken sweep changes nothing" (
  size: u8,
  oddities: List<(u8, Stride, Text)>,
) {
  var entries = List<Entry>(), angle = 40.0
  for position in 0..Int(size % 40) {
    (_, stride, text) = oddities.first_where(it => it.0 == position) else (0, :short, "")
    angle += match stride {
      :still => 0.0
      :short => 0.02
      :long => 0.5
      :backward => -0.02
    }

    entries.push(Entry { position, text, reading: Reading { angle, counts: 1.0 } })
  }

  expect out_of_turn(entries) == strays_by_weight(entries)
}

test "a survey is kept, though a much finer close-up follows it" {
  text = export_of(
    readings_with(plain_peaks, step: 0.1)
      + readings_with(plain_peaks, first: 28.0, last: 29.0, step: 0.004)
  )
  read = read_export(text)
  expect read.kept.size == 441 and read.skipped.map(it => it.reason) == List.filled(11, :repeat)
  expect rows_in(analysed(text)) == ["28.500° 8000", "40.000° 361"]
}

test "a survey and a longer close-up are both kept whole, whatever their steps and order" (
  seed: u32,
) {
  // Steps and angles are in thousandths. Either sweep may come first, and may run either way.
  var rng = random.new(seed)
  (coarse, fine) = ([50, 100, 250, 500][rng.below(4)], [1, 4, 5, 20][rng.below(4)])
  survey = List.filled_by(15 + rng.below(40), i => 25_000 + coarse * i)
  start = survey[rng.below(survey.size)]
  var sweeps: List<List<Int>> = [
    survey,
    List.filled_by(120 + rng.below(100), i => start + fine * i),
  ]
  rng.shuffle(edit sweeps)
  angles = sweeps.flat_map(sweep => if rng.below(4) == 0 { sweep.reversed() } else { sweep })

  // A spreadsheet may have trimmed the angles' zeros.
  is_trimmed = each(false, true)
  lines = angles
    .map(it => F64(it) / 1000.0)
    .map(it => if is_trimmed { "{it} 7" } else { "{it.to_fixed(3)} 7" })
  expect read_export(each("", "90 30\n") + lines.join("\n")).scan?.angles
    == Set.of(angles).keys().sorted().map(it => F64(it) / 1000.0)
}

test "a header's table of round numbers isn't a survey" {
  (step, value) = each((5.0, "45"), (1.0, "45"), (0.5, "4.5"))
  table_lines = List.filled_by(12, i => "{(50.0 + step * F64(i)).to_fixed(1)} {value}")
  readings = readings_with([], last: 27.0)
  read = read_export(table_lines.join("\n") + "\n" + export_of(readings))
  expect read.kept.map(it => it.reading) == readings
}

test "a header's two wavelengths are set aside" {
  read = read_export("1.540598 1.0\n1.544426 0.5\n" + export_of(plain_readings()))
  expect read.skipped.map(it => (it.number, it.reason)) == [(1, :stray), (2, :stray)]
  expect read.kept.map(it => it.reading) == plain_readings()
}

test "no tube's wavelengths are readings, however they and the scan are written" (
  tube: Tube,
  seed: u32,
) {
  var rng = random.new(seed)
  (first, second) = (tube.wavelength else return, tube.alpha2 else return)
  weights = [["1.0", "0.5"], ["100", "50"]][rng.below(2)]
  header = "{to_float(first)} {weights[0]}\n{to_float(second)} {weights[1]}"

  // Copper's two lines are 0.004 apart, and a scan with a close-up has no one step.
  step = [0.004, 0.02, 0.05][rng.below(3)]
  start = 5.0 + F64(rng.below(30))
  var readings = readings_with([], first: start, last: start + 40.0 * step, step: step)
  if rng.below(2) == 0 {
    readings += readings_with([], first: 50.0, last: 52.0, step: 0.1)
  }

  text = export_of(readings)
  read =
    read_export(each("{header}\n{text}", "{header}\n2theta counts\n{text}", "{text}\n{header}"))
  expect read.kept.map(it => it.reading) == readings
}

test "a scan may itself be at angles as low as a wavelength" {
  readings = readings_with([], first: 1.0, last: each(1.18, 4.0))
    + readings_with([], first: 20.0, last: each(20.02, 22.0))
  expect read_export(export_of(readings)).kept.map(it => it.reading) == readings
}
