import random
import ../plain_scan { analysed, export_of, readings_with, rows_in, two_peaks }
import ./export { read_export }

type Stride = still | short | long | backward

test "skipping the weighing of an unbroken sweep changes nothing" (
  size: u8,
  oddities: List<(u8, Stride, Text)>,
) {
  var rows = List<Row>(), angle = 40.0
  for position in 0..Int(size % 40) {
    (_, stride, text) = oddities.first_where(it => it.0 == position) else (0, :short, "")
    angle += match stride {
      :still => 0.0
      :short => 0.02
      :long => 0.5
      :backward => -0.02
    }

    rows.push(Row { position, text, reading: Reading { angle, counts: 1.0 } })
  }

  expect out_of_turn(rows) == strays_by_weight(rows)
}

test "a survey is kept, though a much finer close-up follows it" {
  text = export_of(
    readings_with(two_peaks, step: 0.1)
      + readings_with(two_peaks, first: 28.0, last: 29.0, step: 0.004)
  )
  read = read_export(text)
  expect read.kept.size == 441 and read.skipped.map(it => it.reason) == List.filled(11, :repeat)
  expect rows_in(analysed(text)) == ["28.500° 8000", "40.000° 361"]
}

test "no reading of any steady sweep is a stray, however its step differs from the others'" (
  seed: u32,
) {
  // Steps and angles are in thousandths. The sweeps may overlap, and each may run either way.
  var rng = random.new(seed), angles = List<Int>()
  for _ in 0..2 + rng.below(2) {
    step = [1, 4, 5, 20, 50, 100, 250, 500][rng.below(8)]
    start = 25_000 + 500 * rng.below(12)
    sweep = List.filled_by(12 + rng.below(if step < 20 { 200 } else { 40 }), i => start + step * i)
    angles += if rng.below(4) == 0 { sweep.reversed() } else { sweep }
  }

  header = each("", "40 30\n")
  read = read_export(
    header + export_of(angles.map(it => Reading { angle: F64(it) / 1000.0, counts: 7.0 }))
  )
  expect read.scan?.angles == Set.of(angles).keys().sorted().map(it => F64(it) / 1000.0)
}

test "a header's table of round numbers isn't a survey" {
  (step, value) = each((5.0, "45"), (1.0, "45"), (0.5, "4.5"))
  table_lines = List.filled_by(12, i => "{(50.0 + step * F64(i)).to_fixed(1)} {value}")
  readings = readings_with([], last: 27.0)
  read = read_export(table_lines.join("\n") + "\n" + export_of(readings))
  expect read.kept.map(it => it.reading) == readings
}
