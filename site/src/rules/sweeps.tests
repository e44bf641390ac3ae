import ../plain_scan { analysed, export_of, readings_with, rows_in, two_peaks }
import ./export { read_export }

type Stride = still | short | long | backward

test "skipping the weighing of an unbroken sweep changes nothing" (
  size: u8,
  oddities: List<(u8, Stride, Text)>,
) {
  var rows = List<Row>(), angle = 40.0
  for position in 0..Int(size % 40) {
    (_, stride, text) = oddities.first_where(it => it.0 == position) else (0, :short, "")
    angle += match stride {
      :still => 0.0
      :short => 0.02
      :long => 0.5
      :backward => -0.02
    }

    rows.push(Row { position, text, reading: Reading { angle, counts: 1.0 } })
  }

  expect out_of_turn(rows) == strays_by_weight(rows)
}

test "a survey is kept, though a much finer close-up follows it" {
  text = export_of(
    readings_with(two_peaks, step: 0.1)
      + readings_with(two_peaks, first: 28.0, last: 29.0, step: 0.004)
  )
  read = read_export(text)
  expect read.kept.size == 441 and read.skipped.map(it => it.reason) == List.filled(11, :repeat)
  expect rows_in(analysed(text)) == ["28.500° 8000", "40.000° 361"]
}
