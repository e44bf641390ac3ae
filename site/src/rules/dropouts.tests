// Zeros that the instrument wrote while it wasn't counting.
import ../plain_scan { analysed, export_of, plain_readings, readings_with, rows_in, two_rows }
import ./export { read_export }
import ./scan { Reading }

fn zeroed(readings: [Reading], from: F64, to: F64) -> List<Reading> {
  readings.map(it => if from <= it.angle <= to { Reading { ..it, counts: 0.0 } } else { it })
}

test "a dropout's lines are listed as one, and make no row" {
  (from, to, lines, rows) = each<(F64, F64, Int, List<Text>)>(
    (39.98, 40.04, 4, ["28.500° 7962", "40.000° 539"]),
    (35.0, 35.06, 4, two_rows),
    (43.0, 45.0, 101, two_rows),
  )
  text = export_of(zeroed(plain_readings(), from, to))
  expect rows_in(analysed(text)) == rows
  expect read_export(text).skipped.map(it => it.reason.label) == List.filled(lines, "Beam dropout")
}

test "a scan with a count of 1 at every tenth reading keeps its zeros" {
  var readings = readings_with([])
  for i in 0..readings.size {
    readings[i].counts = if i % 10 == 0 { 1.0 } else { 0.0 }
  }

  expect read_export(export_of(readings)).kept.size == 1001
}
