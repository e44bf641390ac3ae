// Which rows come through stripping.
import ../plain_scan { analysed, export_of, readings_with, rows_in, two_peaks, usual }

test "a peak beside a strong one keeps its row when both are stripped" {
  (pair, rows) = each<(List<(F64, F64)>, List<Text>)>(
    ([(28.1, 6000.0), (28.171, 3000.0)], ["28.107° 6028", "28.496° 8005", "40.000° 596"]),
    ([(28.0, 1000.0), (28.07, 500.0)], ["28.003° 999", "28.500° 7967", "40.000° 596"]),
    ([(28.95, 3000.0), (29.023, 1500.0)], ["28.501° 7971", "28.947° 2995", "40.000° 596"]),
  )
  text = export_of(readings_with(two_peaks + [(28.572, 4000.0), (40.103, 300.0)] + pair))
  expect rows_in(analysed(text, chosen: usual.switched(:stripping, true))) == rows
}
