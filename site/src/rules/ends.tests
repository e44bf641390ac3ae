// Rows near the ends of a scan's ranges.
import ../plain_scan { export_of, plain_readings, readings_with, report_on }

test "the account names a row that's too near an end" {
  whole = plain_readings()
  (readings, name) = each(
    (whole.filter(it => it.angle >= 28.4), "Peak 1 (28.524°)"),
    (whole.filter(it => it.angle <= 28.6), "Peak 1 (28.476°)"),
    (whole.filter(it => not (28.62 <= it.angle <= 29.08)), "Peak 1 (28.476°)"),
    (readings_with([(28.5, 4000.0), (44.9, 8000.0)]), "Peak 2 (44.876°)"),
  )
  expect report_on(export_of(readings)).contains("Caution: {name} is too near an end")
}

test "it names none while they're all clear of the ends" {
  first = each(25.0, 27.0)
  text = export_of(plain_readings().filter(it => it.angle >= first))
  expect not report_on(text).contains("Caution")
}
