// Stretches of a scan whose lines were set aside.
import ../plain_scan { analysed, export_of, line_of, plain_readings, report_on, rows_in }
import ./samples { Sample }
import ./scan { Reading }

// The plain scan, with `word` for some of its counts.
fn export_with(word: Str, is_replaced: fn(Reading) -> Bool) -> Text {
  plain_readings()
    .map(it => if is_replaced(it) { "{it.angle} {word}" } else { line_of(it) })
    .join("\n")
}

test "the account warns of the stretch in which a peak overflowed" {
  text = export_with("OVERFLOW", it => it.counts >= 1000.0)
  expect rows_in(analysed(text)) == ["40.000° 597"]
  expect report_on(text)
    .contains("Caution: Lines were set aside in 1 stretch of the scan, from 28.22° to 28.78°.")
}

test "it warns of a dropout's stretch too" {
  expect report_on(export_with("0", it => 39.98 <= it.angle <= 40.04))
    .contains("Caution: Lines were set aside in 1 stretch of the scan, from 39.96° to 40.06°.")
}

test "a line or two, lines at an end, a plain gap and the practice scans get no such warning" {
  text = each(
    export_of(plain_readings()),
    export_with("OVERFLOW", it => it.angle == 35.0),
    export_with("OVERFLOW", it => 35.0 <= it.angle <= 35.02),
    export_with("0", it => it.angle >= 43.0),
    export_of(plain_readings().filter(it => not (33.0 < it.angle < 35.0))),
    each(Sample.all).export_text(),
  )
  expect not report_on(text).contains("Lines were set aside")
}
