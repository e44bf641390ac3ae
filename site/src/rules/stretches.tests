// Stretches of a scan whose lines were set aside.
import random
import ../testing/answers { analysed, report_on, rows_in }
import ../testing/scans { export_of, line_of, plain_readings }
import ./samples { Sample }
import ./scan { Reading }

// The plain scan, with `word` for some of its counts.
fn export_saying(word: Str, is_replaced: fn(Reading) -> Bool) -> Text {
  plain_readings()
    .map(it => if is_replaced(it) { "{it.angle} {word}" } else { line_of(it) })
    .join("\n")
}

test "the account warns of the stretch in which a peak overflowed" {
  text = export_saying("OVERFLOW", it => it.counts >= 1000.0)
  expect rows_in(analysed(text)) == ["40.000° 597"]
  expect report_on(text)
    .contains("Caution: Lines were set aside in 1 stretch of the scan, from 28.22° to 28.78°.")
}

test "it warns of a dropout's stretch too" {
  expect report_on(export_saying("0", it => 39.98 <= it.angle <= 40.04))
    .contains("Caution: Lines were set aside in 1 stretch of the scan, from 39.96° to 40.06°.")
}

test "a line or two, lines at an end, a plain gap and the practice scans get no such warning" {
  text = each(
    export_of(plain_readings()),
    export_saying("OVERFLOW", it => it.angle == 35.0),
    export_saying("OVERFLOW", it => 35.0 <= it.angle <= 35.02),
    export_saying("0", it => it.angle >= 43.0),
    export_of(plain_readings().filter(it => not (33.0 < it.angle < 35.0))),
    each(Sample.all).export_text(),
  )
  expect not report_on(text).contains("Lines were set aside")
}

test "the warning counts every stretch, and names the widest and lowest" (seed: u32) {
  // Each line has its reading's angle, in hundredths, unless it's to be set aside.
  var rng = random.new(seed), lines = List<(Int?, Text)>()
  for start in each<List<Int>>([2000], [2000, 2400], [2400, 2000]) {
    var sweep = List<(Int?, Text)>(), angle = start
    for _ in 0..6 {
      for _ in 0..12 {
        sweep.push((angle, "{(F64(angle) / 100.0).to_fixed(2)} {100 + rng.below(9)}"))
        angle += 2
      }

      // Readings may be missing, with or without lines in their place.
      angle += 2 * rng.below(6)
      for _ in 0..rng.below(3) { sweep.push((none, ["OVERFLOW", ""][rng.below(2)])) }
    }

    lines += if rng.below(2) == 0 { sweep } else { sweep.reversed() }
  }

  angles = lines.filter_map(line => line.0).sorted()
  var stretches = List<(Int, Int)>(), previous: Int? = none, is_interrupted = false
  for (reading, text) in lines {
    angle = reading else {
      if text != "" { is_interrupted = true }
      continue
    }

    if previous is some(other) and is_interrupted {
      (low, high) = (min(angle, other), max(angle, other))
      if high - low > 6 and not angles.any(it => low < it < high) { stretches.push((low, high)) }
    }

    (previous, is_interrupted) = (angle, false)
  }

  report = report_on(lines.map(line => line.1).join("\n"))
  if stretches.min_by(((low, high)) => (low - high, low)) is some((low, high)) {
    expect report.contains("Lines were set aside in {stretches.size} stretch")
    expect report.contains(" from {F64(low) / 100.0}° to {F64(high) / 100.0}°.")
  } else {
    expect not report.contains("Lines were set aside")
  }
}
