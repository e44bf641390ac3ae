fn span(low: F64, high: F64) -> Span { Span { low, high } }

test "ticks fall on round numbers" {
  expect span(20.0, 80.0).ticks(3).map(it => it.label) == ["20", "40", "60", "80"]
  expect span(28.31, 28.62).ticks(4).map(it => it.label) == ["28.4", "28.5", "28.6"]
  expect span(-30.0, 120.0).ticks(3).map(it => (it.label, it.percent))
    == [("0", 20.0), ("50", 53.33), ("100", 86.67)]
  expect span(0.0, 1.2e6).ticks(3).map(it => it.label) == ["0", "500k", "1M"]
}

test "a line goes through each reading, with higher counts nearer the top" {
  line = line_path([10.0, 15.0, 20.0], [0.0, 80.0, 20.0], span(10.0, 20.0), span(0.0, 100.0))
  expect line == "M0 1000L500 200L1000 800"
  expect area_path(line, span(-100.0, 100.0)) == line + "V500H0Z"
}

test "a long scan is thinned without losing a spike" {
  angles = List.filled_by(20_000, i => F64(i))
  var counts = List.filled(20_000, 50.0)
  counts[7777] = 100.0
  counts[7778] = 0.0
  line = line_path(angles, counts, span(0.0, 20_000.0), span(0.0, 100.0))
  expect line.contains(" 0L") and line.contains(" 1000L") and line.size < 20_000
}

test "the vertical axis fits only what's in view" {
  angles = [1.0, 2.0, 3.0, 4.0, 5.0]
  expect fitting_span(angles, [[10.0, 100.0, 10.0, 10.0, 900.0]], span(1.0, 3.0))
    == span(-4.0, 112.0)
  expect fitting_span(angles, [List.filled(5, 0.0)], span(1.0, 3.0)) == span(-1.0, 1.0)
}

test "the pointer snaps to the nearest reading" {
  expect [0.0, 1.4, 1.6, 9.0].map(angle => nearest([1.0, 2.0, 3.0], angle)) == [0, 0, 1, 2]
}

test "magnifying keeps the baseline in view" {
  counts: List<F64> = [90.0, 90.0, 250.0]
  expect fitting_span([1.0, 2.0, 3.0], [counts], span(1.0, 3.0), magnification: 16)
    == span(-4.0, 112.0)
}
