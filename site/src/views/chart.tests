import test_tabs { BrowserTab, css, open_tab }
import ../testing/page { use_worked_scan }

with test_tabs

// A line's points, in the drawing's own units.
fn points(tab: BrowserTab, selector: Str) -> List<(F64, F64)> {
  path = tab.attribute(css(selector), "d") else panic("a path has a shape")
  path[1..].split('L').list().filter_map(point => {
    (x, y) = point.cut(' ')
    (try x.to_float(), try (try y).to_float())
  })
}

// The worked scan's flat part, first peak, spike and second peak, as a line draws them. They're
// turned back into counts for a chart whose largest value is `most`.
fn landmarks(tab: BrowserTab, selector: Str, most: F64) -> List<Int> {
  line = points(tab, selector)
  [10, 36, 150, 352].map(i => {
    counts = most * (1.12 - 1.16 * line[i].1 / 1000.0)
    10 * (counts / 10.0).round().to_int_clamped()
  })
}

test "each chart draws the signal that its legend names" {
  tab = open_tab("/")
  use_worked_scan(tab)
  expect landmarks(tab, "#raw path", 1100.0) == [100, 1100, 800, 500]
  expect landmarks(tab, "#spikes path.before", 1100.0) == [100, 1100, 800, 500]
  expect landmarks(tab, "#spikes path.after", 1100.0) == [100, 1100, 100, 500]
  expect landmarks(tab, "#spikes path.removed", 700.0) == [0, 0, 700, 0]
  expect landmarks(tab, "#background path.before", 1100.0) == [100, 1100, 100, 500]
  expect landmarks(tab, "#background path.after", 1100.0) == [0, 1000, 0, 400]
  expect landmarks(tab, "#background path.estimate", 1100.0) == [100, 100, 100, 100]
  expect landmarks(tab, "#background path.removed", 100.0) == [100, 100, 100, 100]

  // The top of the first peak becomes (600 + 800 + 1000 + 800 + 600) / 5, and the second's is 304.
  tab.click("Use smoothing")
  tab.type("Method", "Moving average")
  tab.type("Smoothing window", "5")
  expect landmarks(tab, "#smoothing path.before", 1000.0) == [0, 1000, 0, 400]
  expect landmarks(tab, "#smoothing path.after", 1000.0) == [0, 760, 0, 300]
  expect landmarks(tab, "#peaks path.kept", 760.0) == [0, 760, 0, 300]
  expect points(tab, "#smoothing path.removed").min_by(point => point.1)?.0 == 90.0
  expect points(tab, "#peaks path.removed").all(point => point.1 == 500.0)
  expect tab.has_text(css("#smoothing .alert"), "lost 24% of its height")

  // The squares of the changes add up to 2.64 × (200² + 80²), over 401 readings.
  expect tab.is_visible("Moved the readings by 17.5 counts (root mean square).")
}

test "the corrected peak is drawn on its known angle, in the middle of the close-up" {
  tab = open_tab("/")
  use_worked_scan(tab)
  tab.click("Use angle correction")
  expect points(tab, "#correction path.after").min_by(point => point.1)?.0 == 500.0

  // It was measured 0.158° higher, in a chart that's 3.2° wide.
  expect points(tab, "#correction path.before").min_by(point => point.1)?.0 == 549.4

  // That made the spacings too small, by 0.62% at 25°.
  expect tab.texts(css("#correction .strip .level")) == ["-0.6", "-0.4", "-0.2", "0.0"]
}

test "the threshold is drawn at its height" {
  tab = open_tab("/")
  use_worked_scan(tab)
  tab.type("Noise threshold", "20")

  // That's 20 counts, on an axis from -40 to 1120.
  expect (try tab.attribute(css(".threshold"), "style")).contains("5.17%")
}
