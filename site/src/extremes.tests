// Scans and sessions that are far from the usual.
import test_tabs { BrowserTab, css, open_tab }
import ./testing/page { use_export }
import ./testing/shapes { bell, with_noise }

with test_tabs

fn use_scan(tab: BrowserTab, counts: [F64], start: F64, step: F64) {
  lines = List.filled_by(counts.size, i => "{(start + step * F64(i)).to_fixed(6)} {counts[i]}")
  use_export(tab, lines.join("\n"))
}

test "a scan of 20,000 readings gives each of its peaks once" {
  set_time_limit(120s)
  tab = open_tab("/")
  clean = List.filled_by(20_000, i => 400.0 + bell(F64(i % 2000), 1000.0, 40.0, 3000.0))
  use_scan(tab, with_noise(clean, 20.0).map(it => it.round()), 10.0, 0.005)
  tab.type("Noise threshold", "4")
  expect tab.texts(css(".tally")) == ["→ 10 peaks"]
}

test "a scan that's flat, tiny, huge or negative is drawn in full" {
  set_time_limit(120s)
  tab = open_tab("/")
  (level, height, start, step) = each(
    (0.0, 0.0, 20.0, 0.1),
    (0.0, 1e-7, 0.0, 0.02),
    (1e14, 8e14, 176.1, 0.1),
    (-500.0, 90.0, 0.0, 4.6),
    (5.0, 90.0, 28.4, 0.000002),
  )
  use_scan(tab, List.filled_by(40, i => level + bell(F64(i), 20.0, 6.0, height)), start, step)
  tab.click("Use angle correction")
  screen = tab.screen()
  expect tab.count(css(".chart")) == 13 and tab.count(css("article p")) == 8
  expect not screen.contains("NaN") and not screen.lower_ascii().contains("inf")
}

test "random use doesn't break the page" {
  set_time_limit(120s)
  tab = open_tab("/")
  tab.run_random_steps(60)
  expect tab.count(css(".stage")) == 9
}
