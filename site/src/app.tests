import test_tabs { BrowserTab, css, open_tab, wait }
import ./testing/page { use_worked_scan }

with test_tabs

test "the page opens on a practice scan, and another can be chosen" {
  tab = open_tab("/")
  expect tab.texts(css("#raw dd")) == ["3001", "20.00° to 80.00°", "0.02°", "14.5 counts"]
  tab.click("Lompoul sand")
  expect tab.texts(css("#raw dd"))[..2] == ["2501", "15.00° to 65.00°"]
}

fn drawn(tab: BrowserTab, selector: Str) -> Text {
  tab.attribute(css(selector), "d") else panic("a path has a shape")
}

test "a step that's off takes nothing away, and switching it back restores the page" {
  set_time_limit(120s)
  tab = open_tab("/")
  (id, switch) = each(
    ("spikes", "Use spike removal"),
    ("background", "Use background subtraction"),
    ("smoothing", "Use smoothing"),
  )
  (raw, smoothed, screen) =
    (drawn(tab, "#raw path"), drawn(tab, "#smoothing path.after"), tab.screen())

  tab.click(switch)
  expect drawn(tab, "#{id} path.after") == drawn(tab, "#{id} path.before")
  expect drawn(tab, "#{id} path.removed").split('L').all(point => point.ends_with(" 500"))
  expect drawn(tab, "#smoothing path.after") != smoothed and drawn(tab, "#raw path") == raw

  tab.click(switch)
  expect drawn(tab, "#smoothing path.after") == smoothed and tab.screen() == screen
}

test "heavy smoothing merges the salt's close pair, and the page warns of it" {
  tab = open_tab("/")
  expect tab.count(css(".alert")) == 0
  tab.type("Smoothing window", "35")
  expect tab.is_visible("35 readings, 0.70°")
  expect tab.texts(css("#smoothing .what-if"))[0].starts_with("9 peaks with this step")
  expect tab.has_text(css("#smoothing .alert"), "signal is going with the noise")

  // With more still, the weakest peak sinks below the threshold.
  tab.type("Smoothing window", "45")
  expect tab.texts(css("#smoothing .what-if"))[0].starts_with("8 peaks with this step")
}

test "each peak is flagged where it was measured, and a higher threshold leaves fewer" {
  tab = open_tab("/")
  expect tab.is_visible("Found 10 peaks above the threshold of 43.6 counts.")
  expect tab.texts(css("#spikes .what-if")) == ["10 peaks with this step, 16 without"]
  tab.click("Use spike removal")
  expect tab.texts(css("#spikes .what-if")) == ["10 peaks with this step, 16 without"]
  tab.click("Use spike removal")

  // Silicon's first line is measured at 28.564°, on an axis from 20° to 80°.
  expect (try tab.attribute(css(".flag", text: "2"), "style")).contains("14.27%")
  tab.type("Noise threshold", "20")
  expect tab.is_visible("Found 4 peaks above the threshold of 291 counts.")
  expect tab.texts(css(".flag")) == ["1", "2", "3", "4"] and tab.count(css(".threshold")) == 1
  tab.click("Use peak finding")
  expect tab.count(css(".flag")) == 0 and tab.count(css(".threshold")) == 0
}

test "any known angle can be the reference" {
  tab = open_tab("/")
  finding = css("#correction .finding")
  expect tab.has_text(finding, "measured at 28.564°, so every angle was moved by −0.122°.")
  tab.type("Reference peak", "Custom peak")
  tab.type("Its true 2θ, in degrees", "32")
  tab.press("enter")
  expect tab.has_text(finding, "measured at 31.823°, so every angle was moved by +0.177°.")
  tab.type("Look for it within", "0.1")
  expect tab.has_text(css("#correction .alert"), "No peak lies within 0.10° of 32.000°")
  expect drawn(tab, "#correction path.after") == drawn(tab, "#correction path.before")
}

test "each reported peak has a ring, whose radius is its share of the scan's last angle" {
  tab = open_tab("/")
  use_worked_scan(tab)
  expect tab.count(css(".ring")) == 2 and tab.attribute(css(".ring:last-child"), "r") == "92.62"
}

test "the page fits a phone, and a step's link doesn't leave it under the toolbar" {
  set_time_limit(120s)
  tab = open_tab("/")
  tab.resize(each(340, 641, 800, 1000, 1280), 800)
  expect not tab.overflows_horizontally(css("html"))
  tab.click("Go to smoothing")
  wait(1s)
  toolbar = tab.bounding_box(css(".toolbar"))
  expect toolbar.y + toolbar.height <= tab.bounding_box(css("#smoothing h2")).y < 200.0
}

test "Reset puts back one step's controls, and no other's" {
  tab = open_tab("/")
  tab.type("Smoothing window", "35")
  tab.type("Spike window", "9")
  tab.click("Reset smoothing")
  expect tab.value("Smoothing window") == "11" and tab.value("Spike window") == "9"
  expect tab.is_visible("Reset spike removal") and not tab.is_visible("Reset smoothing")
}
