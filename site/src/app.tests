import test_tabs { BrowserTab, css, open_tab }

with test_tabs

test "the page opens on a practice scan, and another can be chosen" {
  tab = open_tab("/")
  expect tab.texts(css("#raw dd")) == ["3,001", "20.00° to 80.00°", "0.02°", "14.5 counts"]
  tab.click("Lompoul sand")
  expect tab.texts(css("#raw dd"))[..2] == ["2,501", "15.00° to 65.00°"]
}

fn drawn(tab: BrowserTab, selector: Str) -> Text {
  tab.attribute(css(selector), "d") else panic("a path has a shape")
}

test "a step that's off takes nothing away, and switching it back restores the page" {
  tab = open_tab("/")
  (id, switch) = each(
    ("spikes", "Use spike removal"),
    ("background", "Use background subtraction"),
    ("smoothing", "Use smoothing"),
  )
  (raw, smoothed, screen) =
    (drawn(tab, "#raw path"), drawn(tab, "#smoothing path.after"), tab.screen())

  tab.click(switch)
  expect drawn(tab, "#{id} path.after") == drawn(tab, "#{id} path.before")
  expect drawn(tab, "#{id} path.removed").split('L').all(point => point.ends_with(" 500"))
  expect drawn(tab, "#smoothing path.after") != smoothed and drawn(tab, "#raw path") == raw

  tab.click(switch)
  expect drawn(tab, "#smoothing path.after") == smoothed and tab.screen() == screen
}

test "heavy smoothing merges the salt's close pair, and the page warns of it" {
  tab = open_tab("/")
  expect tab.count(css(".alert")) == 0
  tab.type("Smoothing window", "35")
  expect tab.is_visible("35 readings, 0.70°")
  expect tab.texts(css("#smoothing .what-if"))[0].starts_with("9 peaks with this step")
  expect tab.has_text(css("#smoothing .alert"), "signal is going with the noise")

  // With more still, the weakest peak sinks below the threshold.
  tab.type("Smoothing window", "45")
  expect tab.texts(css("#smoothing .what-if"))[0].starts_with("8 peaks with this step")
}
