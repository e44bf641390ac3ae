import test_tabs { BrowserTab, css, open_tab }
import ./testing/page { use_worked_scan }

with test_tabs

// Moves the pointer to a share of the way across the raw scan.
fn point_along(tab: BrowserTab, share: F64) {
  layer = css("#raw .pointer-layer")
  tab.point_at(layer, share * tab.bounding_box(layer).width, 40.0)
}

fn angles_shown(tab: BrowserTab) -> Text { tab.texts(css(".shown"))[0] }

test "a drag either way zooms every chart, until all is shown again" {
  tab = open_tab("/")
  (from, to) = each((0.551, 0.649), (0.649, 0.551))
  point_along(tab, from)
  tab.pointer_down()
  point_along(tab, to)
  tab.pointer_up()
  expect angles_shown(tab) == "53.0–59.0°"
  expect tab.texts(css("#smoothing .strip .angle"))[..2] == ["53°", "54°"]
  expect tab.texts(css(".flag")) == ["6", "7"]
  tab.click("Show all")
  expect angles_shown(tab) == "20.0–80.0°" and tab.is_disabled("Show all")
}

test "neither a click nor a drag that's escaped from zooms" {
  tab = open_tab("/")
  point_along(tab, 0.2)
  tab.pointer_down()
  tab.pointer_up()
  tab.pointer_down()
  point_along(tab, 0.6)
  expect tab.count(css("#raw .selection")) == 1
  tab.press("escape")
  tab.pointer_up()
  expect angles_shown(tab) == "20.0–80.0°" and tab.count(css(".selection")) == 0
}

test "under the pointer, what's left and what was taken away add up to the raw count" {
  tab = open_tab("/")
  point_along(tab, 0.197)
  parts = tab.texts(
    css(
      "#spikes .strip b, #background .strip b, #smoothing .strip b, #peaks .strip b, #peaks .kept b"
    )
  )
  total = parts.sum(part => part.trim().to_float() else panic("it's a number"))
  raw = try tab.texts(css("#raw .key b"))[0].trim().to_float()

  // The two largest parts are each rounded to a whole count.
  expect parts.size == 5 and raw > 1000.0 and (total - raw).abs() <= 1.1
}

test "the slider zooms too, and another scan starts unzoomed" {
  tab = open_tab("/")
  tab.type("From, in tenths of a degree", "800")
  expect angles_shown(tab) == "80.0–80.2°"
  tab.click("Kédougou gold")
  expect angles_shown(tab) == "20.0–80.0°"
  tab.click("Lompoul sand")
  expect angles_shown(tab) == "15.0–65.0°"
}

test "magnifying stretches the heights, but not the strips" {
  tab = open_tab("/")
  strip = tab.texts(css("#spikes .strip .level"))
  tab.click("Magnify heights ×4")
  expect tab.texts(css("#raw .level")) == ["0", "200", "400", "600"]
  expect tab.texts(css("#spikes .strip .level")) == strip
}

test "a reading can be followed through the steps with only a keyboard" {
  tab = open_tab("/")
  use_worked_scan(tab)

  // The spike is the reading after this one.
  tab.type("Follow a reading", "149")
  tab.press_in("Follow a reading", "right")
  expect tab.texts(css("#raw .units")) == ["counts at 40°"]
  expect tab.texts(css("#spikes .key")) == ["Before 800", "After 100", "Taken away: spikes 700"]
}

test "the keyboard shows all that the pointer does, on every chart" {
  set_time_limit(120s)
  tab = open_tab("/")
  unpointed = tab.texts(css(".chart figcaption"))
  point_along(tab, each(0.002, 0.197, 0.998))
  pointed = tab.texts(css(".chart figcaption"))
  reading = tab.value("Follow a reading")
  tab.press("escape")
  expect pointed != unpointed and tab.texts(css(".chart figcaption")) == unpointed

  tab.hover(css("#raw h2"))
  tab.type("Follow a reading", reading)
  expect tab.texts(css(".chart figcaption")) == pointed and tab.count(css(".crosshair")) == 12
}
