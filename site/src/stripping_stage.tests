// Kα₂ stripping, as a student meets it.
import test_tabs { BrowserTab, css, open_tab }
import ./testing/page { rows_shown, tab_with, table_column, table_row }
import ./testing/scans { export_of, high_export_with, pair_export, plain_peaks, readings_with }

with test_tabs

const switch = "Use Kα₂ stripping"
const ratio = "Ratio of Kα₂ to Kα₁"

fn hole_at(angle: F64) -> Text {
  "Stripping dug a hole below zero, whose deepest reading was measured at {angle}°. "
    + "The scan may have no Kα₂, or the ratio or the tube may be wrong."
}

// Whether the step and its paragraph of the account both give this warning.
fn warns(tab: BrowserTab, warning: Str) -> Bool {
  tab.texts(css("#stripping .warning")) == [warning]
    and tab.texts(css("article p"))[3].ends_with(" Caution: {warning}")
}

test "stripping makes one row of the pair's two" {
  tab = tab_with(pair_export())
  expect not tab.is_checked(switch) and rows_shown(tab) == ["69.129° 1644", "69.328° 820"]
  expect warns(tab, "1 row looks like Kα₂. It was measured at 69.328°. Try switching this step on.")
  tab.click(switch)
  expect rows_shown(tab) == ["69.130° 1648"] and table_row(tab, 1)[2] == "1.3577"
  expect tab.texts(css("#stripping .what-if")) == ["1 peak with this step, 2 without"]
  expect tab.count(css("#stripping .warning")) == 0
  expect tab.texts(css("article p"))[3]
    == "Kα₂ stripping. Used Rachinger’s method, with a ratio of 0.50, "
      + "for Kα₁ = 1.5406 Å and Kα₂ = 1.5444 Å. Took up to 972 counts from a reading."
}

test "too low a ratio leaves some of the twin, and switching off brings it all back" {
  set_time_limit(120s)
  tab = tab_with(pair_export())
  tab.click(switch)
  tab.type(ratio, "0.3")
  expect rows_shown(tab).size == 2
    and table_row(tab, 1)[1] == "69.130"
    and rows_shown(tab)[1] == "69.330° 325"
  expect warns(tab, hole_at(69.52))
  tab.type(ratio, "0.7")
  expect rows_shown(tab).size == 1 and table_row(tab, 1)[1] == "69.130"
  expect tab.has_text(css("article"), "with a ratio of 0.70") and warns(tab, hole_at(69.32))
  tab.click(switch)
  expect rows_shown(tab) == ["69.129° 1644", "69.328° 820"]
  tab.click("Reset Kα₂ stripping")
  expect tab.value(ratio) == "0.5" and not tab.is_checked(switch)
}

test "the charts follow the twin's top through stripping, and smoothing starts from what's left" {
  tab = tab_with(pair_export())
  tab.click(switch)
  tab.type("Follow a reading", "166")
  expect tab.texts(css("#stripping .key")) == ["Before 991", "After 19.3", "Taken away: Kα₂ 972"]
  expect tab.texts(css("#smoothing .key"))[0] == "Before 19.3"
}

test "stripping a peak that has no twin digs a hole, and the report warns of it" {
  tab = tab_with(high_export_with([(69.13, 2000.0)]))
  expect tab.count(css("#stripping .warning")) == 0
  tab.click(switch)
  tab.type("Follow a reading", "166")
  expect tab.texts(css("#stripping .key"))[1] == "After -974" and warns(tab, hole_at(69.32))
  expect rows_shown(tab).size == 1 and table_row(tab, 1)[1] == "69.130"
  tab.click("Download the report")
  expect tab.downloads()[0].text().contains("Caution: {hole_at(69.32)}")
}

test "copper's mean gives way to its Kα₁ while stripping is on, and the page says why" {
  set_time_limit(120s)
  tab = tab_with(pair_export())
  tab.type("X-ray tube", "Cu Kα mean, 1.5418 Å")
  tab.click("Use angle correction")
  tab.click(switch)
  why = "Stripping leaves only Kα₁, so its 1.5406 Å is used in place of the mean, "
    + "for the spacings and the standards’ known angles."
  expect rows_shown(tab) == ["69.130° 1648"] and table_row(tab, 1)[2] == "1.3577"
  expect tab.is_visible("belongs at 28.442°") and tab.value("X-ray tube") == "copper_mean"
  expect tab.texts(css(".sum")) == ["d = 1.5406 Å ÷ (2 sin 34.565°) = 1.3577 Å"]
  expect tab.texts(css(".doublet")) == ["Your tube has Kα₁ = 1.5406 Å and Kα₂ = 1.5444 Å."]
  expect tab.texts(css(".why")) == [why, why]
  expect tab.has_text(css("article"), "λ = 1.5406 Å (Cu Kα mean). {why}")

  tab.click(switch)
  expect table_row(tab, 1)[2] == "1.3588" and not tab.screen().contains(why)
  expect tab.is_visible("belongs at 28.465°") and tab.value("X-ray tube") == "copper_mean"
  expect tab.has_text(css("article"), "λ = 1.5418 Å (Cu Kα mean).")
}

test "a custom wavelength asks for Kα₂, and nothing is taken unless it's just longer" {
  set_time_limit(120s)
  field = "Kα₂ wavelength, in Å"
  tab = tab_with(pair_export())
  tab.click(switch)
  expect not tab.is_visible(field)
  tab.type("X-ray tube", "Custom wavelength")
  expect tab.value(field).to_float() == 1.5444 and rows_shown(tab) == ["69.130° 1648"]

  for second in ["1.54", "1.5406", "1.56"] {
    tab.type(field, second)
    tab.press("enter")
    expect rows_shown(tab) == ["69.129° 1644", "69.328° 820"]
    expect warns(
      tab,
      "Kα₂ has to be longer than Kα₁, by 1% at most, but Kα₁ = 1.5406 Å and Kα₂ = {second} Å.",
    )
  }
}

test "the fourth practice scan is marked right once it's stripped" {
  set_time_limit(120s)
  tab = open_tab("/")
  tab.click("Bargny lime")
  expect tab.has_text(css(".challenge"), "come in pairs")
  expect tab.count(css(".badge", text: "No true peak")) >= 3
  expect tab.has_text(css("#stripping .warning"), "Try switching this step on.")
  tab.click(switch)
  expect tab.texts(css(".score")) == ["You found 15 of the 15 true peaks, and 0 false ones."]
  expect tab.count(css(".warning")) == 0
}

test "stripping, copper's mean, the correction and the heights' box work together" {
  set_time_limit(120s)
  added = [(28.572, 4000.0), (40.103, 300.0), (28.0, 1000.0), (28.07, 500.0)]
  tab = tab_with(export_of(readings_with(plain_peaks + added)))
  tab.type("X-ray tube", "Cu Kα mean, 1.5418 Å")
  tab.click(switch)
  tab.click("Use angle correction")
  tab.click("Take heights before smoothing")
  expect rows_shown(tab) == ["27.945° 1003", "28.442° 8007", "39.942° 596"]
  expect table_column(tab, 3) == ["3.1902", "3.1356", "2.2553"]
  expect table_column(tab, 5) == ["12.5", "100.0", "7.4"]
  expect tab.count(css(".warning")) == 0
}
