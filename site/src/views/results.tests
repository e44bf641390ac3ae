import test_tabs { css, open_tab }
import ../testing/page { rows_shown, tab_with, table_column }
import ../testing/scans { export_of, line_of, plain_peaks, plain_readings, readings_with, zeroed }

with test_tabs

test "the salt's table names each true peak in order of angle" {
  tab = open_tab("/")
  expect table_column(tab, 2)[..3] == ["27.361", "28.442", "31.701"]
  expect table_column(tab, 8)[..3] == ["Halite (111)", "Silicon (111)", "Halite (200)"]
  expect tab.texts(css(".score")) == [
    "You found 10 of the 12 true peaks, and 0 false ones. Still missing: Silicon (400), Halite (311).",
  ]
}

test "spikes that are left in are marked as false peaks" {
  tab = open_tab("/")
  tab.click("Use spike removal")

  // The seventh spike is on the flank of halite's tallest peak, and is taken for part of it.
  expect table_column(tab, 8).count(name => name == "No true peak") == 6
}

test "spacings follow the wavelength, and one that's impossible is turned down" {
  set_time_limit(120s)
  tab = open_tab("/")
  tab.click("Use angle correction")
  tab.type("X-ray tube", "Custom wavelength")
  tab.type("Wavelength, in Å", "1")
  tab.press("enter")

  // 1 / (2 sin 14.282°) is 2.0268.
  expect table_column(tab, 2)[1] == "28.564" and table_column(tab, 3)[1] == "2.0268"
  tab.type("Wavelength, in Å", each("0", "154", "", "copper"))
  tab.press("enter")
  expect table_column(tab, 3)[1] == "2.0268"
}

test "an empty table says why" {
  tab = open_tab("/")
  tab.click("Use peak finding")
  expect tab.is_visible("Peak finding is switched off.")
}

test "Bragg's law is worked out for the tallest peak, or the one that's picked" {
  tab = open_tab("/")
  expect tab.texts(css(".sum")) == ["d = 1.5406 Å ÷ (2 sin 15.8505°) = 2.8203 Å"]

  // Half a wavelength is 16.95 units of the drawing, so the extra path starts at 150 - 16.95 cos θ.
  expect (try tab.attribute(css(".extra"), "d")).starts_with("M133.69")
  tab.click("Work out peak 2")

  // The first row goes, and silicon's peak stays picked although its number changes.
  tab.type("Noise threshold", "20")
  expect tab.texts(css(".sum")) == ["d = 1.5406 Å ÷ (2 sin 14.221°) = 3.1356 Å"]
  expect tab.attribute("Work out peak 1", "aria-current") == "true"
  tab.click("Use peak finding")
  expect tab.count(css(".sum")) == 0
}

fn too_near(name: Str) -> Text {
  "{name} is too near an end of the scan, or a gap in it, to be trusted. "
    + "The background can’t be known there, so heights, angles and widths may be wrong."
}

test "a row near an end is named under the table and in the account, until the background is off" {
  set_time_limit(120s)
  tab = tab_with(export_of(plain_readings().filter(it => it.angle >= 28.4)))
  warning = too_near("Peak 1 (28.524°)")
  expect tab.texts(css("#results .warning")) == [warning]
  expect tab.texts(css("article p"))[5].ends_with(" Caution: {warning}")
  tab.click("Use background subtraction")
  expect table_column(tab, 2).size == 2 and not tab.screen().contains("too near an end")
}

test "the page and the report warn of the stretches whose lines were set aside" {
  set_time_limit(120s)
  lines = plain_readings().map(it => {
    if it.counts >= 1000.0 { return "{it.angle} OVERFLOW" }
    if 26.0 <= it.angle <= 26.06 { "{it.angle} 0" } else { line_of(it) }
  })

  tab = tab_with(lines.join("\n"))
  warning = "Lines were set aside in 2 stretches of the scan. The widest is from 28.22° to 28.78°. "
    + "A peak there may be missing or too low, which would make the others look stronger than they are."
  expect table_column(tab, 2) == ["40.000"] and tab.texts(css("#results .warning")) == [warning]
  expect tab.texts(css("article p"))[0].ends_with(" Caution: {warning}")
  tab.click("Download the report")
  expect tab.downloads()[0].text().contains(" Caution: {warning}\n")
  tab.click("31 lines set aside")
  expect tab.count(css("#raw td", text: "Beam dropout")) == 4
}

test "peak finding's paragraph ends with the note on heights, its own caution, and the table's" {
  set_time_limit(120s)
  tab = tab_with(export_of(readings_with(plain_peaks, first: 28.4)))
  tab.type("Noise threshold", "1.5")
  tab.click("Take heights before smoothing")
  expect rows_shown(tab) == ["28.524° 3192", "40.000° 598"]
  expect tab.texts(css("article p"))[5].ends_with(
    " Found 2 peaks above the threshold of 7.26 counts. "
      + "Heights were taken before smoothing, and angles and widths after it. "
      + "Caution: The threshold is under 2σ, so some of these may be noise. "
      + "Caution: {too_near("Peak 1 (28.524°)")}"
  )
}

test "a stretch's warning comes before an end's, and stays when the background is off" {
  set_time_limit(120s)
  tab = tab_with(export_of(zeroed(plain_readings(), 28.62, 29.08)))
  stretch = "Lines were set aside in 1 stretch of the scan, from 28.6° to 29.1°. "
    + "A peak there may be missing or too low, which would make the others look stronger than they are."
  expect rows_shown(tab) == ["28.476° 3157", "40.000° 597"]
  expect tab.texts(css("#results .warning")) == [stretch, too_near("Peak 1 (28.476°)")]
  tab.click("Use background subtraction")
  expect rows_shown(tab) == ["28.501° 8064", "40.000° 699"]
  expect tab.texts(css("#results .warning")) == [stretch]
}
