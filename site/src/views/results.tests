import test_tabs { css, open_tab }
import ../testing/page { tab_with, table_column }
import ../testing/scans { export_of, line_of, plain_readings }

with test_tabs

test "the salt's table names each true peak in order of angle" {
  tab = open_tab("/")
  expect table_column(tab, 2)[..3] == ["27.361", "28.442", "31.701"]
  expect table_column(tab, 8)[..3] == ["Halite (111)", "Silicon (111)", "Halite (200)"]
  expect tab.texts(css(".score")) == [
    "You found 10 of the 12 true peaks, and 0 false ones. Still missing: Silicon (400), Halite (311).",
  ]
}

test "spikes that are left in are marked as false peaks" {
  tab = open_tab("/")
  tab.click("Use spike removal")

  // The seventh spike is on the flank of halite's tallest peak, and is taken for part of it.
  expect table_column(tab, 8).count(name => name == "No true peak") == 6
}

test "spacings follow the wavelength, and one that's impossible is turned down" {
  set_time_limit(120s)
  tab = open_tab("/")
  tab.click("Use angle correction")
  tab.type("X-ray tube", "Custom wavelength")
  tab.type("Wavelength, in Å", "1")
  tab.press("enter")

  // 1 / (2 sin 14.282°) is 2.0268.
  expect table_column(tab, 2)[1] == "28.564" and table_column(tab, 3)[1] == "2.0268"
  tab.type("Wavelength, in Å", each("0", "154", "", "copper"))
  tab.press("enter")
  expect table_column(tab, 3)[1] == "2.0268"
}

test "an empty table says why" {
  tab = open_tab("/")
  tab.click("Use peak finding")
  expect tab.is_visible("Peak finding is switched off.")
}

test "Bragg's law is worked out for the tallest peak, or the one that's picked" {
  tab = open_tab("/")
  expect tab.texts(css(".sum")) == ["d = 1.5406 Å ÷ (2 sin 15.8505°) = 2.8203 Å"]

  // Half a wavelength is 16.95 units of the drawing, so the extra path starts at 150 - 16.95 cos θ.
  expect (try tab.attribute(css(".extra"), "d")).starts_with("M133.69")
  tab.click("Work out peak 2")

  // The first row goes, and silicon's peak stays picked although its number changes.
  tab.type("Noise threshold", "20")
  expect tab.texts(css(".sum")) == ["d = 1.5406 Å ÷ (2 sin 14.221°) = 3.1356 Å"]
  expect tab.attribute("Work out peak 1", "aria-current") == "true"
  tab.click("Use peak finding")
  expect tab.count(css(".sum")) == 0
}

test "a row near an end is named under the table and in the account, until the background is off" {
  set_time_limit(120s)
  tab = tab_with(export_of(plain_readings().filter(it => it.angle >= 28.4)))
  warning = "Peak 1 (28.524°) is too near an end of the scan, or a gap in it, to be trusted. "
    + "The background can’t be known there, so heights, angles and widths may be wrong."
  expect tab.texts(css("#results .warning")) == [warning]
  expect tab.texts(css("article p"))[5].ends_with(" Caution: {warning}")
  tab.click("Use background subtraction")
  expect table_column(tab, 2).size == 2 and not tab.screen().contains("too near an end")
}

test "the page and the report warn of the stretches whose lines were set aside" {
  set_time_limit(120s)
  lines = plain_readings().map(it => {
    if it.counts >= 1000.0 { return "{it.angle} OVERFLOW" }
    if 26.0 <= it.angle <= 26.06 { "{it.angle} 0" } else { line_of(it) }
  })

  tab = tab_with(lines.join("\n"))
  warning = "Lines were set aside in 2 stretches of the scan. The widest is from 28.22° to 28.78°. "
    + "A peak there may be missing or too low, which would make the others look stronger than they are."
  expect table_column(tab, 2) == ["40.000"] and tab.texts(css("#results .warning")) == [warning]
  expect tab.texts(css("article p"))[0].ends_with(" Caution: {warning}")
  tab.click("Download the report")
  expect tab.downloads()[0].text().contains(" Caution: {warning}\n")
  tab.click("31 lines set aside")
  expect tab.count(css("#raw td", text: "Beam dropout")) == 4
}
