// Taking heights before smoothing, as a student meets it.
import csv
import test_tabs { BrowserTab, css, open_tab }
import ../testing/page { tab_with, table_column, table_row }
import ../testing/scans { merged_export, mixed_export }

with test_tabs

const box = "Take heights before smoothing"
const note = "Heights were taken before smoothing, and angles and widths after it."

fn angles(tab: BrowserTab) -> List<Text> { table_column(tab, 2) }

fn heights(tab: BrowserTab) -> List<Text> { table_column(tab, 4) }

// The note under the table, and the account's paragraph on peak finding.
fn words(tab: BrowserTab) -> List<Text> {
  tab.texts(css("#results .plots > .lesson")) + [tab.texts(css("article p"))[5]]
}

// The flags and rings that are drawn for the peaks, and the worked example of Bragg's law.
fn drawings(tab: BrowserTab) -> List<Text?> {
  [
    tab.attribute(css(".flag", text: "1"), "style"),
    tab.attribute(css("#peaks path.kept"), "d"),
    tab.attribute(css(".ring:last-child"), "opacity"),
    tab.texts(css(".sum")).first(),
  ]
}

test "the box makes the sharp peak the strongest again, and moves nothing else" {
  set_time_limit(120s)
  tab = tab_with(mixed_export())
  expect not tab.is_checked(box) and tab.count(css(".warning")) == 0
  expect table_row(tab, 1) == ["1", "67.500", "1.3865", "1674", "93.4", "0.13", "67.500"]
  expect table_row(tab, 2) == ["2", "70.500", "1.3347", "1792", "100.0", "0.30", "70.500"]
  drawn = drawings(tab)

  tab.click(box)
  expect tab.is_checked(box) and tab.count(css(".warning")) == 0
  expect table_row(tab, 1) == ["1", "67.500", "1.3865", "2003", "100.0", "0.13", "67.500"]
  expect table_row(tab, 2) == ["2", "70.500", "1.3347", "1803", "90.0", "0.30", "70.500"]
  expect drawings(tab) == drawn and drawn.all(it => it is not none)
}

test "the CSV and the report have those heights, until Reset clears the box" {
  set_time_limit(120s)
  tab = tab_with(mixed_export())
  tab.click(box)
  tab.click("Download the table as CSV")
  tab.click("Download the report")
  lines = csv.rows(tab.downloads()[0].text(), ',')
  expect lines.size == 3 and lines[0][3..5] == ["Height", "Relative (%)"]
  expect lines[1] == ["1", "67.500", "1.3865", "2003", "100.0", "0.13", "67.500"]
  expect lines[2] == ["2", "70.500", "1.3347", "1803", "90.0", "0.30", "70.500"]
  expect tab.downloads()[1]
    .text()
    .ends_with(
      "Peak  2θ (°)   d (Å)  Height  Relative (%)  FWHM (°)  Measured 2θ (°)\n"
        + "   1  67.500  1.3865    2003         100.0      0.13           67.500\n"
        + "   2  70.500  1.3347    1803          90.0      0.30           70.500\n"
    )

  tab.click("Reset peak finding")
  expect not tab.is_checked(box) and heights(tab) == ["1674", "1792"]
}

test "the note and the report say so, until peak finding is reset or switched off" {
  set_time_limit(120s)
  usual: List<Text> = [
    "Heights are in counts. FWHM is the full width at half height, and is blank where the "
      + "signal doesn’t fall that far on both sides.",
    "Peak finding. Required a height and a prominence over 3.0σ, and counted peaks within 0.16° "
      + "as one. Found 2 peaks above the threshold of 14.5 counts.",
  ]
  tab = tab_with(mixed_export())
  expect words(tab) == usual
  tab.click(box)
  expect words(tab) == usual.map(it => "{it} {note}")
  tab.click("Download the report")
  expect tab.downloads()[0].text().contains("\n{usual[1]} {note}\n")

  tab.click("Use peak finding")
  expect tab.is_checked(box) and not tab.screen().contains(note)
  tab.click("Use peak finding")
  tab.click("Reset peak finding")
  expect words(tab) == usual
}

test "a weak peak isn't listed under the threshold, and the page says which one it is" {
  set_time_limit(120s)
  tab = open_tab("/")
  tab.type("Noise threshold", "2")
  clear = angles(tab)
  tab.click(box)
  expect angles(tab) == clear
    and tab.is_visible("Found 12 peaks above the threshold of 29.1 counts.")

  // Before smoothing, its top reading is 21.8.
  expect angles(tab)[9] == "69.095" and heights(tab)[9] == "33.5"
  exception = "Peak 10 keeps its smoothed height, "
    + "since its top reading alone doesn’t clear the threshold."
  expect words(tab).count(it => it.ends_with("{note} {exception}")) == 2
}

test "with smoothing off, the box changes no height" {
  set_time_limit(120s)
  tab = tab_with(mixed_export())
  tab.click("Use smoothing")
  expect heights(tab) == ["2003", "1803"]
  tab.click(box)
  expect heights(tab) == ["2003", "1803"]
}

test "with background subtraction off, the heights stand on the background" {
  set_time_limit(120s)
  tab = tab_with(mixed_export())
  tab.click("Use background subtraction")
  expect heights(tab) == ["1775", "1893"]
  tab.click(box)
  expect heights(tab) == ["2104", "1904"]
}

test "a spike that was removed from a peak's top doesn't come back" {
  set_time_limit(120s)
  tab = tab_with(mixed_export(spike: 5000.0))
  expect heights(tab)[1] == "1774"
  tab.click(box)
  expect table_row(tab, 2)[3..5] == ["1716", "85.7"]
}

test "nor does a twin that was stripped" {
  set_time_limit(120s)
  tab = tab_with(merged_export())
  tab.click(box)
  expect angles(tab) == ["69.171"] and heights(tab) == ["2379"]
  tab.click("Use Kα₂ stripping")
  expect angles(tab) == ["69.120"] and heights(tab) == ["1994"]
  tab.click(box)
  expect angles(tab) == ["69.120"] and heights(tab) == ["1986"]
}

test "a corrected row's height is still read where it was measured" {
  set_time_limit(120s)
  tab = tab_with(mixed_export())
  tab.click("Use angle correction")
  tab.type("Reference peak", "Custom peak")
  tab.type("Its true 2θ, in degrees", "67.4")
  tab.press("enter")
  tab.click(box)
  expect angles(tab) == ["67.400", "70.400"] and heights(tab) == ["2003", "1803"]
}
