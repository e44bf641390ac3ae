import csv
import test_tabs { css, open_tab }
import ../testing/page { use_worked_scan }

with test_tabs

test "the report has the account and the table, whether it's copied or downloaded" {
  tab = open_tab("/")
  use_worked_scan(tab)
  tab.click("Use angle correction")
  tab.click("Copy the report")
  tab.click("Download the report")
  file = tab.downloads()[0]
  text = file.text()
  expect file.name == "My scan report.txt" and tab.copied() == text

  shown = tab.texts(css("article p"))
  expect shown.size == 8 and shown.all(paragraph => text.contains(paragraph))
  expect shown[0]
    == "Scan. “My scan” has 401 readings from 25° to 65° 2θ, typically 0.1° apart. "
      + "Angles came from column 1 and counts from column 2, with 2 other lines set aside. "
      + "The raw counts’ noise was σ = 1.00 counts."
  expect shown[3] == "Kα₂ stripping. Switched off, so the signal passes through unchanged."
  expect shown[4] == "Smoothing. Switched off, so the signal passes through unchanged."
  expect text.ends_with(
    "Peak  2θ (°)   d (Å)  Height  Relative (%)  FWHM (°)  Measured 2θ (°)\n"
      + "   1  28.442  3.1356    1000         100.0      0.50           28.600\n"
      + "   2  60.042  1.5396     400          40.0      0.50           60.200\n"
  )
}

test "every control reaches the account" {
  tab = open_tab("/")
  use_worked_scan(tab)
  tab.click("Use smoothing")
  tab.click("Use angle correction")
  changes = [
    ("Spike window", "9", "over 9 readings"),
    ("Spike cutoff", "8.5", "cutoff of 8.5σ"),
    ("Background window", "4.2", "window of 4.2°"),
    ("Method", "Moving average", "(Moving average)"),
    ("Smoothing window", "13", "window of 13 readings"),
    ("Noise threshold", "4.4", "over 4.4σ"),
    ("Count as one peak within", "0.3", "within 0.30° as one"),
    ("Reference peak", "Quartz (101)", "reference, Quartz (101)"),
    ("Look for it within", "0.7", "±0.70°"),
    ("X-ray tube", "Co Kα₁, 1.789 Å", "λ = 1.789 Å (Co Kα₁)"),
  ]
  for (control, entry, _) in changes { tab.type(control, entry) }
  for (_, _, words) in changes { expect tab.has_text(css("article"), words) }
  expect tab.has_text(css("article"), "Caution: No peak lies within 0.70° of 31.035°")
}

test "the CSV has the table's figures, with points or commas" {
  tab = open_tab("/")
  use_worked_scan(tab)
  tab.click("Download the table as CSV")
  tab.click("Use decimal commas in the CSV")
  tab.click("Download the table as CSV")
  english = csv.rows(tab.downloads()[0].text(), ',')
  french = csv.rows(tab.downloads()[1].text(), ';')
  expect english.size == 3 and english[0][..3] == ["Peak", "2θ (°)", "d (Å)"]
  expect english[1] == ["1", "28.600", "3.1186", "1000", "100.0", "0.50", "28.600"]
  expect french[1] == ["1", "28,600", "3,1186", "1000", "100,0", "0,50", "28,600"]
}
