import test_tabs { css, open_tab }
import ../testing/page { rows_shown, tab_with, table_row, use_worked_scan }
import ../testing/scans { coarse_export, plain_readings, sharp_peak, worked_export, zeroed }

with test_tabs

test "a pasted scan gives the figures that were worked out by hand" {
  tab = open_tab("/")
  use_worked_scan(tab)
  expect tab.texts(css("#raw dd")) == ["401", "25.00° to 65.00°", "0.1°", "1.00 counts"]
  tab.click("2 lines set aside")
  expect tab.texts(css("#raw tbody tr > *"))[..3] == ["1", "Not a reading", "Échantillon 7"]
  expect tab.texts(css(".finding")) == [
    "Replaced 1 of 401 readings. The largest change was 700 counts.",
    "Subtracted between 100 and 100 counts from each reading.",
    "Switched off, so the signal passes through unchanged.",
    "Switched off, so the signal passes through unchanged.",
    "Found 2 peaks above the threshold of 3.00 counts.",
    "Switched off, so the angles are as measured.",
  ]
  expect table_row(tab, 1) == ["1", "28.600", "3.1186", "1000", "100.0", "0.50", "28.600"]
  expect tab.count(css(".score")) == 0

  tab.click("Use angle correction")
  expect table_row(tab, 1) == ["1", "28.442", "3.1356", "1000", "100.0", "0.50", "28.600"]
  expect table_row(tab, 2) == ["2", "60.042", "1.5396", "400", "40.0", "0.50", "60.200"]
}

test "status lines that look like readings are listed, and change no figure" {
  tab = open_tab("/")
  pasted = worked_export()
    .replace("\n28,4;", "\n28,6 C;45 %\n28,6;45\n28,4;")
    .replace("\n65,0;", "\n40 30\n65,0;")
  tab.paste("Lompoul sand", pasted)
  expect tab.is_visible("Found 401 readings, from 25° to 65°.")
  tab.click("Use this scan")
  tab.click("Use smoothing")
  expect table_row(tab, 1) == ["1", "28.600", "3.1186", "1000", "100.0", "0.50", "28.600"]

  tab.click("5 lines set aside")
  expect tab.texts(css("#raw tbody tr > :first-child")) == ["1", "2", "37", "38", "405"]
  expect tab.texts(css("#raw tbody tr:last-child > *"))[1..]
    == ["Doesn’t fit the readings around it", "40 30"]
}

test "text that isn't a scan is turned down, and cancelling changes nothing" {
  tab = open_tab("/")
  before = tab.screen()
  tab.click("Paste your scan")
  expect tab.is_disabled("Use this scan")
  tab.paste("Export", "Dear Awa,\n20.0 5")
  expect tab.has_text(css("dialog"), "Found 1 reading, and a scan needs 10.")
  tab.press_in("Name", "enter")
  tab.click("Cancel")
  expect tab.screen() == before
}

test "a scan can be pasted anywhere, even straight after moving a slider" {
  tab = open_tab("/")
  tab.paste(each("Lompoul sand", "Noise threshold"), worked_export())
  expect tab.is_visible("Found 401 readings, from 25° to 65°.")
  expect tab.value("Export") == worked_export()
}

test "a file with mixed encodings can be dropped on the page" {
  tab = open_tab("/")
  degree_sign: List<u8> = [0xb0]
  tab.add_file("run7.xy", "text/plain", concat([degree_sign, worked_export()]))
  tab.drop_files(css("#raw"), ["run7.xy"])
  tab.click("Use this scan")
  expect tab.attribute("run7.xy", "aria-pressed") == "true"
}

test "a huge file is turned down" {
  tab = open_tab("/")
  tab.add_file("film.mp4", "video/mp4", List.filled(4_000_001, u8(1)))
  tab.drop_files(css("#raw"), ["film.mp4"])
  expect tab.has_text(css(".toasts"), "over 4 MB") and tab.count(css("dialog")) == 0
}

test "the counts can be taken from another column" {
  tab = open_tab("/")
  tab.click("Paste your scan")
  tab.paste("Export", worked_export().replace(";", ";2;"))
  tab.type("Counts are in", "Column 3")
  tab.click("Use this scan")
  expect tab.has_text(css("#spikes .finding"), "700 counts")
}

test "practising leaves one's own settings alone, and a new scan starts uncorrected" {
  tab = open_tab("/")
  use_worked_scan(tab)
  tab.click("Use angle correction")
  tab.click("Kédougou gold")
  expect tab.is_checked("Use smoothing")
  tab.click("Use peak finding")
  tab.click("My scan")
  expect table_row(tab, 1)[1] == "28.442"

  tab.paste("My scan", worked_export() + "\nsecond run")
  tab.click("Use this scan")
  expect table_row(tab, 1)[1] == "28.600"
}

test "a file can be dropped on the open dialog too" {
  tab = open_tab("/")
  tab.click("Paste your scan")
  tab.add_file("run8.xy", "text/plain", worked_export())
  tab.drop_files("Export", ["run8.xy"])
  expect tab.value("Name") == "run8.xy" and tab.is_enabled("Use this scan")
}

test "choosing the angles' column for the counts swaps the two, and can always be undone" {
  tab = open_tab("/")
  tab.click("Paste your scan")
  rows = List.filled_by(12, i => "{20 + i} {100 + i}")
  tab.paste("Export", rows.map(row => "{row} 9").join("\n"))
  tab.type("Counts are in", "Column 1")
  expect tab.is_visible("Found 12 readings, from 100° to 111°.")

  // The choice carries over to other text, even if that has only two columns.
  tab.type("Export", "")
  tab.paste("Export", rows.join("\n"))
  tab.type("Angles are in", "Column 1")
  tab.click("Use this scan")
  expect tab.has_text(css("article"), "Angles came from column 1 and counts from column 2")
}

test "a scan with units or grouped thousands gives the same table as a plain one" {
  tab = open_tab("/")
  french = coarse_export(sharp_peak(), between: each(" ", "° ", " deg ")).replace(".", ",")
  tab.paste("Lompoul sand", "40 kV 30 mA\n" + french.replace("2100", "2 100"))
  expect tab.is_visible("Found 81 readings, from 28° to 32°.")
  tab.click("Use this scan")
  expect tab.is_visible("1 line set aside") and tab.texts(css(".tally")) == ["→ 1 peak"]
  expect table_row(tab, 1)[1] == "30.000" and table_row(tab, 1)[3] == "287"
}

test "a downward French CSV lists its dropout's lines, and warns by their measured angles" {
  set_time_limit(120s)
  lines = zeroed(plain_readings(), 39.98, 40.04)
    .reversed()
    .map(it => "\"{it.angle.to_fixed(2).replace(".", ",")}\",{it.counts}")
  tab = tab_with(`"2θ","counts"` + "\n" + lines.join("\n"))
  tab.click("Use angle correction")
  tab.click("5 lines set aside")
  expect tab.texts(css("#raw tbody tr > :first-child")) == ["1", "250", "251", "252", "253"]
  expect tab.texts(css("#raw tbody tr > :nth-child(2)"))
    == [Text("Not a reading")] + List.filled(4, Text("Beam dropout"))
  expect rows_shown(tab) == ["28.442° 7962", "39.942° 539"]
  expect tab.count(css(".warning")) == 1
  expect tab.has_text(css("#results .warning"), "in 1 stretch of the scan, from 39.96° to 40.06°.")
}
