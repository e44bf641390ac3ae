import test_tabs { css }
import ../testing/page { tab_with, table_row }
import ../testing/scans { coarse_export, sharp_peak }

with test_tabs

test "the step, the account and the report warn that a peak's top was cut, until it's switched off" {
  tab = tab_with(coarse_export(sharp_peak()))
  warning = "1 cut may be the top of a real peak. The reading that lost most was measured at 30°. "
    + "Try switching this step off, or scanning in finer steps."
  expect tab.texts(css("#spikes .warning")) == [warning]
  expect tab.has_text(css("#spikes .finding"), "The largest change was 1900 counts.")
  expect tab.has_text(css("article"), "Caution: {warning}")
  tab.click("Download the report")
  expect tab.downloads()[0].text().contains("Caution: {warning}")
  expect tab.texts(css(".tally")) == ["→ 1 peak"] and table_row(tab, 1)[3] == "287"

  tab.click("Use spike removal")
  expect tab.count(css("#spikes .warning")) == 0 and not tab.screen().contains("1 cut")
  expect tab.texts(css(".tally")) == ["→ 1 peak"] and table_row(tab, 1)[3] == "681"
}
