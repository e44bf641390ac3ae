// Giving the page a scan, and reading its table back.
import test_tabs { BrowserTab, css, open_tab }
import ./scans { worked_export }

// A paste works anywhere outside a field, and this button is always there to take it.
pub fn use_export(tab: BrowserTab, text: Str) {
  tab.paste("Lompoul sand", text)
  tab.click("Use this scan")
}

pub fn tab_with(text: Str) -> BrowserTab {
  tab = open_tab("/")
  use_export(tab, text)
  tab
}

// Smoothing is switched off, so that the peaks keep their exact shapes.
pub fn use_worked_scan(tab: BrowserTab) {
  tab.click("Paste your scan")
  tab.paste("Export", worked_export())
  tab.click("Use this scan")
  tab.click("Use smoothing")
}

// Rows and columns are numbered from one.
pub fn table_row(tab: BrowserTab, number: Int) -> List<Text> {
  tab.texts(css("#results tbody tr:nth-child({number}) > *"))
}

pub fn table_column(tab: BrowserTab, number: Int) -> List<Text> {
  tab.texts(css("#results tbody tr > :nth-child({number})"))
}

// Each row's angle and height.
pub fn rows_shown(tab: BrowserTab) -> List<Text> {
  List.filled_by(tab.count(css("#results tbody tr")), i => {
    cells = table_row(tab, i + 1)
    "{cells[1]}° {cells[3]}"
  })
}
