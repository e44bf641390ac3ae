// A scan of silicon's (400) line, with or without its Kα₂, for the page's tests.
import test_tabs { BrowserTab }
import ./rules/shapes { bell }

// 301 readings from 66° to 72°, that go 100, 104, 100 and so on, with a signal added.
pub fn export_of(signal: fn(F64) -> F64) -> Text {
  lines = List.filled_by(301, i => {
    angle = 66.0 + 0.02 * F64(i)
    "{angle.to_fixed(2)} {(F64(100 + 4 * (i % 2)) + signal(angle)).round()}"
  })

  lines.join("\n")
}

// Each peak has an angle and a height, and is 0.1° wide.
pub fn export_with(peaks: [(F64, F64)]) -> Text {
  export_of(angle => peaks.sum(((centre, height)) => bell(angle, centre, 0.1, height)))
}

pub fn pair_export() -> Text { export_with([(69.13, 2000.0), (69.325, 1000.0)]) }

pub fn use_export(tab: BrowserTab, text: Str) {
  tab.paste("Lompoul sand", text)
  tab.click("Use this scan")
}
