// A scan that's simple enough to work through by hand, for the page's tests.
import test_tabs { BrowserTab, css }

fn triangle(position: Int, centre: Int, height: Int) -> Int {
  max(0, height - height * (position - centre).abs() / 5)
}

// It has 401 readings from 25° to 65°, on a flat background of 100. There's a peak of 1000 at 28.6°
// and one of 400 at 60.2°, each 0.5° wide, and a spike of 700 at 40°. It has no noise, so σ is
// taken to be one count.
pub fn worked_export() -> Text {
  var lines: List<Text> = ["Échantillon 7", "angle;coups"]
  for tenths in 250..=650 {
    spike = if tenths == 400 { 700 } else { 0 }
    counts = 100 + triangle(tenths, 286, 1000) + triangle(tenths, 602, 400) + spike
    lines.push("{tenths / 10},{tenths % 10};{counts}")
  }

  lines.join("\n")
}

// Smoothing is switched off, so that the peaks keep their exact shapes.
pub fn use_worked_scan(tab: BrowserTab) {
  tab.click("Paste your scan")
  tab.paste("Export", worked_export())
  tab.click("Use this scan")
  tab.click("Use smoothing")
}

pub fn table_row(tab: BrowserTab, number: Int) -> List<Text> {
  tab.texts(css("#results tbody tr:nth-child({number}) > *"))
}
