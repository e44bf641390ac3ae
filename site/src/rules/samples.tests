import ./export { read_export }
import ./marking { mark }
import ./peaks { to_float }
import ./pipeline { analyse }
import ./settings { BackgroundWindow, Settings }

test "the usual settings find each sample's offset, and no false peak" {
  sample = each(Sample.all)
  scan = try read_export(sample.export_text()).scan
  expect scan.counts == sample.counts()

  analysis = analyse(scan, Settings {})
  marks = mark(sample, analysis.rows.map(row => row.peak.angle))
  expect (to_float(analysis.offset) - run_of(sample).offset).abs() <= 0.01
  expect marks.false_count() == 0
  threshold = try analysis.threshold
  expect marks.missed.all(it => it.height < 2.0 * threshold)
}

test "the salt's spacings are right to two parts in a thousand" {
  rows = analyse(try read_export(Sample.salt.export_text()).scan, Settings {}).rows
  reflections = Sample.salt.reflections()
  for i, name in mark(:salt, rows.map(row => row.peak.angle)).names {
    truth = try reflections.first_where(it => it.name == name)
    expect ((try rows[i].spacing) / truth.spacing - 1.0).abs() < 0.002
  }
}

test "a broad peak is listed once, however little it's smoothed" {
  var chosen =
    Settings {}.switched(:smoothing, each(true, false)).switched(:background, each(true, false))
  chosen.smoothing.window = 5
  chosen.background.window = each<BackgroundWindow>(1.4, 3, 8)
  rows = analyse(try read_export(Sample.gold.export_text()).scan, chosen).rows
  for truth in Sample.gold.reflections().filter(it => it.name.starts_with("Gold")) {
    centre = Sample.gold.measured_angle(truth)
    expect rows.count(row => (to_float(row.peak.angle) - centre).abs() < truth.width / 2.0) == 1
  }
}
