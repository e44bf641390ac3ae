import ./export { read_export }
import ./findings { finding }
import ./marking { mark }
import ./maths { to_float }
import ./peak_table
import ./pipeline { analyse }
import ./settings { BackgroundWindow, Settings }

test "the usual settings find each sample's offset, and no false peak once any twins are stripped" {
  sample = each(Sample.all)
  scan = try read_export(sample.export_text()).scan
  expect scan.counts == sample.counts()

  analysis = analyse(scan, Settings {}.switched(:stripping, run_of(sample).has_twins))
  marks = mark(sample, analysis.rows.map(row => row.peak.angle))
  expect (to_float(analysis.offset) - run_of(sample).offset).abs() <= 0.01
  expect marks.false_count() == 0
  threshold = try analysis.threshold
  expect marks.missed.all(it => it.height < 2.0 * threshold)
}

test "the lime's twins are false peaks, and stripping leaves just the true ones" {
  scan = try read_export(Sample.lime.export_text()).scan
  unstripped = analyse(scan, Settings {})
  expect mark(:lime, unstripped.rows.map(row => row.peak.angle)).false_count() >= 3
  expect (try finding(:stripping, unstripped, Settings {}).warning).ends_with("this step on.")

  chosen = Settings {}.switched(:stripping, true)
  stripped = analyse(scan, chosen)
  marks = mark(:lime, stripped.rows.map(row => row.peak.angle))
  expect marks.found_count() == 15 and marks.missed.is_empty() and marks.false_count() == 0
  expect finding(:stripping, stripped, chosen).warning is none
}

test "the salt's spacings are right to two parts in a thousand" {
  rows = analyse(try read_export(Sample.salt.export_text()).scan, Settings {}).rows
  reflections = Sample.salt.reflections()
  for i, name in mark(:salt, rows.map(row => row.peak.angle)).names {
    truth = try reflections.first_where(it => it.name == name)
    expect ((try rows[i].spacing) / truth.spacing - 1.0).abs() < 0.002
  }
}

test "a broad peak is listed once, however little it's smoothed" {
  var chosen =
    Settings {}.switched(:smoothing, each(true, false)).switched(:background, each(true, false))
  chosen.smoothing.window = 5
  chosen.background.window = each<BackgroundWindow>(1.4, 3, 8)
  rows = analyse(try read_export(Sample.gold.export_text()).scan, chosen).rows
  for truth in Sample.gold.reflections().filter(it => it.name.starts_with("Gold")) {
    centre = Sample.gold.measured_angle(truth)
    expect rows.count(row => (to_float(row.peak.angle) - centre).abs() < truth.width / 2.0) == 1
  }
}

fn usual_table(sample: Sample) -> Text {
  scan = read_export(sample.export_text()).scan else panic("every sample is a scan")
  peak_table.aligned(peak_table.cells_of(analyse(scan, Settings {})))
}

test "the practice scans' tables stay as they are" {
  expect usual_table(:salt) == """
    Peak  2θ (°)   d (Å)  Height  Relative (%)  FWHM (°)  Measured 2θ (°)
       1  27.361  3.2570     206          13.8      0.23           27.483
       2  28.442  3.1356     802          53.8      0.19           28.564
       3  31.701  2.8203    1490         100.0      0.23           31.823
       4  45.445  1.9942     816          54.8      0.23           45.567
       5  47.299  1.9203     419          28.1      0.19           47.421
       6  56.122  1.6375     221          14.8      0.21           56.244
       7  56.469  1.6283     223          15.0      0.25           56.591
       8  66.203  1.4105    87.3           5.9      0.26           66.325
       9  75.283  1.2613     153          10.3      0.23           75.405
      10  76.379  1.2459    88.7           6.0      0.17           76.501
    """

  expect usual_table(:sand) == """
    Peak  2θ (°)   d (Å)  Height  Relative (%)  FWHM (°)  Measured 2θ (°)
       1  20.869  4.2532     122          21.8      0.27           20.685
       2  26.642  3.3432     558         100.0      0.25           26.458
       3  28.442  3.1356     217          38.9      0.24           28.258
       4  36.540  2.4571    49.2           8.8      0.24           36.356
       5  39.478  2.2808    53.5           9.6      0.24           39.294
       6  42.463  2.1271    37.2           6.7      0.24           42.279
       7  47.311  1.9198     136          24.3      0.22           47.127
       8  50.141  1.8179    84.8          15.2      0.27           49.957
       9  54.924  1.6704    30.3           5.4      0.24           54.740
      10  56.125  1.6374    72.8          13.0      0.24           55.941
      11  59.964  1.5414    53.4           9.6      0.25           59.780
    """

  expect usual_table(:gold) == """
    Peak  2θ (°)   d (Å)  Height  Relative (%)  FWHM (°)  Measured 2θ (°)
       1  28.442  3.1356     686          77.7      0.20           28.513
       2  38.192  2.3546     883         100.0      1.08           38.263
       3  44.387  2.0393     451          51.1      1.20           44.458
       4  47.299  1.9203     377          42.7      0.18           47.370
       5  56.121  1.6375     208          23.6      0.18           56.192
       6  64.574  1.4421     283          32.0      1.14           64.645
       7  77.580  1.2296     310          35.1      1.14           77.651
    """
}
