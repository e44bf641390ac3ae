import ../testing/shapes { bell }
import ./pipeline { analyse }
import ./scan { Reading, Scan }
import ./settings { CorrectionSettings, Settings, Tube }

// Peaks are measured at 30.2°, 60.2° and 90.2°, and the second is known to belong at 60°.
fn cells_for(tube: Tube, scale: F64 = 1.0) -> List<Cells> {
  readings = List.filled_by(800, i => {
    angle = 20.0 + 0.1 * F64(i)
    counts =
      bell(angle, 30.2, 0.4, 250.0) + bell(angle, 60.2, 0.6, 1000.0) + bell(angle, 90.2, 0.8, 125.0)
    Reading { angle, counts: scale * counts.round() }
  })

  scan = Scan.from_readings(readings) else panic("there are enough readings")
  correction = CorrectionSettings { standard: :other, other_angle: 60 }
  chosen = Settings { tube, other_wavelength: 1.25, correction }
  cells_of(analyse(scan, chosen.switched(:background, false).switched(:smoothing, false)))
}

test "a student gets the tube's wavelength back from each printed angle and spacing" {
  (tube, wavelength) = each<(Tube, F64)>(
    (:copper, 1.5406),
    (:copper_mean, 1.5418),
    (:cobalt, 1.789),
    (:iron, 1.936),
    (:chromium, 2.2897),
    (:molybdenum, 0.7093),
    (:other, 1.25),
  )
  rows = cells_for(tube)
  expect rows.map(it => it.angle) == ["30.000", "60.000", "90.000"]

  // These are 2 sin θ at those angles. A spacing is printed to four places.
  for i, twice_sine in [0.51763809, 1.0, 1.41421356] {
    expect ((try rows[i].spacing.to_float()) - wavelength / twice_sine).abs() <= 0.00005
  }
}

test "heights are relative to the tallest peak, and keep three figures when they're small" {
  rows = cells_for(:copper, scale: 0.0001)
  expect rows.map(it => it.height) == ["0.0250", "0.100", "0.0125"]
  expect rows.map(it => it.relative) == ["25.0", "100.0", "12.5"]
}

test "each figure of the CSV is under its own heading" {
  lines = csv.rows(to_csv(cells_for(:other), :comma), ';')
  expect lines.size == 4
  expect lines[0]
    == ["Peak", "2θ (°)", "d (Å)", "Height", "Relative (%)", "FWHM (°)", "Measured 2θ (°)"]
  expect lines[1] == ["1", "30,000", "2,4148", "250", "25,0", "0,40", "30,200"]
}
