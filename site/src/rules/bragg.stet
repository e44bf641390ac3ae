// Bragg's law, λ = 2 d sin θ. Lengths are in ångströms, and each angle is 2θ in degrees.

// Returns none for an angle at which nothing can diffract.
pub fn spacing_at(angle: F64, wavelength: F64) -> F64? {
  claim (result is not none) == (0.0 < angle <= 180.0)
  claim if result is some(spacing) {
    identical(spacing, wavelength / (2.0 * (angle / 2.0).to_radians().sin()))
  }

  if not (0.0 < angle <= 180.0) { return none }
  wavelength / (2.0 * (angle / 2.0).to_radians().sin())
}

// Returns none if the planes are too close together to diffract this wavelength.
pub fn angle_for(spacing: F64, wavelength: F64) -> F64? {
  sine = wavelength / (2.0 * spacing)
  if not (0.0 < sine <= 1.0) { return none }
  2.0 * sine.asin().to_degrees()
}

// By what percentage an angle that reads `offset` too high misjudges a spacing. The wavelength
// cancels out.
pub fn spacing_error(measured: F64, offset: F64) -> F64? {
  100.0 * ((try spacing_at(measured, 1.0)) / (try spacing_at(measured - offset, 1.0)) - 1.0)
}

test "an angle that reads high gives a spacing that's too small" {
  expect (try spacing_error(20.1, 0.1)).to_fixed(2) == "-0.49"
}

test "at θ = 30° the spacing equals the wavelength" {
  expect (try spacing_at(60.0, 1.5406)).is_near(1.5406, 1e-12)
}

test "silicon's first line is where the tables put it" {
  expect (try angle_for(3.1356, 1.5406)).to_fixed(3) == "28.442"
}

test "each direction undoes the other" (choice: u8) {
  angle = F64(choice % 170 + 1)
  expect (try angle_for(try spacing_at(angle, 0.7093), 0.7093)).is_near(angle, 1e-9)
}

test "a wider angle never gives a wider spacing, and none is under half the wavelength" (
  a: u16,
  b: u16,
) {
  (narrow, wide) = (F64(min(a, b)) + 1.0, F64(max(a, b)) + 1.0)
  scale = 180.0 / 65536.0
  expect (try spacing_at(narrow * scale, 1.789))
    >= (try spacing_at(wide * scale, 1.789))
    >= 1.789 / 2.0
}

expect spacing_at(0.0, 1.5406) is none
expect angle_for(0.7, 1.5406) is none
