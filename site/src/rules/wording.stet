// How figures are written, so that the page and the account agree.
import ./maths { to_float }
import ./peaks { Degrees }
import ./settings { Settings, Tube }

// At least three significant figures, since some instruments scale their counts to a maximum of 1.
// There's no comma between thousands, which a French reader would take for a decimal mark.
pub fn counts_text(counts: F64) -> Text {
  if counts.abs() < 1e-9 { return "0" }
  counts.to_fixed((2.0 - counts.abs().log10().floor()).to_int_clamped(0, 11))
}

pub fn signed(angle: Degrees) -> Text {
  if angle < 0 { "−{angle.abs()}°" } else { "+{angle}°" }
}

pub fn percent_text(part: F64, whole: F64) -> Text { "{(100.0 * part / whole).to_fixed(0)}%" }

pub fn doublet_text(chosen: Settings) -> Text {
  "Kα₁ = {to_float(chosen.alpha1())} Å and Kα₂ = {to_float(chosen.alpha2())} Å"
}

// Says why the wavelength isn't the one that was chosen, if it isn't.
pub fn wavelength_note(chosen: Settings) -> Text? {
  if not (chosen.stripping.is_on and chosen.tube is :copper_mean) { return none }
  "Stripping leaves only Kα₁, so its {chosen.wavelength()} Å is used in place of the mean, "
    + "for the spacings and the standards’ known angles."
}

test counts_text {
  1532.4    => "1532"
  14.526    => "14.5"
  -0.004567 => "-0.00457"
  -1e-13    => "0"
}

test "each tube has its own pair of wavelengths" {
  (tube, first, second) = each<(Tube, F64, F64)>(
    (:copper, 1.5406, 1.5444),
    (:copper_mean, 1.5406, 1.5444),
    (:cobalt, 1.789, 1.7929),
    (:iron, 1.936, 1.94),
    (:chromium, 2.2897, 2.2936),
    (:molybdenum, 0.7093, 0.7136),
    (:other, 1.5406, 1.5444),
  )
  expect doublet_text(Settings { tube }) == "Kα₁ = {first} Å and Kα₂ = {second} Å"
  expect Settings { tube }.doublet() is not none
}

test signed {
  0.12   => "+0.120°"
  -0.184 => "−0.184°"
}
