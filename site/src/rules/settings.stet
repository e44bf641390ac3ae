// Everything that a student can adjust. A step that's switched off keeps its other settings.
import json { Json }
import ./bragg
import ./maths { to_float }
import ./peaks { Degrees, degrees }
import ./smoothing { Smoother }
import ./stripping { Doublet }

pub table Step | title: Str {
  spikes       | "Spike removal"
  background   | "Background subtraction"
  stripping    | "Kα₂ stripping"
  smoothing    | "Smoothing"
  peaks        | "Peak finding"
  correction   | "Angle correction"
}

// The title as it's written within a sentence. K is a symbol, so it stays a capital.
pub fn Step.noun(self) -> Text {
  if self is :stripping { @title } else { @title.lower_ascii() }
}

// A window is an odd number of readings, so that it has a middle.
pub type SpikeWindow = Int where 3 <= it <= 21 and it % 2 == 1
pub type SmoothingWindow = Int where 5 <= it <= 61 and it % 2 == 1

pub type Tenths = Decimal(1)
pub type Hundredths = Decimal(2)
pub type Angstroms = Decimal(6)

pub type Sigmas = Tenths where 0.5 <= it <= 20
pub type BackgroundWindow = Tenths where 0.2 <= it <= 12
pub type Ratio = Hundredths where 0.3 <= it <= 0.7
pub type Closeness = Hundredths where 0.02 <= it <= 1.5
pub type Wavelength = Angstroms where 0.1 <= it <= 3, "Enter a wavelength from 0.1 to 3 Å."
pub type KnownAngle = Degrees where 1 <= it <= 179, "Enter an angle from 1° to 179°."

pub fn in_degrees(angle: Hundredths) -> Degrees {
  claim result.units == 10 * angle.units

  Degrees.units(10 * angle.units)
}

pub table Tube | label: Str          | wavelength: Wavelength? | alpha2: Angstroms? {
  copper       | "Cu Kα₁"            | 1.5406                  | 1.5444
  copper_mean  | "Cu Kα mean"        | 1.5418                  | 1.5444
  cobalt       | "Co Kα₁"            | 1.789                   | 1.7929
  iron         | "Fe Kα₁"            | 1.936                   | 1.94
  chromium     | "Cr Kα₁"            | 2.2897                  | 2.2936
  molybdenum   | "Mo Kα₁"            | 0.7093                  | 0.7136
  other        | "Custom wavelength" | none                    | none
}

// Strong lines of the usual standards, with their spacings in ångströms.
pub table Standard     | label: Str       | spacing: F64? {
  silicon              | "Silicon (111)"  | 3.1356
  quartz               | "Quartz (101)"   | 3.3435
  corundum             | "Corundum (104)" | 2.5509
  lanthanum_hexaboride | "LaB₆ (110)"     | 2.9393
  halite               | "Halite (200)"   | 2.8201
  other                | "Custom peak"    | none
}

pub data SpikeSettings { is_on: Bool = true, window: SpikeWindow = 7, cutoff: Sigmas = 6 }
pub data BackgroundSettings { is_on: Bool = true, window: BackgroundWindow = 3 }

pub data StrippingSettings {
  is_on: Bool = false,
  ratio: Ratio = 0.5,
  other_alpha2: Angstroms = 1.5444,
}

pub data SmoothingSettings {
  is_on: Bool = true,
  smoother: Smoother = :savitzky_golay,
  window: SmoothingWindow = 11,
}

pub data PeakSettings {
  is_on: Bool = true,
  threshold: Sigmas = 3,
  gap: Closeness = 0.16,
  takes_heights_before_smoothing: Bool = false,
}

pub data CorrectionSettings {
  is_on: Bool = true,
  standard: Standard = :silicon,
  other_angle: KnownAngle = 28.442,
  tolerance: Closeness = 0.4,
}

pub data Settings {
  spikes: SpikeSettings = SpikeSettings {},
  background: BackgroundSettings = BackgroundSettings {},
  stripping: StrippingSettings = StrippingSettings {},
  smoothing: SmoothingSettings = SmoothingSettings {},
  peaks: PeakSettings = PeakSettings {},
  correction: CorrectionSettings = CorrectionSettings {},
  tube: Tube = :copper,
  other_wavelength: Wavelength = 1.5406,
}

pub Settings is Json

pub fn Settings.is_on(self, step: Step) -> Bool {
  match step {
    :spikes => @spikes.is_on
    :background => @background.is_on
    :stripping => @stripping.is_on
    :smoothing => @smoothing.is_on
    :peaks => @peaks.is_on
    :correction => @correction.is_on
  }
}

pub fn Settings.switched(take self, step: Step, is_on: Bool) -> Settings {
  claim every other: Step {
    result.is_on(other) == if other == step { is_on } else { (old self).is_on(other) }
  }

  match step {
    :spikes => @spikes.is_on = is_on
    :background => @background.is_on = is_on
    :stripping => @stripping.is_on = is_on
    :smoothing => @smoothing.is_on = is_on
    :peaks => @peaks.is_on = is_on
    :correction => @correction.is_on = is_on
  }

  self
}

pub proof fn switching_back_restores(settings: Settings, step: Step, is_on: Bool) {
  claim settings.switched(step, is_on).switched(step, settings.is_on(step)) == settings
}

// Puts one step's controls back as they started, and leaves its switch alone.
pub fn Settings.reset(take self, step: Step) -> Settings {
  claim every other: Step { result.is_on(other) == (old self).is_on(other) }

  match step {
    :spikes => @spikes = SpikeSettings { is_on: @spikes.is_on }
    :background => @background = BackgroundSettings { is_on: @background.is_on }
    :stripping => @stripping = StrippingSettings { is_on: @stripping.is_on }
    :smoothing => @smoothing = SmoothingSettings { is_on: @smoothing.is_on }
    :peaks => @peaks = PeakSettings { is_on: @peaks.is_on }
    :correction => @correction = CorrectionSettings { is_on: @correction.is_on }
  }

  self
}

// In ångströms. Stripping leaves only the peaks of Kα₁.
pub fn Settings.wavelength(self) -> F64 {
  to_float(if @stripping.is_on { @alpha1() } else { @tube.wavelength else @other_wavelength })
}

// The wavelengths that stripping goes by, whether or not it's on.
pub fn Settings.alpha1(self) -> Wavelength {
  line = if @tube is :copper_mean { Tube.copper } else { @tube }
  line.wavelength else @other_wavelength
}

pub fn Settings.alpha2(self) -> Angstroms { @tube.alpha2 else @stripping.other_alpha2 }

// Returns none unless Kα₂ is longer than Kα₁, by 1% at most.
pub fn Settings.doublet(self) -> Doublet? {
  spec longer_by = @alpha2().units - @alpha1().units
  claim (result is not none) == (0 < 100 * longer_by <= @alpha1().units)

  (first, second) = (@alpha1(), @alpha2())
  if not (first.units < second.units <= first.units + first.units / 100) { return none }
  Doublet { first: to_float(first), second: to_float(second) }
}

// Where the reference peak ought to be, at this wavelength.
pub fn Settings.known_angle(self) -> Degrees {
  spacing = @correction.standard.spacing else return @correction.other_angle
  degrees(bragg.angle_for(spacing, @wavelength()) else panic("every standard diffracts up to 3 Å"))
}

test "every standard has an angle at every wavelength" {
  correction = CorrectionSettings { standard: each(Standard.all) }
  settings = Settings { correction, tube: :other, other_wavelength: each<Wavelength>(0.1, 3) }
  expect 1 <= settings.known_angle() <= 179
}

test "a custom Kα₂ has to be longer than Kα₁, by 1% at most" {
  (first, second, is_usable) = each<(Wavelength, Angstroms, Bool)>(
    (1.5406, 1.540601, true),
    (1.5406, 1.556006, true),
    (1.5406, 1.556007, false),
    (3, 3.03, true),
    (1.5406, -1.5444, false),
    (1.5406, 9_000_000_000_000, false),
  )
  stripping = StrippingSettings { other_alpha2: second }
  settings = Settings { stripping, tube: :other, other_wavelength: first }
  expect (settings.doublet() is not none) == is_usable
}

test "the known angle follows the tube" {
  expect Settings { tube: :copper }.known_angle() == 28.442
  expect Settings { tube: :cobalt }.known_angle() == 33.150
}

test "each standard's spacing follows from its unit cell" {
  // Each has 1 / d², from the Miller indices and the cell's edges in ångströms.
  (standard, inverse_square) = each<(Standard, F64)>(
    (:silicon, 3.0 / (5.4310).powi(2)),
    (:lanthanum_hexaboride, 2.0 / (4.1568).powi(2)),
    (:halite, 4.0 / (5.6402).powi(2)),
    (:quartz, 4.0 / 3.0 / (4.9134).powi(2) + 1.0 / (5.4052).powi(2)),
    (:corundum, 4.0 / 3.0 / (4.7591).powi(2) + 16.0 / (12.9918).powi(2)),
  )
  expect ((try standard.spacing) - 1.0 / inverse_square.sqrt()).abs() < 0.0002
}
