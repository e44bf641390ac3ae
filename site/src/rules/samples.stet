// Simulated scans to practise on. Their true peaks are known, so the page can mark the result.
import random
import ./bragg

const wavelength = 1.5406
const second_wavelength = 1.5444
const angle_step = 0.02

// How the sample was measured. `offset` is the instrument's error, and `hump` is the height of the
// broad rise that a glass holder gives. `has_twins` is whether Kα₂ reached the detector.
data Run {
  start: F64,
  end: F64,
  offset: F64,
  background: F64,
  hump: F64,
  spikes: Int,
  has_twins: Bool = false,
}

pub table Sample | title: Str      | seed: Int {
  salt           | "Lac Rose salt" | 1
  sand           | "Lompoul sand"  | 2
  gold           | "Kédougou gold" | 3
  lime           | "Bargny lime"   | 5
}

pub table challenge(sample: Sample) -> Str {
  :salt => "Two peaks almost touch near 56°. How much can you smooth before they become one?"
  :sand => "A hurried, noisy scan. How low can the threshold go before noise gets into the table?"
  :gold => "Tiny crystals give broad peaks. Can you subtract the background without eating them?"
  :lime => "These sharp peaks come in pairs. Can you take away the twins without digging holes?"
}

table run_of(sample: Sample) -> Run {
  :salt => Run { start: 20.0, end: 80.0, offset: 0.12, background: 190.0, hump: 130.0, spikes: 7 }
  :sand => Run { start: 15.0, end: 65.0, offset: -0.18, background: 70.0, hump: 25.0, spikes: 11 }
  :gold => Run { start: 20.0, end: 80.0, offset: 0.07, background: 260.0, hump: 380.0, spikes: 5 }
  :lime => Run { start: 20.0, end: 100.0, offset: -0.09, background: 120.0, hump: 60.0, spikes: 4, has_twins: true }
}

// One set of atomic planes, with its spacing in ångströms, and the height and width of its peak.
pub data Reflection { name: Text, spacing: F64, height: F64, width: F64 }

// Each line has the planes' Miller indices, their spacing, and their strength out of 100.
type Line = (Text, F64, Int)

const silicon: List<Line> = [
  ("111", 3.1356, 100), ("220", 1.9202, 55), ("311", 1.6375, 30), ("400", 1.3578, 6),
  ("331", 1.2460, 11), ("422", 1.1086, 12), ("511", 1.0452, 6),
]

const halite: List<Line> = [
  ("111", 3.2564, 13), ("200", 2.8201, 100), ("220", 1.9941, 55), ("311", 1.7006, 2),
  ("222", 1.6282, 15), ("400", 1.4101, 6), ("420", 1.2612, 11),
]

const quartz: List<Line> = [
  ("100", 4.2550, 22), ("101", 3.3435, 100), ("110", 2.4569, 8), ("102", 2.2815, 8),
  ("111", 2.2361, 4), ("200", 2.1277, 6), ("201", 1.9799, 4), ("112", 1.8180, 14),
  ("202", 1.6717, 4), ("211", 1.5415, 9),
]

const gold: List<Line> = [
  ("111", 2.3546, 100), ("200", 2.0391, 52), ("220", 1.4419, 32), ("311", 1.2296, 36),
]

const lime: List<Line> = [
  ("111", 2.7773, 36), ("200", 2.4053, 100), ("220", 1.7008, 54), ("311", 1.4504, 16),
  ("222", 1.3887, 16), ("400", 1.2026, 6), ("331", 1.1036, 6), ("420", 1.0757, 16),
]

fn phase(name: Str, lines: [Line], height: F64, width: F64) -> List<Reflection> {
  lines.map(((indices, spacing, strength)) => Reflection {
    name: "{name} ({indices})",
    spacing,
    height: height * F64(strength) / 100.0,
    width,
  })
}

// The true peaks within the scan's range. Each powder has silicon mixed in, as the reference.
pub fn Sample.reflections(self) -> List<Reflection> {
  every_line = match self {
    :salt => phase("Halite", halite, 1500.0, 0.22) + phase("Silicon", silicon, 800.0, 0.18)
    :sand => phase("Quartz", quartz, 560.0, 0.26) + phase("Silicon", silicon, 240.0, 0.22)
    :gold => phase("Gold", gold, 900.0, 1.2) + phase("Silicon", silicon, 700.0, 0.18)
    :lime => phase("Lime", lime, 3000.0, 0.14) + phase("Silicon", silicon, 2600.0, 0.14)
  }

  every_line.filter(line => @measured_angle(line) < run_of(self).end)
}

// Where the instrument sees a reflection, with its offset.
pub fn Sample.measured_angle(self, reflection: Reflection) -> F64 {
  run_of(self).angle_of(reflection, wavelength)
}

fn Run.angle_of(self, reflection: Reflection, ray: F64) -> F64 {
  @offset + (bragg.angle_for(reflection.spacing, ray) else panic("every listed line diffracts"))
}

// The sample as its instrument would export it. The sand's has French decimal commas.
pub fn Sample.export_text(self) -> Text {
  run = run_of(self)
  second = if run.has_twins { ", K-alpha2 {second_wavelength}" } else { "" }
  var lines: List<Text> = [
    "# {@title} + Si standard (simulated)",
    "Anode Cu, K-alpha1 {wavelength}{second}",
    "kV mA",
    "40 30",
    "start step end",
    "{run.start} {angle_step} {run.end}",
    "2theta counts",
  ]
  for i, count in @counts() {
    if i % 900 == 450 { lines.push("STATUS shutter open, water {18 + i / 900} C") }
    lines.push("{run.angle(i).to_fixed(2)} {count}")
  }

  lines.push("END OF SCAN")
  text = lines.join("\n")
  if self == :sand { text.replace(".", ",") } else { text }
}

fn Sample.counts(self) -> List<F64> {
  run = run_of(self)
  size = ((run.end - run.start) / angle_step).round().to_int_clamped() + 1
  var means = List.filled_by(size, i => run.background_at(run.angle(i)))
  for reflection in @reflections() {
    centre = @measured_angle(reflection)
    twin = run.angle_of(reflection, second_wavelength)
    for i in 0..size {
      means[i] += reflection.height * peak_shape((run.angle(i) - centre) / reflection.width)
      if run.has_twins {
        means[i] += reflection.height / 2.0 * peak_shape((run.angle(i) - twin) / reflection.width)
      }
    }
  }

  // Counting photons scatters each reading by the square root of its mean.
  var rng = random.new(@seed), counts = List<F64>()
  for mean in means { counts.push((mean + mean.sqrt() * rng.normal()).round()) }
  for _ in 0..run.spikes {
    position = rng.below(size)
    counts[position] += (run.background * (1.5 + 5.0 * rng.float())).round()
  }

  counts
}

fn Run.angle(self, position: Int) -> F64 { @start + angle_step * F64(position) }

fn Run.background_at(self, angle: F64) -> F64 {
  air = @background * (0.8 + 0.9 * ((@start - angle) / 14.0).exp())
  glass = @hump * (-((angle - 27.0) / 7.0).powi(2)).exp()
  air + glass
}

// A pseudo-Voigt of height 1 and width 1, which is mostly Gaussian but has longer tails.
fn peak_shape(distance: F64) -> F64 {
  square = 4.0 * distance * distance
  0.75 * (0.5).pow(square) + 0.25 / (1.0 + square)
}
