// Curves and noise, for tests that build a signal of their own.
import random
import ../rules/scan { Reading, Scan }

// A Gaussian, whose `width` is its full width at half its height.
pub fn bell(x: F64, centre: F64, width: F64, height: F64) -> F64 {
  height * (0.5).pow((2.0 * (x - centre) / width).powi(2))
}

// A peak with the long tails of a real one, which is half Gaussian and half Lorentzian.
pub fn tailed(x: F64, centre: F64, width: F64, height: F64) -> F64 {
  (bell(x, centre, width, height) + height / (1.0 + (2.0 * (x - centre) / width).powi(2))) / 2.0
}

pub fn with_noise(counts: [F64], sigma: F64, seed: Int = 1) -> List<F64> {
  var rng = random.new(seed), noisy = List<F64>()
  for count in counts { noisy.push(count + sigma * rng.normal()) }
  noisy
}

pub fn scan_of(counts: [F64], step: F64 = 0.02, start: F64 = 25.0) -> Scan {
  readings =
    List.filled_by(counts.size, i => Reading { angle: start + step * F64(i), counts: counts[i] })
  Scan.from_readings(readings) else panic("there are enough readings")
}

pub fn are_near(found: [F64], expected: [F64], tolerance: F64 = 1e-9) -> Bool {
  found.size == expected.size
    and every i, value in found { (value - expected[i]).abs() <= tolerance }
}
