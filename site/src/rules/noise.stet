// Measures how much a scan's counts scatter by chance.
import ./maths { median, steps_between }
import ./scan { Scan }

// For normal noise, the standard deviation is this many times the median absolute deviation.
pub const sigma_per_deviation = 1.4826

// Fewer readings than this on each side give too unsteady a median.
const local_reach = 30

// Returns σ, in counts. It compares each reading with the mean of its two neighbours and takes the
// median, so slopes, peaks and spikes barely move it.
pub fn noise_level(counts: [F64]) -> F64 {
  bumps = List.filled_by(
    max(counts.size - 2, 0),
    i => (counts[i + 1] - (counts[i] + counts[i + 2]) / 2.0).abs(),
  )

  // A bump has the variance of one reading, plus a quarter for each neighbour.
  sigma = sigma_per_deviation * median(bumps) / (1.5).sqrt()
  max(sigma, resolution(counts))
}

// σ for the whole scan.
pub fn noise_of(scan: Scan) -> F64 {
  claim if scan.photon is some(photon) {
    not (result < photon)
  } else {
    identical(result, noise_level(scan.counts))
  }

  at_least_a_photon(scan, noise_level(scan.counts))
}

// The noise around a reading, on its own side of any gap.
pub fn noise_in_range(scan: Scan, position: Int) -> F64 {
  claim if scan.photon is some(photon) { not (result < photon) }

  at_least_a_photon(scan, noise_level(scan.counts_near(position, local_reach)))
}

fn at_least_a_photon(scan: Scan, noise: F64) -> F64 {
  if scan.photon is some(photon) { max(noise, photon) } else { noise }
}

// A weak scan is mostly zeros, and its median bump is zero too. But a single count isn't a peak, so
// the noise is never put below the smallest change that the scan records, up to one count.
fn resolution(counts: [F64]) -> F64 { min(smallest_change(counts) else 1.0, 1.0) }

// From one count to the next. It's none if they're all the same.
pub fn smallest_change(counts: [F64]) -> F64? {
  steps_between(counts).filter(step => step > 0.0).min()
}
