// The step that finds the peaks in a cleaned signal. summits.stet proposes them, ends.stet weeds
// out the noise at an end, and peaks.stet chooses among the rest.
import ./ends { is_end_noise }
import ./maths { to_float }
import ./noise { noise_in_range }
import ./peaks { Degrees, Peak, select_peaks, stands_for }
import ./scan { Scan }
import ./settings { Settings, SmoothingSettings, in_degrees }
import ./smoothing { noise_left }
import ./summits { Signal, find_candidates, is_measured_from, prominences }

// What peak finding goes by. `sigma` is the raw noise, and smoothing leaves `share` of that.
pub data Search { threshold: F64, sigma: F64, share: F64, gap: Degrees }

// There's no search while peak finding is off.
pub fn search_for(settings: Settings, sigma: F64) -> Search? {
  if not settings.peaks.is_on { return none }
  Search {
    threshold: to_float(settings.peaks.threshold) * sigma,
    sigma,
    share: noise_share(settings.smoothing),
    gap: in_degrees(settings.peaks.gap),
  }
}

// How much of the raw noise smoothing passes on with the signal.
pub fn noise_share(settings: SmoothingSettings) -> F64 {
  claim if not settings.is_on { result == 1.0 }

  if settings.is_on { noise_left(settings.smoother, settings.window / 2) } else { 1.0 }
}

pub fn peak_step(scan: Scan, signal: Signal, wanted: Search?) -> List<Peak> {
  proved require signal.is_sound() and signal.counts.size == scan.counts.size

  claim every peak in result { is_measured_from(peak, signal) }
  claim every later in 0..result.size {
    every earlier in 0..later { result[earlier].top != result[later].top }
  }

  claim every peak in result {
    wanted is some(search)
      and not is_end_noise(scan, signal, peak.top, peak.prominence, search.threshold, search.sigma)
  }

  // A summit that clears the threshold, and is too prominent to be a ripple or the noise at an end,
  // is never lost, except to a peak beside it that's as tall.
  claim every i, drop in prominences(signal) {
    if wanted is some(search)
        and signal.counts[i] > search.threshold
        and drop > search.threshold
        and drop >= 7.0 * (search.share * noise_in_range(scan, i))
        and not is_end_noise(scan, signal, i, drop, search.threshold, search.sigma) {
      any summit: Peak {
        summit.top == i
          and is_measured_from(summit, signal)
          and any peak in result { stands_for(peak, summit, search.gap) }
      }
    }
  }

  search = wanted else return []
  candidates =
    find_candidates(signal, search.threshold, i => search.share * noise_in_range(scan, i))
  trusted = candidates.filter(peak => {
    not is_end_noise(scan, signal, peak.top, peak.prominence, search.threshold, search.sigma)
  })

  select_peaks(trusted, search.threshold, search.gap)
}
