// The four steps that clean the counts before peaks are looked for.
import ./background { background_under }
import ./maths { difference, to_float }
import ./scan { Scan }
import ./settings { BackgroundSettings, Settings, SmoothingSettings, SpikeSettings }
import ./smoothing { smooth }
import ./spikes { remove_spikes }
import ./stripping { strip }

// The signal after each step.
pub data Cleaned {
  despiked: List<F64>,
  levelled: List<F64>,
  stripped: List<F64>,
  smoothed: List<F64>,
}

pub fn clean(scan: Scan, settings: Settings, noise: F64) -> Cleaned {
  despiked = spike_step(scan, settings.spikes, noise)
  levelled = background_step(scan, despiked, settings.background)
  stripped = stripping_step(scan, levelled, settings)
  smoothed = smoothing_step(scan, stripped, settings.smoothing)
  Cleaned { despiked, levelled, stripped, smoothed }
}

pub fn spike_step(scan: Scan, settings: SpikeSettings, noise: F64) -> List<F64> {
  if not settings.is_on { return scan.counts }
  scan.by_range(scan.counts, (_, range) => {
    remove_spikes(range, settings.window / 2, to_float(settings.cutoff), noise)
  })
}

pub fn background_step(scan: Scan, counts: [F64], settings: BackgroundSettings) -> List<F64> {
  if not settings.is_on { return counts }
  scan.by_range(counts, (angles, range) => {
    difference(range, background_under(angles, range, to_float(settings.window)))
  })
}

pub fn stripping_step(scan: Scan, counts: [F64], settings: Settings) -> List<F64> {
  claim result.size == counts.size and every i, count in counts { not (result[i] > count) }

  if not settings.stripping.is_on { return counts }
  doublet = settings.doublet() else return counts
  ratio = to_float(settings.stripping.ratio)
  scan.by_range(counts, (angles, range) => strip(angles, range, doublet, ratio))
}

pub fn smoothing_step(scan: Scan, counts: [F64], settings: SmoothingSettings) -> List<F64> {
  if not settings.is_on { return counts }
  scan.by_range(counts, (_, range) => smooth(range, settings.smoother, settings.window / 2))
}
