// Runs the steps in order. Each run starts again from the raw counts, so the result depends on the
// settings as they are now, and on nothing that was tried before.
import ./bragg
import ./cleaning { Cleaned, background_step, clean, smoothing_step, spike_step, stripping_step }
import ./crest_and_floor { crest_of, floor_of }
import ./cuts { Cut, is_cut, is_suspect, suspect_cuts, worst_cut_angle }
import ./ends { is_end_noise }
import ./holes { deepest_hole, is_in_hole }
import ./maths { to_float }
import ./noise { noise_of }
import ./peaks { Degrees, Peak }
import ./reference { Match, match_reference }
import ./scan { Scan }
import ./search { Search, noise_share, peak_step, search_for }
import ./settings { PeakSettings, Settings, Tube, in_degrees }
import ./summits { Signal, is_measured_from }

// `angle` is the peak's corrected 2θ, and `spacing` is in ångströms. `height` is only for the
// table, and may be from before smoothing. Everything else goes by the peak's own, which is
// smoothed.
pub data Row { peak: Peak, angle: Degrees, spacing: F64?, height: F64 }

// The signal after each step, and what was found in it. `noise` and `threshold` are in counts.
pub data Analysis {
  // The range that each reading is in.
  ranges: List<Int>,
  raw: List<F64>,
  despiked: List<F64>,
  levelled: List<F64>,
  stripped: List<F64>,
  smoothed: List<F64>,
  // Prominences are measured from one down to the other, as crest_and_floor.stet explains.
  crest: List<F64>,
  floor: List<F64>,
  // Where spike removal may have cut down real peaks, and the measured angle that lost most there.
  suspects: List<Cut>,
  worst_suspect_angle: F64?,
  // The measured angle of the deepest reading in the holes that stripping dug.
  hole_angle: F64?,
  noise: F64,
  // This is none while peak finding is off.
  threshold: F64?,
  reference: Match?,
  offset: Degrees,
  rows: List<Row>,
}

pub fn analyse(scan: Scan, settings: Settings) -> Analysis {
  // Raw counts are never altered.
  claim identical(result.raw, scan.counts)

  // A step that's off passes on exactly what it was given.
  claim if not settings.spikes.is_on { identical(result.despiked, result.raw) }
  claim if not settings.background.is_on { identical(result.levelled, result.despiked) }
  claim if not settings.stripping.is_on { identical(result.stripped, result.levelled) }
  claim if not settings.smoothing.is_on { identical(result.smoothed, result.stripped) }
  claim if not settings.peaks.is_on { result.rows.is_empty() }
  claim if not settings.correction.is_on {
    every row in result.rows { row.angle == row.peak.angle }
  }

  // Each step sees only its own settings, and what the step before it passed on. So one that's off
  // leaves no trace in those that follow.
  claim identical(result.despiked, spike_step(scan, settings.spikes, noise_of(scan)))
  claim identical(result.levelled, background_step(scan, result.despiked, settings.background))
  claim identical(result.stripped, stripping_step(scan, result.levelled, settings))
  claim identical(result.smoothed, smoothing_step(scan, result.stripped, settings.smoothing))
  spec measured = Signal {
    angles: scan.angles,
    ranges: scan.ranges,
    counts: result.smoothed,
    crest: result.crest,
    floor: result.floor,
  }

  spec threshold = to_float(settings.peaks.threshold) * noise_of(scan)
  spec asked = Search {
    threshold,
    sigma: noise_of(scan),
    share: noise_share(settings.smoothing),
    gap: in_degrees(settings.peaks.gap),
  }

  claim if settings.peaks.is_on {
    identical(result.rows.map(row => row.peak), peak_step(scan, measured, asked))
  }

  // No suspect cut goes unnoticed, and there's an angle to name just when there's such a cut.
  claim every cut: Cut {
    result.suspects.has(cut) == (is_cut(result.raw, result.despiked, cut) and is_suspect(scan, cut))
  }

  claim (result.worst_suspect_angle is none) == result.suspects.is_empty()

  // Stripping never raises a reading.
  claim every i, level in result.levelled { not (result.stripped[i] > level) }

  // There's a hole to name just when stripping dug one.
  claim (result.hole_angle is not none)
    == (settings.stripping.is_on and any i in 0..scan.counts.size {
      is_in_hole(scan, result.levelled, result.stripped, result.noise, i)
    })

  // Every reported peak clears the chosen multiple of the raw scan's noise.
  claim identical(result.noise, noise_of(scan))
  claim if settings.peaks.is_on { identical(result.threshold, some(threshold)) }
  claim every row in result.rows {
    row.peak.height > threshold and row.peak.prominence > threshold
  }

  // That height and prominence, and the measured angle, are those of the cleaned signal.
  claim every row in result.rows { is_measured_from(row.peak, measured) }

  // No row leans on the readings at a range's end, unless it's well clear of their raw noise.
  claim every row in result.rows {
    not is_end_noise(scan, measured, row.peak.top, row.peak.prominence, threshold, result.noise)
  }

  // The table's height is the smoothed one. If the student asks, it's the signal that smoothing was
  // given at the same reading, so long as that clears the threshold.
  claim every row in result.rows {
    result.stripped.get(row.peak.top) is some(reading)
      and if settings.peaks.takes_heights_before_smoothing and reading > threshold {
        identical(row.height, reading)
      } else {
        identical(row.height, row.peak.height)
      }
  }

  // No height is ever listed under the threshold, and with smoothing off the box changes none.
  claim every row in result.rows { row.height > threshold }
  claim if not settings.smoothing.is_on {
    every row in result.rows { identical(row.height, row.peak.height) }
  }

  // Cleaning can't split a peak by digging a dip or lifting a top. These two functions claim how.
  spec after_each_step = Cleaned {
    despiked: result.despiked,
    levelled: result.levelled,
    stripped: result.stripped,
    smoothed: result.smoothed,
  }

  claim result.floor.size == scan.counts.size
    and identical(result.floor, floor_of(scan, after_each_step))
  claim identical(
    result.crest,
    crest_of(
      scan,
      after_each_step,
      settings,
      if settings.peaks.is_on { some(asked) } else { none },
    ),
  )

  // No reading is the top of two rows.
  claim every later in 0..result.rows.size {
    every earlier in 0..later { result.rows[earlier].peak.top != result.rows[later].peak.top }
  }

  // Rows are in order of angle, and further apart than the chosen gap, so none is listed twice.
  claim every later in 0..result.rows.size {
    every earlier in 0..later {
      result.rows[later].angle.units - result.rows[earlier].angle.units
        > 10 * settings.peaks.gap.units
    }
  }

  // The correction puts the reference peak at its known angle. It moves every peak by the same
  // amount, and never by more than the student allowed.
  claim if result.reference is not none {
    any row in result.rows { row.angle == settings.known_angle() }
  }

  claim every row in result.rows { row.angle == row.peak.angle - result.offset }
  claim result.offset.units.abs() <= 10 * settings.correction.tolerance.units

  // It's made whenever it's on and a peak is in reach, and otherwise no angle moves.
  claim (result.reference is not none)
    == (settings.correction.is_on and any row in result.rows {
      (row.peak.angle.units - settings.known_angle().units).abs()
        <= 10 * settings.correction.tolerance.units
    })

  // The row that lands on the known angle is the tallest of those that were in reach.
  claim if result.reference is not none {
    any used in result.rows {
      used.angle == settings.known_angle() and every row in result.rows {
        (row.peak.angle.units - settings.known_angle().units).abs()
            > 10 * settings.correction.tolerance.units
          or not (row.peak.height > used.peak.height)
      }
    }
  }

  claim result.offset == (result.reference?.offset() else 0)

  // Each spacing is Bragg's law at the row's corrected angle, for the chosen tube or wavelength.
  // Copper's mean gives way to its Kα₁ while stripping is on.
  spec is_mean_stripped = settings.stripping.is_on and settings.tube == :copper_mean
  spec line = if is_mean_stripped { Tube.copper } else { settings.tube }
  spec wavelength = to_float(line.wavelength else settings.other_wavelength)
  claim every row in result.rows {
    identical(row.spacing, bragg.spacing_at(to_float(row.angle), wavelength))
  }

  noise = noise_of(scan)
  cleaned = clean(scan, settings, noise)
  search = search_for(settings, noise)
  (crest, floor) = (crest_of(scan, cleaned, settings, search), floor_of(scan, cleaned))
  signal = Signal {
    angles: scan.angles,
    ranges: scan.ranges,
    counts: cleaned.smoothed,
    crest,
    floor,
  }

  peaks = peak_step(scan, signal, search)
  reference = correction_step(peaks, settings)
  offset = reference?.offset() else 0
  rows = peaks.map(peak => {
    height = table_height(peak, cleaned.stripped, settings.peaks, search)
    row_for(peak, offset, settings.wavelength(), height)
  })

  // The rest is for the steps' warnings.
  Cleaned { despiked, levelled, stripped, smoothed } = take cleaned
  suspects = suspect_cuts(scan, despiked)
  worst_suspect_angle = worst_cut_angle(scan, despiked, suspects)
  hole = if settings.stripping.is_on { deepest_hole(scan, levelled, stripped, noise) } else { none }
  Analysis {
    ranges: scan.ranges,
    raw: scan.counts,
    despiked,
    levelled,
    stripped,
    smoothed,
    crest,
    floor,
    suspects,
    worst_suspect_angle,
    hole_angle: hole.map(position => scan.angles[position]),
    noise,
    threshold: search?.threshold,
    reference,
    offset,
    rows,
  }
}

// Settings that differ only in the controls of steps that are off give the very same analysis.
pub proof fn off_leaves_no_trace(scan: Scan, a: Settings, b: Settings) {
  require a.spikes == b.spikes or not (a.spikes.is_on or b.spikes.is_on)
  require a.background == b.background or not (a.background.is_on or b.background.is_on)
  require a.stripping == b.stripping or not (a.stripping.is_on or b.stripping.is_on)
  require a.smoothing == b.smoothing or not (a.smoothing.is_on or b.smoothing.is_on)
  require a.peaks == b.peaks or not (a.peaks.is_on or b.peaks.is_on)
  require a.correction == b.correction or not (a.correction.is_on or b.correction.is_on)
  require a.tube == b.tube and a.other_wavelength == b.other_wavelength

  claim if analyse(scan, a) returns first {
    if analyse(scan, b) returns second { identical(first, second) }
  }
}

// Taking heights before smoothing finds the same peaks in the same signal, and moves no row's
// angle, spacing or width.
pub proof fn heights_move_no_row(scan: Scan, a: Settings, b: Settings) {
  require b
    == Settings { ..a, peaks: PeakSettings { ..a.peaks, takes_heights_before_smoothing: true } }

  claim if analyse(scan, a) returns first {
    if analyse(scan, b) returns second {
      identical(second, Analysis { ..first, rows: second.rows })
        and second.rows.size == first.rows.size
        and every i, row in first.rows {
          identical(second.rows[i], Row { ..row, height: second.rows[i].height })
        }
    }
  }
}

fn correction_step(peaks: [Peak], settings: Settings) -> Match? {
  if not settings.correction.is_on { return none }
  match_reference(peaks, settings.known_angle(), in_degrees(settings.correction.tolerance))
}

// One reading of a weak peak can be under the threshold, which every row has to clear.
fn table_height(peak: Peak, unsmoothed: [F64], settings: PeakSettings, search: Search?) -> F64 {
  if not settings.takes_heights_before_smoothing { return peak.height }
  reading = unsmoothed[peak.top]
  if search?.threshold is some(threshold) and reading > threshold { reading } else { peak.height }
}

fn row_for(peak: Peak, offset: Degrees, wavelength: F64, height: F64) -> Row {
  angle = peak.angle - offset
  Row { peak, angle, spacing: bragg.spacing_at(to_float(angle), wavelength), height }
}

// The smoothed signal where it belongs to a reported peak, and zero everywhere else.
pub fn Analysis.peaks_alone(self) -> List<F64> {
  var kept = List.filled(@smoothed.size, 0.0)
  for row in @rows {
    for i in row.peak.first..=row.peak.last { kept[i] = @smoothed[i] }
  }

  kept
}

// The row whose peak is tallest in the smoothed signal.
pub fn Analysis.tallest(self) -> Row? { @rows.max_by(row => row.peak.height) }
