// Says what each step did to this scan, and warns when it seems to have done harm. The page shows
// that beside the step, and the account in its paragraph. What's said under the table is in
// remarks.stet.
import ./maths { difference, to_float }
import ./pipeline { Analysis }
import ./scan { near }
import ./settings { Settings, Step }
import ./twins { likely_twins }
import ./wording { counts_text, doublet_text, percent_text, signed }

pub data Finding { summary: Text, warning: Text? = none }

pub fn finding(step: Step, analysis: Analysis, chosen: Settings) -> Finding {
  // No other warning takes the place of the one about suspect cuts.
  claim if step == :spikes and chosen.spikes.is_on and analysis.worst_suspect_angle is not none {
    result.warning is not none and result.warning == cut_warning(analysis)
  }

  // While it's on, stripping warns just if it can't use its wavelengths, or dug a hole. While it's
  // off, it warns just if it could use them, and a row looks like Kα₂.
  claim if step == :stripping {
    (result.warning is not none)
      == if chosen.stripping.is_on {
        chosen.doublet() is none or analysis.hole_angle is not none
      } else {
        chosen.doublet() is some(doublet)
          and not likely_twins(analysis.rows.map(row => row.peak), doublet).is_empty()
      }
  }

  if not chosen.is_on(step) {
    warning = if step is :stripping { twin_warning(analysis, chosen) } else { none }
    return Finding { summary: when_off(step), warning }
  }

  match step {
    :spikes => of_spikes(analysis)
    :background => of_background(analysis, chosen)
    :stripping => of_stripping(analysis, chosen)
    :smoothing => of_smoothing(analysis, chosen)
    :peaks => of_peaks(analysis, chosen)
    :correction => of_correction(analysis, chosen)
  }
}

table when_off(step: Step) -> Str {
  :peaks      => "Switched off, so no peaks are reported."
  :correction => "Switched off, so the angles are as measured."
  else        => "Switched off, so the signal passes through unchanged."
}

fn warn_if(is_due: Bool, warning: Str) -> Text? {
  if is_due { Text(warning) } else { none }
}

fn of_spikes(analysis: Analysis) -> Finding {
  removed = difference(analysis.raw, analysis.despiked)
  Finding {
    summary: spike_summary(removed),
    warning: cut_warning(analysis) else excess_warning(removed),
  }
}

fn spike_summary(removed: [F64]) -> Text {
  sizes = removed.filter(it => it != 0.0).map(it => it.abs())
  largest = sizes.max() else return "Found no spikes."
  "Replaced {sizes.size} of {removed.size} readings. "
    + "The largest change was {counts_text(largest)} counts."
}

fn cut_warning(analysis: Analysis) -> Text? {
  angle = try analysis.worst_suspect_angle
  count = analysis.suspects.size
  tops = if count == 1 { "the top of a real peak" } else { "the tops of real peaks" }
  "{count.with_noun("cut", "cuts")} may be {tops}. "
    + "The reading that lost most was measured at {angle}°. "
    + "Try switching this step off, or scanning in finer steps."
}

// Warns if the readings that were replaced are too close together, or too many, to be spikes.
fn excess_warning(removed: [F64]) -> Text? {
  replaced = removed.count(it => it != 0.0)
  has_run = replaced >= 3 and any i in 2..removed.size { removed[i - 2..i + 1].all(it => it > 0.0) }
  if has_run {
    return "Three or more neighbouring readings were cut down, which may be the top of a real peak."
  }

  warn_if(
    replaced > max(removed.size / 100, 5),
    "Real spikes are rarer than this, so ordinary noise is being replaced too.",
  )
}

fn of_background(analysis: Analysis, chosen: Settings) -> Finding {
  removed = difference(analysis.despiked, analysis.levelled)
  widest = analysis.rows.filter_map(row => row.peak.width).max() else 0.0
  Finding {
    summary: "Subtracted between {counts_text(removed.min() else 0.0)} "
      + "and {counts_text(removed.max() else 0.0)} counts from each reading.",
    warning: warn_if(
      to_float(chosen.background.window) < 2.0 * widest,
      "The window is under twice the widest peak’s width, so part of that peak is taken for background.",
    ),
  }
}

fn of_stripping(analysis: Analysis, chosen: Settings) -> Finding {
  if chosen.doublet() is none {
    return Finding {
      summary: "Took nothing, so the signal passes through unchanged.",
      warning: "Kα₂ has to be longer than Kα₁, by 1% at most, but {doublet_text(chosen)}.",
    }
  }

  most = difference(analysis.levelled, analysis.stripped).max() else panic("a scan has readings")
  Finding {
    summary: "Took up to {counts_text(most)} counts from a reading.",
    warning: hole_warning(analysis),
  }
}

fn twin_warning(analysis: Analysis, chosen: Settings) -> Text? {
  twins = likely_twins(analysis.rows.map(row => row.peak), try chosen.doublet())
  lowest = (try twins.first()).angle
  which = if twins.size == 1 { "It" } else { "The lowest" }
  "{twins.size.with_noun("row looks", "rows look")} like Kα₂. "
    + "{which} was measured at {lowest}°. Try switching this step on."
}

fn hole_warning(analysis: Analysis) -> Text? {
  angle = try analysis.hole_angle
  "Stripping dug a hole below zero, whose deepest reading was measured at {angle}°. "
    + "The scan may have no Kα₂, or the ratio or the tube may be wrong."
}

fn of_smoothing(analysis: Analysis, chosen: Settings) -> Finding {
  removed = difference(analysis.stripped, analysis.smoothed)
  typical = (removed.sum(it => it * it) / F64(removed.size)).sqrt()
  summary = "Moved the readings by {counts_text(typical)} counts (root mean square)."
  peak = analysis.tallest()?.peak else return Finding { summary }

  // Stripping can tilt a flattened peak, so that its row's readings stop short of its real top.
  reach = if chosen.stripping.is_on { chosen.smoothing.window / 2 } else { 0 }
  blended = near(analysis.stripped, analysis.ranges, peak.top, reach)
  own = analysis.stripped[peak.first..peak.last + 1]
  before = (own.list() + blended.list()).max() else peak.height
  lost = before - peak.height
  warning = warn_if(
    lost > max(0.1 * before, 3.0 * analysis.noise),
    "The tallest peak lost {percent_text(lost, before)} of its height, so signal is going with the noise.",
  )
  Finding { summary, warning }
}

fn of_peaks(analysis: Analysis, chosen: Settings) -> Finding {
  threshold = analysis.threshold else panic("peak finding is on")
  Finding {
    summary: "Found {analysis.rows.size.with_noun("peak", "peaks")} "
      + "above the threshold of {counts_text(threshold)} counts.",
    warning: warn_if(
      chosen.peaks.threshold < 2,
      "The threshold is under 2σ, so some of these may be noise.",
    ),
  }
}

fn of_correction(analysis: Analysis, chosen: Settings) -> Finding {
  found = analysis.reference else return Finding {
    summary: "The angles are as measured.",
    warning: if chosen.peaks.is_on {
      "No peak lies within {chosen.correction.tolerance}° of {chosen.known_angle()}°, "
        + "so no correction was made."
    } else {
      "Peak finding is switched off, so the reference wasn’t looked for."
    },
  }

  Finding {
    summary: "The reference belongs at {found.known}° and was measured at {found.measured}°, "
      + "so every angle was moved by {signed(-found.offset())}.",
    warning: warn_if(
      found.rivals > 0,
      "{found.rivals + 1} peaks could be the reference, and the tallest was used.",
    ),
  }
}
