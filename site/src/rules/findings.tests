import ../testing/answers { analysed }
import ../testing/scans { high_export_with }
import ./account
import ./export { read_export }
import ./pipeline { analyse }
import ./samples { Sample }
import ./settings {
  BackgroundSettings, CorrectionSettings, PeakSettings, SmoothingSettings, SpikeSettings,
  StrippingSettings,
}

fn warnings(sample: Sample, chosen: Settings) -> Text {
  analysis = analysed(sample.export_text(), chosen: chosen)
  Step.all.filter_map(step => finding(step, analysis, chosen).warning).join(" ")
}

test "the usual settings raise no warning, once the lime is stripped" {
  sample = each(Sample.all)
  expect warnings(sample, Settings {}.switched(:stripping, sample == :lime)) == ""
}

test "a low reading that was raised counts as a spike" {
  expect spike_summary([0.0, 120.0, 0.0, -340.0])
    == "Replaced 2 of 4 readings. The largest change was 340 counts."
}

test "each step warns when it's pushed too far" {
  expect warnings(:salt, Settings { spikes: SpikeSettings { cutoff: 1 } })
    .contains("ordinary noise")
  expect excess_warning([0.0, 50.0, 90.0, 40.0])?.contains("top of a real peak") == true
  expect warnings(:gold, Settings { background: BackgroundSettings { window: 1 } })
    .contains("taken for background")
  expect warnings(:salt, Settings { smoothing: SmoothingSettings { window: 31 } })
    .contains("going with the noise")
  expect warnings(:sand, Settings { peaks: PeakSettings { threshold: 1 } }).contains("may be noise")
}

test "a reference that's missing or in doubt is pointed out" {
  expect warnings(:salt, Settings { correction: CorrectionSettings { standard: :corundum } })
    == "No peak lies within 0.40° of 35.152°, so no correction was made."
  expect warnings(:salt, Settings { correction: CorrectionSettings { tolerance: 1.2 } })
    == "2 peaks could be the reference, and the tallest was used."
}

test "with peak finding off, the reference isn't said to be missing" {
  expect warnings(:salt, Settings {}.switched(:peaks, false))
    == "Peak finding is switched off, so the reference wasn’t looked for."
}

test "whichever steps are on, the account tells of a search just when one found the reference" {
  var chosen = Settings {}
  for step in Step.all { chosen = chosen.switched(step, each(true, false)) }
  imported = read_export(Sample.salt.export_text())
  analysis = analyse(try imported.scan, chosen)
  text = account.report(account.describe("Salt", imported, chosen, analysis), analysis)
  expect not text.contains("No peak lies")
  expect text.contains("Looked for") == (chosen.peaks.is_on and chosen.correction.is_on)
  expect text.contains("Looked for") == text.contains("was measured at 28.5")
}

fn twin_warning_for(chosen: Settings) -> Text? {
  text = high_export_with([(67.13, 2000.0), (67.318, 1000.0), (69.13, 2000.0), (69.325, 1000.0)])
  finding(:stripping, analysed(text, chosen: chosen), chosen).warning
}

test "rows look like Kα₂ by their measured angles, and the wavelengths that stripping would use" {
  chosen = each(
    Settings { correction: CorrectionSettings { standard: :other, other_angle: 67 } },
    Settings { tube: :copper_mean },
    Settings { tube: :other },
  )
  expect twin_warning_for(chosen)
    == "2 rows look like Kα₂. The lowest was measured at 67.320°. Try switching this step on."
}

test "no row looks like Kα₂ with another tube, or if stripping would take nothing" {
  expect twin_warning_for(Settings { tube: :molybdenum }) is none

  // This would put the first peak's Kα₂ on the fourth, but it's nearly 3% longer than Kα₁.
  stripping = StrippingSettings { other_alpha2: 1.5848 }
  expect twin_warning_for(Settings { tube: :other, stripping }) is none
}
