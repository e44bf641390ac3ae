// A peak's prominence is the drop from its top to a dip beside it. Cleaning can dig a dip or lift a
// top, and one peak would then be listed twice. So the drop isn't measured on the smoothed signal
// itself, but from its *crest* down to its *floor*.
import ./cleaning { Cleaned, smoothing_step }
import ./maths { to_float }
import ./peaks { Peak }
import ./scan { Scan }
import ./search { Search, peak_step }
import ./settings { Settings }
import ./summits { Signal }

// The smoothed signal, with the dips that spike removal, stripping and smoothing dug filled in
// again.
pub fn floor_of(scan: Scan, cleaned: Cleaned) -> List<F64> {
  // A dip counts toward a prominence only as far as it's also in the raw counts, less their
  // background. So cleaning can't split a peak by digging into it.
  claim result.size == cleaned.smoothed.size and every i, level in result {
    identical(
      level,
      max(cleaned.smoothed[i], cleaned.levelled[i] + (scan.counts[i] - cleaned.despiked[i])),
    )
  }

  at_least_raw(scan, cleaned.despiked, cleaned.levelled, cleaned.smoothed)
}

// The smoothed signal, with two changes while stripping is on. The humps that smoothing builds
// beside what stripping dug are taken off. And since the floor still has Kα₂ in its dips, each real
// peak's top gets its Kα₂ back, or else a weak peak beside a strong one would lose its row.
pub fn crest_of(scan: Scan, cleaned: Cleaned, settings: Settings, search: Search?) -> List<F64> {
  spec smoothed_without_stripping = smoothing_step(scan, cleaned.levelled, settings.smoothing)
  spec without_stripping = Signal {
    angles: scan.angles,
    ranges: scan.ranges,
    counts: smoothed_without_stripping,
    crest: smoothed_without_stripping,
    floor: at_least_raw(scan, cleaned.despiked, cleaned.levelled, smoothed_without_stripping),
  }

  spec stripped_alone = Signal {
    angles: scan.angles,
    ranges: scan.ranges,
    counts: cleaned.smoothed,
    crest: cleaned.smoothed,
    floor: at_least_raw(scan, cleaned.despiked, cleaned.stripped, cleaned.smoothed),
  }

  claim if not settings.stripping.is_on { identical(result, cleaned.smoothed) }

  // Stripping can't deepen a dip by lifting the top beside it. A top counts only as far as it's in
  // the raw counts less their background, or would be there without stripping. One that stands
  // clear in the stripped signal may count as high as the row that it's part of without stripping.
  claim if settings.stripping.is_on {
    result.size == scan.counts.size and every i, level in result {
      identical(
        level,
        min(
          cleaned.smoothed[i],
          max(
            smoothed_without_stripping[i],
            cleaned.levelled[i] + (scan.counts[i] - cleaned.despiked[i]),
          ),
        ),
      )
        or (search is not none
          and is_in_both(
            Survivor { top: i, height_without_stripping: level },
            peak_step(scan, without_stripping, search),
            peak_step(scan, stripped_alone, search),
          ))
    }
  }

  if not settings.stripping.is_on { return cleaned.smoothed }
  stripped_crest(
    scan,
    cleaned,
    smoothing_step(scan, cleaned.levelled, settings.smoothing),
    to_float(settings.stripping.ratio),
    search,
  )
}

// Telling which peaks are real takes two trial searches, before the one that fills the table.
fn stripped_crest(
  scan: Scan,
  cleaned: Cleaned,
  smoothed_without_stripping: [F64],
  ratio: F64,
  search: Search?,
) -> List<F64> {
  // The first finds the rows that the table would have if stripping were off.
  without_stripping =
    Trial(scan, cleaned.despiked, cleaned.levelled, smoothed_without_stripping, search)

  // The second finds what still stands clear, if the dips that stripping dug count in full.
  smoothed = cleaned.smoothed
  stripped_alone = Trial(scan, cleaned.despiked, cleaned.stripped, smoothed, search)

  surviving = survivors(without_stripping.peaks, stripped_alone.peaks, smoothed, ratio)
  cap_and_restore(smoothed, without_stripping, surviving)
}

// Takes the humps off the smoothed signal, and gives the survivors their heights back.
fn cap_and_restore(smoothed: [F64], without_stripping: Trial, surviving: [Survivor]) -> List<F64> {
  require without_stripping.at_least_raw.size == smoothed.size

  claim result.size == smoothed.size and every i, level in result {
    identical(level, min(smoothed[i], without_stripping.at_least_raw[i]))
      or any survivor in surviving {
        survivor.top == i and identical(survivor.height_without_stripping, level)
      }
  }

  var crest =
    List.filled_by(smoothed.size, i => min(smoothed[i], without_stripping.at_least_raw[i]))
  for survivor in surviving { crest[survivor.top] = survivor.height_without_stripping }
  crest
}

// `smoothed`, with the dips that spike removal and smoothing dug in `unsmoothed` filled in again.
fn at_least_raw(scan: Scan, despiked: [F64], unsmoothed: [F64], smoothed: [F64]) -> List<F64> {
  List.filled_by(
    smoothed.size,
    i => max(smoothed[i], unsmoothed[i] + (scan.counts[i] - despiked[i])),
  )
}

// A search of one signal that takes no account of stripping, so every top counts in full.
type Trial { at_least_raw: List<F64>, peaks: List<Peak> }

fn Trial.new(
  scan: Scan,
  despiked: [F64],
  unsmoothed: [F64],
  smoothed: [F64],
  search: Search?,
) -> Trial {
  require smoothed.size == scan.counts.size

  floor = at_least_raw(scan, despiked, unsmoothed, smoothed)
  signal = Signal {
    angles: scan.angles,
    ranges: scan.ranges,
    counts: smoothed,
    crest: smoothed,
    floor,
  }

  peaks = peak_step(scan, signal, search)
  Trial { at_least_raw: floor, peaks }
}

// A peak's top in the stripped signal, and the height that it had without stripping.
data Survivor { top: Int, height_without_stripping: F64 }

// Each peak without stripping has one survivor at most, so a hump that's beside a real peak's hole
// isn't one. `smoothed` is the stripped signal, after smoothing.
fn survivors(
  without_stripping: [Peak],
  stripped_alone: [Peak],
  smoothed: [F64],
  ratio: F64,
) -> List<Survivor> {
  claim every survivor in result { is_in_both(survivor, without_stripping, stripped_alone) }

  var found = List<Survivor>()
  for whole in without_stripping {
    parts = stripped_alone.filter(part => whole.first <= part.top <= whole.last)
    tallest = parts.max_by(part => part.height) else continue

    // A peak's own Kα₂ is at most the ratio times its height. One that lost well over that was a
    // neighbour's twin, and this part is only what's left of it, or the far side of its hole.
    was_a_twin = whole.height - smoothed[whole.top] > ratio * (tallest.height + tallest.prominence)
    if not was_a_twin {
      found.push(Survivor { top: tallest.top, height_without_stripping: whole.height })
    }
  }

  found
}

spec fn is_in_both(survivor: Survivor, without_stripping: [Peak], stripped_alone: [Peak]) -> Bool {
  stripped_alone.any(part => part.top == survivor.top) and any whole in without_stripping {
    whole.first <= survivor.top <= whole.last
      and identical(survivor.height_without_stripping, whole.height)
  }
}
