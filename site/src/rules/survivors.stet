// Tells which peaks of a stripped signal are real ones, that were there before it was stripped.
import ./peaks { Peak }

// A peak's top in the stripped signal, and the height that it had without stripping.
pub data Survivor { top: Int, height_without_stripping: F64 }

// Each peak without stripping has one survivor at most, so a hump that's beside a real peak's hole
// isn't one. `smoothed` is the stripped signal, after smoothing.
pub fn survivors(
  without_stripping: [Peak],
  stripped_alone: [Peak],
  smoothed: [F64],
  ratio: F64,
) -> List<Survivor> {
  claim every survivor in result { is_in_both(survivor, without_stripping, stripped_alone) }

  var found = List<Survivor>()
  for whole in without_stripping {
    parts = stripped_alone.filter(part => whole.first <= part.top <= whole.last)
    tallest = parts.max_by(part => part.height) else continue

    // A peak's own Kα₂ is at most the ratio times its height. One that lost well over that was a
    // neighbour's twin, and this part is only what's left of it, or the far side of its hole.
    was_a_twin = whole.height - smoothed[whole.top] > ratio * (tallest.height + tallest.prominence)
    if not was_a_twin {
      found.push(Survivor { top: tallest.top, height_without_stripping: whole.height })
    }
  }

  found
}

pub spec fn is_in_both(
  survivor: Survivor,
  without_stripping: [Peak],
  stripped_alone: [Peak],
) -> Bool {
  stripped_alone.any(part => part.top == survivor.top) and any whole in without_stripping {
    whole.first <= survivor.top <= whole.last
      and identical(survivor.height_without_stripping, whole.height)
  }
}
