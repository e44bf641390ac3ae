// Tells which summits of a stripped signal are real peaks, that had rows before it was stripped.
import ./peaks { Peak }

// A peak's top in the stripped signal, and the height of its row without stripping.
pub data Survivor { top: Int, height_before: F64 }

// `rows` are the peaks without stripping, and `summits` are those that stand clear in `stripped`.
// Each row has one survivor at most, so a hump that's beside a real peak's hole isn't one.
pub fn survivors(rows: [Peak], summits: [Peak], stripped: [F64], ratio: F64) -> List<Survivor> {
  claim every survivor in result { is_in_both(survivor, rows, summits) }

  var found = List<Survivor>()
  for row in rows {
    own = summits.filter(summit => row.first <= summit.top <= row.last)
    tallest = own.max_by(summit => summit.height) else continue

    // A peak's own Kα₂ is at most the ratio times its height. A row that lost well over that was a
    // neighbour's twin, and the summit is only what's left of it, or the far side of its hole.
    was_a_twin = row.height - stripped[row.top] > ratio * (tallest.height + tallest.prominence)
    if not was_a_twin {
      found.push(Survivor { top: tallest.top, height_before: row.height })
    }
  }

  found
}

pub spec fn is_in_both(survivor: Survivor, rows: [Peak], summits: [Peak]) -> Bool {
  summits.any(summit => summit.top == survivor.top) and any row in rows {
    row.first <= survivor.top <= row.last and identical(survivor.height_before, row.height)
  }
}
