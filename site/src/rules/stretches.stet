// Finds where the lines that were set aside have left a scan without readings.
import ./export { Export }

// A peak can hardly hide between readings that are this many usual steps apart.
const most_steps = 3.0

// Angles are compared to this many places, so that rounding can't break a tie.
const places = 9

// The measured angles of the readings on its two sides.
pub data Stretch { from: F64, to: F64 }

pub fn Stretch.width(self) -> F64 { (@to - @from).round_to(places) }

pub fn lost_stretches(imported: Export) -> List<Stretch> {
  if imported.skipped.is_empty() { return [] }
  scan = imported.scan else return []
  widest_allowed = (most_steps * scan.step()).round_to(places)
  kept = imported.kept.map(line => line.number).sorted()
  skipped = imported.skipped.map(line => line.number)
  var stretches = List<Stretch>()
  for i in 1..imported.kept.size {
    (low, high) = (imported.kept[i - 1], imported.kept[i])
    stretch = Stretch { from: low.reading.angle, to: high.reading.angle }
    if stretch.width() > widest_allowed
        and has_between(skipped, low.number, high.number)
        and not has_between(kept, low.number, high.number) {
      stretches.push(stretch)
    }
  }

  stretches
}

// `numbers` have to be sorted, but `a` and `b` may come either way round.
fn has_between(numbers: [Int], a: Int, b: Int) -> Bool {
  numbers.get(numbers.partition_point(it => it <= min(a, b))) is some(next) and next < max(a, b)
}
