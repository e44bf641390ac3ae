// Short exports, a line at a time, for the tests of reading one.
import ./scans { sharp_peak }

// Twelve readings from 20.00° to 20.22°, whose counts run from 100 to 111.
pub fn short_sweep() -> List<Text> {
  List.filled_by(12, i => "20.{(2 * i).zero_pad(2)} {100 + i}")
}

pub fn short_counts() -> List<F64> { List.filled_by(12, i => F64(100 + i)) }

// The 21 readings from 39.80° to 40.20°, each of 500 counts.
pub fn around_forty() -> List<Text> {
  List.filled_by(21, i => "{(39.8 + 0.02 * F64(i)).to_fixed(2)},500")
}

pub table Dialect | separator: Str | mark: Str {
  spaces          | "   "          | "."
  tabs            | "\t"           | "."
  commas          | ","            | "."
  french          | ";"            | ","
}

// Each takes the place of the count with its number. Over half of the 81 stay under a thousand.
pub type StrongCounts = List<(u8, u32)> where it.size <= 35

pub fn with_strong(strong: StrongCounts) -> List<Int> {
  var counts = sharp_peak()
  for (place, count) in strong { counts[place % 81] = Int(count) }
  counts
}

// The lines of a coarse export, with `thousands` between the groups of each count's digits.
pub fn grouped_lines(counts: [Int], mark: Str, between: Str, thousands: Str) -> List<Text> {
  List.filled_by(counts.size, i => {
    (28.0 + 0.05 * F64(i)).to_fixed(2).replace(".", mark)
      + between
      + counts[i].with_commas().replace(",", thousands)
  })
}
