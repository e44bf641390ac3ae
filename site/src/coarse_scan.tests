// A scan whose steps are so coarse that a peak is only a few readings wide.

// 81 counts, for 28° to 32° by 0.05°, that go 100, 104, 100 and so on. Each peak replaces those
// around its angle.
pub fn coarse_counts(peaks: [(Int, List<Int>)]) -> List<Int> {
  var counts = List.filled_by(81, i => 100 + 4 * (i % 2))
  for (angle, peak) in peaks {
    for i, count in peak { counts[20 * (angle - 28) - peak.size / 2 + i] = count }
  }

  counts
}

// Spike removal takes the top off this one.
pub fn sharp_peak() -> List<Int> { coarse_counts([(30, [200, 700, 2100, 700, 200])]) }

// `between` goes between each angle and its count.
pub fn coarse_export(counts: [Int], between: Str = " ") -> Text {
  List
    .filled_by(counts.size, i => "{(28.0 + 0.05 * F64(i)).to_fixed(2)}{between}{counts[i]}")
    .join("\n")
}
