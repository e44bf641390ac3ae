// Small calculations that any module may need.
import sorted

pub fn to_float<D: Decimal>(number: D) -> F64 { F64.from_decimal(number.units, -D.places) }

// The median of no values is taken to be zero.
pub fn median(values: [F64]) -> F64 {
  if sorted.quantiles(values, [0.5]) is some([middle]) { middle } else { 0.0 }
}

// Of several that are equally common, it's the first.
pub fn commonest<T: Key + Copy>(items: [T]) -> T? {
  var tally = Map<T, Int>()
  for same in items.chunks_by(item => item) { tally.get_or_insert(same[0], 0) += same.size }
  tally.keys().max_by(item => tally.get(item) else 0)
}

// How far each value is from the next.
pub fn steps_between(values: [F64]) -> List<F64> {
  List.filled_by(max(values.size - 1, 0), i => (values[i + 1] - values[i]).abs())
}

// What a step took away, given the signal before it and after it.
pub fn difference(before: [F64], after: [F64]) -> List<F64> {
  List.filled_by(before.size, i => before[i] - after[i])
}
