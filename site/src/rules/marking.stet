// Compares the peaks that were found in a practice scan with those that were put in it.
import ./maths { to_float }
import ./peaks { Degrees }
import ./samples { Reflection, Sample }

// `names` has the true name of each reported peak, or none for a false one.
pub data Marking { names: List<Text?>, missed: List<Reflection> }

pub fn Marking.found_count(self) -> Int { @names.count(name => name is not none) }

pub fn Marking.false_count(self) -> Int { @names.size - @found_count() }

pub fn Marking.true_count(self) -> Int { @found_count() + @missed.size }

// Each true peak, from the strongest down, claims the nearest reported one within half its width.
pub fn mark(sample: Sample, measured: [Degrees]) -> Marking {
  var names: List<Text?> = List.filled(measured.size, none)
  var missed = List<Reflection>()
  rows = List.filled_by(measured.size, i => i)
  for reflection in sample.reflections().sorted_by(it => -it.height) {
    distances = measured.map(angle => (to_float(angle) - sample.measured_angle(reflection)).abs())
    free = rows.filter(i => names[i] is none and distances[i] <= reflection.width / 2.0)
    match free.min_by(i => distances[i]) {
      some(nearest) => names[nearest] = reflection.name
      none => missed.push(reflection)
    }
  }

  Marking { names, missed }
}
