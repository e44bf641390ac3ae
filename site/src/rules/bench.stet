// Which scan is being worked on, and with what settings.
import json { Json }
import ./export { Columns }
import ./samples { Sample }
import ./settings { Settings }

// An export, exactly as it was given.
pub data Source { name: Text, text: Text, columns: Columns? = none }
pub Source is Json

// `sample` is none while the student's own scan is in use. That scan has settings of its own, so
// that playing with a practice scan can't spoil them.
pub data Bench {
  sample: Sample? = :salt,
  for_practice: Settings = Settings {},
  for_own: Settings = Settings {},
}

pub Bench is Json

pub fn source_of(sample: Sample) -> Source {
  Source { name: "{sample.title} (simulated)", text: sample.export_text() }
}

// A new powder may not have the last one's standard in it. Matching some other peak to that would
// shift every angle unnoticed, so the correction waits until it's asked for.
pub fn Bench.start_own_scan(edit self) {
  claim @sample is none and not @for_own.correction.is_on

  @sample = none
  @for_own.correction.is_on = false
}
