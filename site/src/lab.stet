// The scan that's being worked on, its settings, and what follows from them.
import ./rules/export { read_export }
import ./rules/pipeline { analyse }
import ./rules/samples { Sample }
import ./rules/settings { Settings, Step }

pub var sample = Sample.salt
pub var chosen = Settings {}

pub live imported = read_export(@sample.export_text())
pub live scan = @imported.scan else panic("every sample is a scan")
pub live analysis = analyse(@scan, @chosen)

pub fn choose(sample: Sample) { @sample = sample }

pub fn adjust(change: fn(edit Settings)) {
  var changed = @chosen
  change(edit changed)
  @chosen = changed
}

pub fn switch(step: Step, is_on: Bool) { @chosen = @chosen.switched(step, is_on) }
