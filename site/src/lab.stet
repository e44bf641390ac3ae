// The scan that's being worked on, its settings, and what follows from them.
import ./rules/export { read_export }
import ./rules/pipeline { analyse }
import ./rules/samples { Sample }
import ./rules/settings { Settings }

pub var sample = Sample.salt
pub var chosen = Settings {}

pub live imported = read_export(@sample.export_text())
pub live scan = @imported.scan else panic("every sample is a scan")
pub live analysis = analyse(@scan, @chosen)

pub fn choose(sample: Sample) { @sample = sample }
