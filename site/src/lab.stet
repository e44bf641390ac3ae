// The scan that's being worked on, its settings, and what follows from them.
import storage
import ./rules/bench { Bench, Source, source_of }
import ./rules/export { read_export }
import ./rules/pipeline { analyse }
import ./rules/samples { Sample }
import ./rules/settings { Settings, Step }

// The export is saved apart from the settings, so that moving a slider doesn't write it again.
live saved_bench = storage.slot("powder.bench", Bench {})
live saved_source = storage.slot("powder.source", Source { name: "", text: "" })

// What was saved may have been lost or damaged, and the page then falls back on a practice scan.
live own_export = read_export(@saved_source.value.text, chosen: @saved_source.value.columns)
pub live own: Source? = if @own_export.scan is none { none } else { @saved_source.value }

pub live sample: Sample? = if @own is none {
  @saved_bench.value.sample else :salt
} else {
  @saved_bench.value.sample
}

pub live source = if @sample is some(sample) { source_of(sample) } else { @saved_source.value }
pub live imported = if @sample is none { @own_export } else { read_export(@source.text) }
pub live scan = @imported.scan else panic("only a source that has a scan is used")

pub live chosen = if @sample is none {
  @saved_bench.value.for_own
} else {
  @saved_bench.value.for_practice
}

pub live analysis = analyse(@scan, @chosen)

// none chooses the student's own scan.
pub fn choose(sample: Sample?) { @saved_bench.change(it => it.sample = sample) }

pub fn use_own(source: Source) {
  is_new = @saved_source.value.text != source.text
  @saved_source.set(source)
  if is_new { @saved_bench.change(it => it.start_own_scan()) } else { choose(none) }
}

pub fn adjust(change: fn(edit Settings)) {
  var changed = copy @saved_bench.value
  if @sample is none { change(edit changed.for_own) } else { change(edit changed.for_practice) }
  @saved_bench.set(changed)
}

pub fn switch(step: Step, is_on: Bool) { adjust(it => it = it.switched(step, is_on)) }

pub fn reset(step: Step) { adjust(it => it = it.reset(step)) }
