// The scan that's being worked on, its settings, and what follows from them.
import ./rules/bench { Bench, Source, source_of }
import ./rules/export { read_export }
import ./rules/pipeline { analyse }
import ./rules/samples { Sample }
import ./rules/settings { Settings, Step }

var current = Bench {}
pub var own: Source? = none

pub live sample = @current.sample
pub live chosen = if @sample is none { @current.for_own } else { @current.for_practice }

pub live source = if @sample is none and @own is some(own) {
  own
} else {
  source_of(@sample else :salt)
}

pub live imported = read_export(@source.text, chosen: @source.columns)
pub live scan = @imported.scan else panic("only a source that has a scan is used")
pub live analysis = analyse(@scan, @chosen)

pub fn choose(sample: Sample?) { @current.sample = sample }

pub fn use_own(source: Source) {
  is_new = @own?.text != source.text
  @own = source
  if is_new { @current.start_own_scan() } else { choose(none) }
}

pub fn adjust(change: fn(edit Settings)) {
  var changed = @chosen
  change(edit changed)
  if @sample is none { @current.for_own = changed } else { @current.for_practice = changed }
}

pub fn switch(step: Step, is_on: Bool) { adjust(it => it = it.switched(step, is_on)) }
