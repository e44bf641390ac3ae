// The frame that every step shares: its switch and controls, its charts, and what it did.
import icons { Icon }
import ../lab
import ../rules/findings
import ../rules/pipeline { analyse }
import ../rules/settings { Step }

pub view Stage(step: Step, lesson: Str, controls: view(), children: view()) {
  live is_on = lab.chosen.is_on(step)

  <section class="stage {step.name}" class.off={not @is_on} id={step.name} tabindex="-1">
    <div class="controls">
      <header>
        <span class="numeral">"{Int(step) + 1}"</span>
        <h2>{step.title}</h2>
        <input
          type="checkbox"
          role="switch"
          aria-label="Use {step.noun()}"
          checked={@is_on}
          on.change={lab.switch(step, checked)}
        />
      </header>
      <p class="lesson">{lesson}</p>
      <fieldset disabled={not @is_on}>controls()</fieldset>
      if lab.chosen.reset(step) != lab.chosen {
        <button
          class="reset small ghost"
          aria-label="Reset {step.noun()}"
          on.click={lab.reset(step)}
        >
          <Icon name={icons.rotate_ccw}/>"Reset"
        </button>
      }
    </div>
    <div class="plots">
      children()
      <Outcome step={step}/>
    </div>
  </section>
}

view Outcome(step: Step) {
  live found = findings.finding(step, lab.analysis, lab.chosen)

  <div class="outcome">
    <p class="finding">{@found.summary}</p>
    if step is :spikes | :background | :stripping | :smoothing and lab.chosen.peaks.is_on {
      <WhatIf step={step}/>
    }
  </div>
  <Warning text={@found.warning}/>
}

pub view Warning(text: Text?) {
  if text is some(warning) {
    <p class="alert warning" role="status"><Icon name={icons.triangle_alert}/>{warning}</p>
  }
}

// What the table would hold if this step's switch were flipped.
view WhatIf(step: Step) {
  live is_on = lab.chosen.is_on(step)
  live flipped = analyse(lab.scan, lab.chosen.switched(step, not @is_on)).rows.size
  live with_it = if @is_on { lab.analysis.rows.size } else { @flipped }
  live without_it = if @is_on { @flipped } else { lab.analysis.rows.size }

  <p class="what-if">
    "{@with_it.with_noun("peak", "peaks")} with this step, {@without_it} without"
  </p>
}

// A slider's label, with its value beside it.
pub view Setting(name: Str, shown: Str, children: view()) {
  <label class="setting">
    <span class="caption"><span>{name}</span><b>{shown}</b></span>
    children()
  </label>
}
