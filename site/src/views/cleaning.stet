// The four steps that clean the signal before its peaks are looked for.
import ../lab
import ../rules/maths { difference }
import ../rules/smoothing { Smoother }
import ../rules/wording { doublet_text, wavelength_note }
import ./chart { Chart, TakenAway, Trace }
import ./stage { Setting, Stage }

const spike_lesson = "A cosmic ray lights up a single reading, while a real peak rises over many. "
  + "A reading that towers over its neighbours is replaced by their median."

const background_lesson = "Air, the holder and fluorescence add a slow curve under the peaks. "
  + "Whatever is broader than the window goes with it, so bumps in the lower chart may be peaks that you’re losing."

const stripping_lesson = "Most tubes give two close wavelengths, so each peak has a twin of about "
  + "half its height, at a slightly higher angle. Each reading loses the twin of what came before it. "
  + "If that digs below zero, you’re taking a twin that isn’t there."

const smoothing_lesson =
  "Each reading is blended with its neighbours. What’s taken away should look like static. "
    + "If it has a clear shape under each peak, you’re flattening the peaks too."

pub view SpikeStage() {
  live chosen = lab.chosen.spikes

  <Stage step={:spikes} lesson={spike_lesson}>
    view controls() {
      <Setting name="Window" shown="{@chosen.window} readings">
        <input
          type="range"
          aria-label="Spike window"
          min="3"
          max="21"
          step="2"
          value={@chosen.window}
          on.input={lab.adjust(it => it.spikes.window = value)}
        />
      </Setting>
      <Setting name="Cutoff" shown="{@chosen.cutoff}σ">
        <input
          type="range"
          aria-label="Spike cutoff"
          min="1"
          max="20"
          step="0.5"
          value={@chosen.cutoff}
          on.input={lab.adjust(it => it.spikes.cutoff = value)}
        />
      </Setting>
    }
    <Chart
      label="Before and after spike removal"
      traces={before_and_after(lab.analysis.raw, lab.analysis.despiked)}
    />
    <TakenAway what="spikes" counts={difference(lab.analysis.raw, lab.analysis.despiked)}/>
  </Stage>
}

pub view BackgroundStage() {
  live chosen = lab.chosen.background
  live removed = difference(lab.analysis.despiked, lab.analysis.levelled)
  live traces = before_and_after(lab.analysis.despiked, lab.analysis.levelled)
    + [Trace { name: "Background", ink: :estimate, counts: @removed }]

  <Stage step={:background} lesson={background_lesson}>
    view controls() {
      <Setting name="Window" shown="{@chosen.window}°">
        <input
          type="range"
          aria-label="Background window"
          min="0.2"
          max="12"
          step="0.1"
          value={@chosen.window}
          on.input={lab.adjust(it => it.background.window = value)}
        />
      </Setting>
    }
    <Chart label="Before and after background subtraction" traces={@traces}/>
    <TakenAway what="background" counts={@removed}/>
  </Stage>
}

pub view StrippingStage() {
  live chosen = lab.chosen.stripping

  <Stage step={:stripping} lesson={stripping_lesson}>
    view controls() {
      <Setting name="Ratio of Kα₂ to Kα₁" shown="{@chosen.ratio}">
        <input
          type="range"
          aria-label="Ratio of Kα₂ to Kα₁"
          min="0.3"
          max="0.7"
          step="0.01"
          value={@chosen.ratio}
          on.input={lab.adjust(it => it.stripping.ratio = value)}
        />
      </Setting>
      if lab.chosen.tube is :other {
        <label>
          "Kα₂ wavelength, in Å"
          <input
            inputmode="decimal"
            value={@chosen.other_alpha2}
            on.change={lab.adjust(it => it.stripping.other_alpha2 = value)}
          />
        </label>
      }
      <p class="lesson doublet">
        "Your " <a href="#results">"tube"</a> " has {doublet_text(lab.chosen)}."
      </p>
      if wavelength_note(lab.chosen) is some(note) { <p class="lesson why">{note}</p> }
    }
    <Chart
      label="Before and after Kα₂ stripping"
      traces={before_and_after(lab.analysis.levelled, lab.analysis.stripped)}
    />
    <TakenAway what="Kα₂" counts={difference(lab.analysis.levelled, lab.analysis.stripped)}/>
  </Stage>
}

pub view SmoothingStage() {
  live chosen = lab.chosen.smoothing
  live span = F64(@chosen.window) * lab.scan.step()

  <Stage step={:smoothing} lesson={smoothing_lesson}>
    view controls() {
      <label>
        "Method"
        <select
          value={@chosen.smoother}
          on.change={lab.adjust(it => it.smoothing.smoother = value)}
        >
          for smoother in Smoother.all { <option value={smoother.name}>{smoother.label}</option> }
        </select>
      </label>
      <Setting name="Window" shown="{@chosen.window} readings, {@span.to_fixed(2)}°">
        <input
          type="range"
          aria-label="Smoothing window"
          min="5"
          max="61"
          step="2"
          value={@chosen.window}
          on.input={lab.adjust(it => it.smoothing.window = value)}
        />
      </Setting>
    }
    <Chart
      label="Before and after smoothing"
      traces={before_and_after(lab.analysis.stripped, lab.analysis.smoothed)}
    />
    <TakenAway what="noise" counts={difference(lab.analysis.stripped, lab.analysis.smoothed)}/>
  </Stage>
}

fn before_and_after(before: [F64], after: [F64]) -> List<Trace> {
  [
    Trace { name: "Before", ink: :before, counts: before },
    Trace { name: "After", ink: :after, counts: after },
  ]
}
