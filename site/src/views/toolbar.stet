// The bar that stays at the top, with a link to each step and the charts' shared zoom.
import ../lab
import ../rules/settings { Step }
import ../viewport

table short_name(step: Step) -> Str {
  :spikes     => "Spikes"
  :background => "Background"
  :stripping  => "Kα₂"
  :smoothing  => "Smoothing"
  :peaks      => "Peaks"
  :correction => "Angles"
}

pub view Toolbar() {
  <div class="toolbar">
    <nav aria-label="Steps">
      for step in Step.all {
        <a
          href="#{step.name}"
          class={step.name}
          class.off={not lab.chosen.is_on(step)}
          aria-label="Go to {step.noun()}"
        >
          <span class="numeral">"{Int(step) + 1}"</span>
          <span class="name">{short_name(step)}</span>
        </a>
      }
      <a class="tally" href="#results">"→ {lab.analysis.rows.size.with_noun("peak", "peaks")}"</a>
    </nav>
    <Zoom/>
  </div>
}

view Zoom() {
  <div class="zoom">
    <span class="shown">
      "{viewport.across.low.to_fixed(1)}–{viewport.across.high.to_fixed(1)}°"
    </span>
    <div class="slider"><viewport.ZoomSlider/></div>
    <button class="small" disabled={not viewport.is_zoomed} on.click={viewport.show_all()}>
      "Show all"
    </button>
    <div class="segmented" role="group" aria-label="Magnify heights">
      for times in [1, 4, 16] {
        <button
          class="small"
          aria-label="Magnify heights ×{times}"
          data-tip="Magnify heights ×{times}"
          aria-pressed={viewport.magnification == times}
          on.click={viewport.magnify(times)}
        >
          "×{times}"
        </button>
      }
    </div>
  </div>
}
