// The scan as it was measured.
import ../lab
import ../rules/wording { counts_text }
import ../viewport
import ./chart { Chart, Trace }
import ./importer
import ./skipped_lines { SkippedLines }

pub view RawScan() {
  <section class="stage raw" id="raw" aria-label="Raw scan">
    <div class="controls">
      <header><span class="numeral">"0"</span><h2>"Raw scan"</h2></header>
      <p class="lesson">
        "The counts as the instrument wrote them. Every step works on a copy, so nothing below can change these."
      </p>
      <dl class="facts">
        <dt>"Readings"</dt><dd>{lab.scan.counts.size}</dd>
        <dt>"2θ range"</dt>
        <dd>"{lab.scan.first_angle().to_fixed(2)}° to {lab.scan.last_angle().to_fixed(2)}°"</dd>
        <dt>"Step"</dt><dd>"{lab.scan.step().round_to(4)}°"</dd>
        <dt>"Typical noise, σ"</dt><dd>"{counts_text(lab.analysis.noise)} counts"</dd>
      </dl>
      <viewport.ReadingSlider/>
      <div class="row">
        <button class="small" on.click={importer.open(source: lab.source)}>
          "View the export"
        </button>
      </div>
    </div>
    <div class="plots">
      <Chart
        label="The raw scan"
        traces={[Trace { name: "Raw counts", ink: :after, counts: lab.analysis.raw }]}
      />
      <p class="lesson">
        "Drag across a chart to zoom them all. Point at one to follow a reading through every step."
      </p>
      <SkippedLines lines={lab.imported.skipped}/>
    </div>
  </section>
}
