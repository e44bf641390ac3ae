import widgets/tooltips
import ./lab
import ./rules/samples { Sample }
import ./views/cleaning { BackgroundStage, SmoothingStage, SpikeStage }
import ./views/correction { CorrectionStage }
import ./views/peak_finding { PeakStage }
import ./views/raw_scan { RawScan }
import ./views/results { Results }
import ./views/toolbar { Toolbar }
import ./viewport

view Page() {
  <div on.keydown.escape={viewport.cancel()}>
    <Toolbar/>
    <main>
      <h1>"Powder Scan to Peaks"</h1>
      <div class="row">
        for sample in Sample.all {
          <button aria-pressed={lab.sample == sample} on.click={lab.choose(sample)}>
            {sample.title}
          </button>
        }
      </div>
      <RawScan/>
      <SpikeStage/>
      <BackgroundStage/>
      <SmoothingStage/>
      <PeakStage/>
      <CorrectionStage/>
      <Results/>
    </main>
    <tooltips.Tooltips/>
  </div>
}
