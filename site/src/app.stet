import uploads
import widgets/toasts
import widgets/tooltips
import ./viewport
import ./views/cleaning { BackgroundStage, SmoothingStage, SpikeStage, StrippingStage }
import ./views/correction { CorrectionStage }
import ./views/importer { Importer }
import ./views/masthead { Masthead }
import ./views/peak_finding { PeakStage }
import ./views/raw_scan { RawScan }
import ./views/results { Results }
import ./views/takeaway { Takeaway }
import ./views/toolbar { Toolbar }

view Page() {
  <div on.keydown.escape={viewport.cancel()} on.paste={importer.take_paste(event)}>
    <uploads.DropZone on.files={importer.open_file(value)}>
      <Masthead/>
      <Toolbar/>
      <main>
        <RawScan/>
        <SpikeStage/>
        <BackgroundStage/>
        <StrippingStage/>
        <SmoothingStage/>
        <PeakStage/>
        <CorrectionStage/>
        <Results/>
        <Takeaway/>
      </main>
      <Importer/>
    </uploads.DropZone>
    <toasts.ToastList/>
    <tooltips.Tooltips/>
  </div>
}
