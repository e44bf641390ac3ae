// The top of the page, where a scan is chosen.
import icons { Icon }
import ../lab
import ../rules/samples { Sample, challenge }
import ./importer
import ./rings { Rings }

pub view Masthead() {
  <header class="masthead dark">
    <Rings/>
    <div class="words">
      <h1>"Powder Scan to Peaks"</h1>
      <p class="lead">
        "Turn a noisy X-ray scan into the spacings between atomic planes, "
        "and see what each step takes away."
      </p>
      <div class="row">
        <button class="primary" on.click={importer.open()}>
          <Icon name={icons.clipboard_paste}/>"Paste your scan"
        </button>
        if lab.own is some(own) { <Choice sample={none} title={own.name}/> }
        <span class="muted">"or try a simulated one"</span>
        <div class="row">
          for sample in Sample.all { <Choice sample={sample} title={sample.title}/> }
        </div>
      </div>
      <p class="challenge">
        if lab.sample is some(sample) {
          <b>"Try this. "</b> {challenge(sample)}
        } else {
          <b>"Before you trust the spacings, "</b>
          "switch on a reference peak in " <a href="#correction">"step 6"</a>
          " and check the X-ray tube in " <a href="#results">"step 7"</a> "."
        }
      </p>
    </div>
  </header>
}

view Choice(sample: Sample?, title: Str) {
  <button class="choice" aria-pressed={lab.sample == sample} on.click={lab.choose(sample)}>
    <span>{title}</span>
  </button>
}
