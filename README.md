# Powder Scan to Peaks

A teaching page that turns a noisy X-ray powder scan into a table of peaks and crystal spacings, and plots what each step takes away. It runs in the browser with no server, and a scan never leaves the device. It's written in Stet, whose pages are experimental, and it has only been tried in Chromium.

## Using it

1. **Paste an export** anywhere on the page, or drop its file there. Headers, status lines and decimal commas are fine, and every line that's set aside is listed with the reason. Or try one of three simulated scans, whose tables are marked against their true peaks.
2. **Adjust each step:** spike removal (a Hampel filter), background subtraction (SNIP), smoothing (Savitzky–Golay or a moving average) and peak finding. Drag across a chart to zoom them all, or point at one to follow a reading through every step.
3. **Switch on a reference peak** to correct the angle offset, and choose the X-ray tube for Bragg's law.
4. **Take away** the peak table as CSV, and a report with a written account of the settings.

## The rules that it keeps

| Rule | Proved, for every scan and setting | Only tested |
|-|-|-|
| Raw counts are never altered. | A scan holds exactly the readings that it was made from, and the analysis starts from those and hands them back unchanged. | Reading the right numbers out of the text, and telling them from chatter. |
| Switching a step off restores the result without it. | A cleaning step that's off passes on exactly what it was given, and the next step works from that. With peak finding off there are no rows, and with the correction off the angles are as measured. Switching back restores every setting. | The arithmetic of each filter. |
| Every reported peak clears the chosen noise threshold. | Each row's height and prominence are over the chosen multiple of σ. A candidate that clears it is left out only if a reported peak is within the chosen gap of it. | Measuring σ, finding the candidates and measuring them, and that it's the taller of two close ones that's kept. |
| Rows are ordered by angle, and no peak is listed twice. | Each row is more than the chosen gap above all those before it, after the correction too. The table's cells have those rows and angles, in that order. | That a peak with a flat, notched or rippled top gives one candidate. |
| The reference corrects the offset. | If a reference is found, a row lands exactly on its known angle. Every row moves by the same amount, and by no more than the search allows. | That the tallest peak in reach is chosen, the known angles, and Bragg's law. |

The claims are in site/src/rules, mainly in pipeline.stet and peaks.stet. They cover calls that return, and it isn't proved that nothing panics.

Nothing that the page draws is proved. Page tests read back the charts, the table, the account and the downloads, and compare them with a scan that was worked out by hand (site/src/worked_scan.tests).

## Choices that the brief left open

- **Angles are 2θ, in degrees.** The page is in English, though it reads and can write French numbers.
- **σ is one figure for the whole scan,** measured on the raw counts, so no step can move the threshold. Real noise grows with the counts, so at a low threshold false peaks come first where the background is high.
- **A peak needs a dip** between it and any taller one, of more than the threshold. On another peak's flank, the dip also has to be seven times the noise at that spot, so that a ripple isn't listed as a second peak. That's a statistical test, and a rare ripple can pass it. Peaks aren't fitted, so a shoulder isn't found, and Kα₂ isn't stripped.
- **The first reading at an angle is kept.** Later ones are set aside and not averaged. So is a row that's far from both of its neighbours, such as `40 30` for the tube's kV and mA.
- **A new or edited scan starts with the correction off,** since it may not contain the last scan's standard. Its other settings carry over.
- **One scan of your own is saved** in the browser, with its settings, and all tabs share it. The practice scans have separate settings. An export needs ten readings, and can be up to 4 MB.

## Working on it

    stet run --watch                # serves the page
    stet prove --thorough
    stet test --thorough --scripts
    stet release                    # writes the site to site/dist

In site/src, rules/ has the plain functions, lab.stet and viewport.stet have the state, and views/ draws it.

It uses Stet's look, data_table, dialog, toasts, tooltips, range_slider, uploads and icons. The peak table's sorting is off, since its rows have to stay in order of angle. Two parts that might fit were left out:

- extra/zoomable scales one picture both ways. Here the charts share an angle axis, and each redraws its own heights and labels.
- extra/code_view's field takes over Tab and Enter for indenting code. An export is pasted data, so it gets a plain textarea.
