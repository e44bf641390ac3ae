# Powder Scan to Peaks

A teaching page that turns a noisy X-ray powder scan into a table of peaks and crystal spacings, and plots what each step takes away. It runs in the browser with no server, and a scan never leaves the device. It's written in Stet, whose pages are experimental, and it has only been tried in Chromium.

## Using it

1. **Paste an export** anywhere on the page, or drop its file there. Headers, status lines and decimal commas are fine, and every line that's set aside is listed with the reason. Or try one of four simulated scans, whose tables are marked against their true peaks.
2. **Adjust each step:** spike removal (a Hampel filter), background subtraction (SNIP), Kα₂ stripping (Rachinger's method, which starts off), smoothing (Savitzky–Golay or a moving average) and peak finding, which can take the table's heights before smoothing. Drag across a chart to zoom them all, or point at one to follow a reading through every step. Two sliders do the same from a keyboard.
3. **Switch on a reference peak** to correct the angle offset, and choose the X-ray tube for Bragg's law.
4. **Take away** the peak table as CSV, and a report with a written account of the settings.

## The rules that it keeps

| Rule | Proved, for every scan and setting | Only tested |
|-|-|-|
| Raw counts are never altered. | Each reading is the numbers that were read from two different columns of its own line of the export. The scan holds exactly those readings, and the analysis starts from them and hands them back unchanged. | Decoding a file, splitting it into lines, turning a line's characters into numbers, and guessing the columns, the decimal mark, the unit and whether spaces group thousands. |
| No line is dropped in silence. | Each line that isn't blank is one reading or is listed once as set aside, and never both. It's listed with its own number and text. A line that has the usual number of columns, a possible angle and count, and no word after its angle, is set aside only as a stray or a repeat. Ten readings always make a scan. | Which lines are strays or repeats, and that chatter isn't taken for a reading. |
| Switching a step off restores the result without it. | A cleaning step that's off passes on exactly what it was given, and the next step works from that. With peak finding off there are no rows, and with the correction off the angles are as measured. The controls of a step that's off can't change the analysis. Switching back restores every setting. | What each filter does while it's on, that it follows its controls, and that it stops at a gap. |
| A suspect cut is never made in silence. | The analysis lists exactly the runs of lowered readings that are judged suspect, each once. If there are any, the step's warning is the one about them, and the account has it too. | Judging whether a cut is suspect, and the warning's words and angle. Those are compared with a slow model on drawn scans. |
| Stripping never raises a reading, and takes just the Kα₂ that its own result implies. | No reading is higher after the step than before it. Given the level at its source, and its own share in that, one reading loses the ratio times that level to within rounding, for figures up to 10³⁰. A pair of wavelengths is accepted just when Kα₂ is longer than Kα₁, by 1% at most. | Finding each source and the level there, and so that the whole result implies what was taken. That's compared with a slow model on drawn readings. The tubes' Kα₂ wavelengths. |
| Stripping warns of holes, and of rows that look like Kα₂. | While it's on, it warns just when it dug a hole or can't use its wavelengths, and the search finds the deepest reading in any hole. While it's off, it warns just when it could use them and a row looks like Kα₂. The account has that warning too. | The noise at each reading, where a row's Kα₂ would fall, and the warnings' words and the figures in them. |
| Every reported peak clears the chosen noise threshold. | Each row's smoothed height, its height in the table and its prominence are over the chosen multiple of σ. Its smoothed height is the cleaned signal at its top reading, and its prominence is the drop from there to the shallower of the dips on its two sides, within its own range, and leaving out what spike removal, stripping or smoothing dug, and any lift that stripping gave the top. A summit that clears the threshold, with a prominence of at least seven times the noise there, is left out only for a peak that's within the chosen gap and at least as tall. Once a photon is found, neither σ nor the noise at a spot is below it. | Measuring σ and the noise at one spot, finding the photon, and which less prominent summits are dropped as ripples. |
| Rows are ordered by angle, and no peak is listed twice. | Each row is more than the chosen gap above all those before it, after the correction too, and no two have the same top reading. | That two rows aren't one real peak. That's tested for flat, notched and rippled tops, and for a lone peak however far any one step is pushed. It has known exceptions, which are below. |
| A row's angle is its peak's. | Before it's rounded, the measured angle lies within a stretch of readings around the top that are all in one range, and all over half its smoothed height. That holds because the code checks its centre of mass on every call, and otherwise uses the top's own angle. | That it's the centre of mass, even where the step changes, and the peak's width. |
| The reference corrects the offset. | A correction is made just when it's on and a peak is in reach. A row then lands exactly on the known angle, and the search picks the one in reach with the greatest smoothed height. Every row moves by the same amount, by no more than the search allows, and not at all if there's no reference. | The known angles. |
| Spacings follow Bragg's law. | Each row's spacing is λ / (2 sin θ), from its corrected angle and the chosen tube's or the custom wavelength, with copper's Kα₁ in place of its mean while stripping is on. It's missing just when that angle is 0° or less, or over 180°. | The tubes' wavelengths, and the accuracy of the arithmetic. |
| Taking heights before smoothing changes only the heights. | With the box clear, a row's height is its smoothed one. Ticked, it's the signal that smoothing was given at the row's top reading, if that clears the threshold, and otherwise the smoothed one. Ticking changes nothing else in the analysis, so it adds or drops no row, and moves no angle, spacing or width. With smoothing off, it changes no height either. | That the warnings and drawings go by the smoothed heights. The note under the table and in the account, and which rows it names. Saving the box, and Reset. |
| The table shows those rows. | It has one line of cells for each row, in order. The angles, spacing, height and width in each line are that row's, and its relative height is a share of the largest height in the table. | How a height is rounded, and laying the cells out in the CSV and the report. |

The claims are in site/src/rules, mainly in export.stet, pipeline.stet, stripping.stet, summits.stet, peaks.stet and peak_table.stet. They cover calls that return, and it isn't proved that nothing panics. An index or a sum that isn't proved safe is checked at run time. That the page hands these functions the right export and settings is only tested.

Nothing that the page draws is proved. Page tests read back the charts, the table, the account and the downloads, and compare them with a scan that was worked out by hand (site/src/worked_scan.tests).

## Heights before smoothing

Smoothing flattens sharp peaks more than broad ones, which skews their relative heights. So peak finding has a box, "Take heights before smoothing". It starts clear, is saved with the other settings, and is cleared by that step's Reset. While it's ticked:

- **A row's height is the signal that smoothing was given, at the row's top reading.** That's the signal after spike removal, background subtraction and stripping, as far as those are on. The top reading is still the smoothed signal's.
- **If that reading doesn't clear the threshold, the row keeps its smoothed height.** Every reported peak has to clear the threshold, and one reading of a weak peak can be under it, or even below zero. *The ticket didn't ask for this exception, so it's for the owner to confirm.*
- **"Relative (%)" is a share of the largest height in the table.** The page, the CSV and the report all give these heights, under the usual headings.
- **The note under the table and the account both say so,** unless peak finding is off, and name any rows that kept their smoothed heights.
- **Everything else still goes by the smoothed signal:** which peaks are found, their angles and widths, the reference peak, the charts and rings, the steps' warnings, and the peak that Bragg's law is first worked out for.

## Choices that the brief left open

- **Angles are 2θ, in degrees.** The page reads and can write French numbers.
- **σ is one figure for the whole scan,** measured on the raw counts, so no step can move the threshold. Real noise grows with the counts, so at a low threshold false peaks come first where the background is high.
- **The noise is never put below one photon,** in σ or at any spot, if the scan shows what a photon is written as. That's its smallest count above zero, when over half of its counts are zero and that count stands alone between two zeros at least five times. It's judged once, for the whole scan.
- **A peak needs a dip** between it and any taller one, of more than the threshold. A dip that spike removal, stripping or smoothing dug doesn't count. On another peak's flank, the dip also has to be seven times the noise at that spot, so that a ripple isn't listed as a second peak. That's a statistical test, and a rare ripple can pass it. Peaks aren't fitted, so a shoulder isn't found.
- **Spike removal warns of cuts that may be the tops of real peaks.** A *cut* is a run of neighbouring readings that the step lowered. It's *suspect* if the raw counts just before and after it are both more than three times the noise at that spot above the median of the raw counts within ten readings. Both are centred on the cut's highest raw reading (the first, on a tie) and keep within its range, and a cut at a range's end isn't suspect. The warning counts those cuts, gives the measured angle of the reading in them that lost most (the lowest, on a tie), and takes the place of the step's other warnings.
- **Kα₂ stripping takes the ratio times its own result at each reading's source,** which is at 2 arcsin(sin θ × λ₁/λ₂), from the measured angle. For this, results below zero count as zero, and are then joined by straight lines, even where one end is the reading itself. A source before its range's first reading uses that reading's result.
- **Stripping can't add to a prominence by lifting a top.** Savitzky–Golay builds a hump beside a dip that stripping dug, which would list a sharp peak twice. So a top counts toward its prominence only as far as it's in the raw counts less their background, or would be there without stripping. Its smoothed height is still the stripped, smoothed signal's.
- **Stripping uses the tube's Kα₁ and Kα₂.** While it's on, "Cu Kα mean" stands for 1.5406 Å, in the spacings and the standards' known angles too. With a custom wavelength it asks for Kα₂. Unless that's longer than λ₁, by 1% at most, it takes nothing and says why.
- **While stripping is off, it warns of rows that look like Kα₂.** Such a row was measured within 0.04° of where another's Kα₂ would fall, and has 25% to 75% of its smoothed height, ends included. The warning counts them and gives the lowest one's measured angle. It goes by the wavelengths that the step would use, and isn't given if the step would take nothing.
- **While stripping is on, it warns of holes.** A *hole* is three or more neighbouring readings in one range that the step leaves below minus three times the noise, none of which was so before it. The noise is the larger of σ and that at each reading. The warning gives the measured angle of the deepest reading in any hole (the lowest, on a tie).
- **Savitzky–Golay is capped** at the highest reading in its window, so that it can't make a peak out of a trough's edge.
- **A gap of over twenty usual steps, and over 0.25°, parts a scan into ranges.** Each is cleaned and measured by itself, with the whole scan's σ. The charts still draw a line across the gap.
- **The first reading at an angle is kept.** Later ones are set aside and not averaged.
- **A number with a unit isn't an angle,** so `40 kV, 30 mA` is chatter. A unit that most lines have is fine, as in `20.00 deg, 312`, and so is a space and a word after a count. `20.00° 312` and `20.00 deg 312` are read too, with any separator, if that unit follows the first number on over half of the lines that could be readings. `20.00 degrees 312` and `20.00 312 ; overflow` aren't read, and are listed.
- **Spaces may group a count's thousands,** as in `28,44 1 532`, if the export's usual line is two numbers parted by spaces. After the angle come one to three digits, and then groups of exactly three, each after one space. The line still has to fit the sweep. It gives way to an ordinary reading at the same angle just before or after it, since it may be a header's three numbers.
- **Bare numbers have to fit the sweep.** A line such as `40 30` is a stray if it's over twenty steps from the angles around it, or comes out of turn, or competes with a line that's punctuated more like the rest. If the rows are in no order, they're judged once they're sorted. In a sweep of steady steps, a line that's off the beat is a stray too, if it's punctuated unlike its neighbours, or if other lines part it from the sweep's start or end. That can cost a real first or last reading.
- **Some chatter can't be told from a reading.** Bare numbers that come in turn are added as one if they're punctuated like the readings beside them, or are exactly one step beyond an end, or the steps aren't steady. A line that's punctuated like a reading, and comes just before the real one at its angle, takes its place, and the real one is listed as a repeat. Eight or more different lines of bare numbers in a row can cut off a lone reading beyond them, which is listed too.
- **A new or edited scan starts with the correction off,** since it may not contain the last scan's standard. Its other settings carry over.
- **One scan of your own is saved** in the browser, with its settings, and all tabs share it. The practice scans have separate settings. An export needs ten readings, and can be up to 4 MB.

## Limits

- **Spike removal cuts down a peak that's under about two readings wide,** which can lose nine tenths of its height at the usual settings. The warning is a guess: a spike on a peak can set it off, and a peak that's one reading wide can escape it.
- **A height that's taken before smoothing is one reading, which is noisier than a smoothed one.** Wide smoothing can also put the top beside a peak's highest reading, so that the height comes out too low. The CSV has no notes, so it doesn't say which kind of height a row has.
- **With stripping on, a real peak under a neighbour's Kα₂ can be lost.** Its dips count only as far as they're in the raw counts less their background, where that Kα₂ fills them. For the same reason, stripping with background subtraction off can lose a weak peak on a high background.
- **Both of stripping's warnings about the scan are guesses.** A real peak can look like Kα₂, and a twin that has merged with its peak isn't noticed. A hole doesn't tell whether the scan has no Kα₂, or the ratio or tube is wrong, and a small mistake may dig none.
- **A weak scan in counts per second can still get false peaks** if it doesn't show what a photon is written as, such as one with only four lone photons.
- **If an export's usual line has three or more numbers, and spaces part them, thousands aren't joined.** That includes one whose counts are mostly 1000 or more, and grouped: `28,44 1 532` is then read as a count of 1, with 532 in a third column. A grouped count with a sign or a fraction, as in `28,44 1 532,5`, isn't joined either.
- **One peak can get several rows in four known ways,** since peaks aren't fitted. A wide spike window followed by wide smoothing can build humps on a sharp peak's tails, and the page then warns of the damage. With little or no smoothing, noise on a weak, broad peak can clear the threshold more than once. Savitzky–Golay can also split a peak in an export of many sweeps whose angles almost coincide. A wide moving average can split the top of a sharp peak that was stripped of a twin it didn't have, and the page warns of that damage too.
- **Stripping can leave some of a twin,** which then keeps its row. That happens if the ratio is too low, or if spike removal has cut down the peak that it belongs to.
- **The page guesses an export's format, and doesn't ask for it.** A count of `500.000` beside a decimal comma, or `500 100` after a tab, is read as thousands. Chatter that looks just like a reading can be taken for one, as described above. No real instrument's export has been tried.
- **There's one saved scan, and no undo.** Using another, even a practice scan's export, replaces it after a warning. Escape or Cancel drops any edits in that dialog. If the browser's storage is full, the page says so, and a reload brings back the earlier scan, possibly with the later one's settings.
- **The tubes' wavelengths and the standards' spacings are fixed, and the page is only in English.** For other values, choose a custom wavelength or a custom peak.

## Working on it

    stet run --watch                # serves the page
    stet prove --thorough
    stet test --thorough --scripts
    stet release                    # writes the site to site/dist

In site/src, rules/ has the plain functions, lab.stet and viewport.stet have the state, and views/ draws it.

It uses Stet's look, data_table, dialog, toasts, tooltips, range_slider, uploads and icons. The peak table's sorting is off, since its rows have to stay in order of angle. Two parts that might fit were left out:

- extra/zoomable scales one picture both ways. Here the charts share an angle axis, and each redraws its own heights and labels.
- extra/code_view's field takes over Tab and Enter for indenting code. An export is pasted data, so it gets a plain textarea.
