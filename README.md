# Powder Scan to Peaks

A teaching page that turns a noisy X-ray powder scan into a table of peaks and crystal spacings, and plots what each step takes away. It runs in the browser with no server, and a scan never leaves the device. It's written in Stet, whose pages are experimental, and it has only been tried in Chromium.

## Using it

1. **Paste an export** anywhere on the page, or drop its file there. Headers, status lines and decimal commas are fine, and every line that's set aside is listed with the reason. Or try one of four simulated scans, whose tables are marked against their true peaks.
2. **Adjust each step:** spike removal (a Hampel filter), background subtraction (SNIP), Kα₂ stripping (Rachinger's method, which starts off), smoothing (Savitzky–Golay or a moving average) and peak finding, which can take the table's heights before smoothing. Drag across a chart to zoom them all, or point at one to follow a reading through every step. Two sliders do the same from a keyboard.
3. **Switch on a reference peak** to correct the angle offset, and choose the X-ray tube for Bragg's law.
4. **Take away** the peak table as CSV, and a report with a written account of the settings.

## The rules that it keeps

Here σ is the scan's noise, and the *threshold* is the chosen multiple of σ. A peak's *top* is the reading at which its smoothed signal is highest. Its *prominence* is the drop from there to the shallower of the dips on its two sides. A *range* is a stretch of the scan with no gap in it. Suspect cuts, holes, strays, dropouts and leaning on an end are explained under "Choices that the brief left open".

**Turning an export's text into numbers is only tested.** That covers decoding the file, finding its lines and columns, and reading decimal marks, units and thousands. The proofs start from the numbers that this gives. So a line that's misread can still give a wrong count, or be set aside and cost a peak, and "Limits" has such cases.

| Rule | Proved, for every scan and setting | Only tested |
|-|-|-|
| Raw counts are never altered. | Each reading is two of the numbers that were read from its own line, from different columns. The scan holds exactly those readings, and the analysis leaves them unchanged. | Guessing which columns hold the angles and the counts. |
| No line is dropped in silence. | Each line that isn't blank is either one reading or is listed once as set aside, with its own number and text. One that's listed as a dropout has a count of zero. Ten kept readings always make a scan. | That real readings are kept, and that chatter isn't. Deciding which lines are strays, dropouts or repeats. |
| Switching a step off restores the result without it. | A cleaning step that's off hands the next step exactly what it was given. With peak finding off there are no rows, and with the correction off the angles are as measured. The controls of a step that's off can't change the analysis. Switching back restores every setting. | What each filter does while it's on, that it follows its controls, and that it stops at a gap. |
| Spike removal warns if it may have cut a real peak. | Every cut that's judged suspect is found. If there are any, the step warns of them, and so does the account. | Judging whether a cut is suspect, and the warning's words and angle. |
| Kα₂ stripping never raises a reading, and takes only the Kα₂. | No reading is higher after the step than before it. A pair of wavelengths is accepted just when Kα₂ is longer than Kα₁, by 1% at most. | That it takes the right amount. The subtraction at one reading is proved, but not the figures that go into it. |
| Stripping warns of holes, and of rows that look like Kα₂. | While it's on, it warns just when it dug a hole or can't use its wavelengths. While it's off, it warns just when it could use them and a row looks like Kα₂. The account has that warning too. | Where a row's Kα₂ would fall, and the warnings' words and figures. |
| Every reported peak clears the chosen noise threshold. | Each row's smoothed height, its height in the table and its prominence are over the threshold. The smoothed height is the cleaned signal at the top. A dip counts toward a prominence only as far as it's in the raw counts, less their background. | That a row is a real peak, and not noise at an end or what's left of a twin. "Limits" has the known ways to get a false one. |
| A clear peak isn't left out. | A peak is *clear* if its smoothed height and prominence are over the threshold, and its prominence is at least seven times the noise that smoothing leaves there, or the raw noise if it leans on an end. It's left out only for a row that's within the chosen gap and at least as tall. | Which less prominent peaks are dropped as ripples, and judging whether a peak leans on an end. That a real peak is still clear after cleaning, which one that's very sharp, or whose top is in a gap, may not be. That a peak keeps its row through stripping. |
| Rows are ordered by angle, and no peak is listed twice. | Each row is more than the chosen gap above all those before it, after the correction too, and no two have the same top. | That two rows aren't one real peak. That's tested for flat, notched and rippled tops, and for a lone peak however far any one step is pushed. Known exceptions are under "Limits". |
| The table warns of rows near an end, and of stretches that were set aside. | There's a warning about ends just when background subtraction is on and a row is judged too near one. The account has both warnings, whenever they're given. | Judging whether a row is too near, finding the stretches, and the warnings' words and figures. |
| A row's angle is its peak's. | The measured angle is checked on every call. Before rounding, it lies in the stretch around the top that's over half the smoothed height, or else the top's own angle is used. With background subtraction off, that stretch can be the whole range. | That it's the peak's centre of mass, even where the step changes, and the peak's width. |
| The reference corrects the offset. | A correction is made just when it's on and a peak is in reach of the known angle. Of those in reach, the one with the greatest smoothed height lands exactly on that angle. Every row moves by the same amount, and no further than the search allows. | The known angles. Nothing checks that the peak really is the standard's. |
| Spacings follow Bragg's law. | Each row's spacing is λ / (2 sin θ), from its corrected angle and the chosen wavelength. Copper's Kα₁ replaces its mean while stripping is on. A spacing is missing just when the angle is 0° or less, or over 180°. | The accuracy of the arithmetic. |
| Taking heights before smoothing changes only the heights. | With the box clear, a row's height is its smoothed one. Ticked, it's the signal that smoothing was given at the row's top, if that clears the threshold, and otherwise the smoothed one. Ticking adds or drops no row, and moves no angle, spacing or width. With smoothing off, it changes no height either. | That the warnings and drawings go by the smoothed heights. The note under the table and in the account, and which rows it names. Saving the box, and Reset. |
| The table shows those rows. | It has one line for each row, in order, with that row's angles, spacing, height and width. A relative height is a share of the largest height in the table. | How a height is rounded, and laying the cells out in the CSV and the report. |

Several rules share these gaps:

- **Measuring the noise is only tested,** both σ and the noise at one spot, and so is finding what one photon is written as. It's proved that neither figure is below a photon that was found.
- **The tubes' wavelengths are only tested,** and so is that the page hands the rules the right export and settings.
- **Nothing that the page draws is proved.** Page tests read back the charts, the table, the account and the downloads, and compare them with a scan that was worked out by hand (site/src/testing/scans.tests).
- **It isn't proved that nothing panics.** The claims cover calls that return. An index or a sum that isn't proved safe is checked at run time.

The claims are in site/src/rules, mainly in export.stet, pipeline.stet, stripping.stet, summits.stet, peaks.stet and peak_table.stet.

## Heights before smoothing

Smoothing flattens sharp peaks more than broad ones, which skews their relative heights. So peak finding has a box, "Take heights before smoothing". It starts clear, is saved with the other settings, and is cleared by that step's Reset. While it's ticked:

- **A row's height is the signal that smoothing was given, at the row's top reading.** That's the signal after spike removal, background subtraction and stripping, as far as those are on. The top reading is still the smoothed signal's.
- **If that reading doesn't clear the threshold, the row keeps its smoothed height.** Every reported peak has to clear the threshold, and one reading of a weak peak can be under it, or even below zero.
- **"Relative (%)" is a share of the largest height in the table.** The page, the CSV and the report all give these heights, under the usual headings.
- **The note under the table and the account both say so,** unless peak finding is off, and name any rows that kept their smoothed heights.
- **Everything else still goes by the smoothed signal:** which peaks are found, their angles and widths, the reference peak, the charts and rings, the steps' warnings, and the peak that Bragg's law is first worked out for.

## Choices that the brief left open

- **Angles are 2θ, in degrees.** The page reads and can write French numbers.
- **σ is one figure for the whole scan,** measured on the raw counts, so no step can move the threshold. Real noise grows with the counts, so at a low threshold false peaks come first where the background is high.
- **The noise is never put below one photon,** in σ or at any spot, if the scan shows what a photon is written as. That's its smallest count above zero, when over half of its counts are zero and that count stands alone between two zeros at least five times. It's judged once, for the whole scan.
- **A peak needs a dip** between it and any taller one, of more than the threshold. A dip that spike removal, stripping or smoothing dug doesn't count. On another peak's flank, the dip also has to be seven times the noise at that spot, so that a ripple isn't listed as a second peak. That's a statistical test, and a rare ripple can pass it. Peaks aren't fitted, so a shoulder isn't found.
- **Spike removal warns of cuts that may be the tops of real peaks.** A *cut* is a run of neighbouring readings that the step lowered. It's *suspect* if the raw counts just before and after it are both more than three times the noise at that spot above the median of the raw counts within ten readings. Both are centred on the cut's highest raw reading (the first, on a tie) and keep within its range, and a cut at a range's end isn't suspect. The warning counts those cuts, gives the measured angle of the reading in them that lost most (the lowest, on a tie), and takes the place of the step's other warnings.
- **Kα₂ stripping takes the ratio times its own result at each reading's source,** which is at 2 arcsin(sin θ × λ₁/λ₂), from the measured angle. For this, results below zero count as zero, and are then joined by straight lines, even where one end is the reading itself. A source before its range's first reading uses that reading's result.
- **Stripping can't add to a prominence by lifting a top.** Savitzky–Golay builds a hump beside a dip that stripping dug, which would list a sharp peak twice. So a top counts toward its prominence only as far as it's in the raw counts less their background, or would be there without stripping. Its smoothed height is still the stripped, smoothed signal's.
- **A peak that has a row without stripping keeps it, if it still stands clear.** Peaks are also found in the stripped signal taken alone, with the dips that stripping dug. The tallest of those within each unstripped row has its prominence measured from that row's height. The exception is a row that was a twin: one whose top lost more to stripping than the ratio times the sum of that peak's height and prominence.
- **Stripping uses the tube's Kα₁ and Kα₂.** While it's on, "Cu Kα mean" stands for 1.5406 Å, in the spacings and the standards' known angles too. With a custom wavelength it asks for Kα₂. Unless that's longer than λ₁, by 1% at most, it takes nothing and says why.
- **While stripping is off, it warns of rows that look like Kα₂.** Such a row was measured within 0.04° of where another's Kα₂ would fall, and has 25% to 75% of its smoothed height, ends included. The warning counts them and gives the lowest one's measured angle. It goes by the wavelengths that the step would use, and isn't given if the step would take nothing.
- **While stripping is on, it warns of holes.** A *hole* is three or more neighbouring readings in one range that the step leaves below minus three times the noise, none of which was so before it. The noise is the larger of σ and that at each reading. The warning gives the measured angle of the deepest reading in any hole (the lowest, on a tie).
- **Savitzky–Golay is capped** at the highest reading in its window, so that it can't make a peak out of a trough's edge.
- **A gap of over twenty usual steps, and over 0.25°, parts a scan into ranges.** Each is cleaned and measured by itself, with the whole scan's σ. The charts still draw a line across the gap.
- **A peak leans on an end** if it needs its range's first or last five readings, for its top or for a dip of more than the threshold on either side. Smoothing does little there, so its prominence has to be seven times the raw noise, which is the larger of σ and that at its top.
- **While background subtraction is on, a row is too near an end** if it was measured less than half the background window from its range's first or last reading. That's 1.5° at the usual settings. It keeps its figures, and a warning under the table and in the account names it.
- **Zeros are a beam dropout if the counts fall to them at once, from well above zero.** Their lines are set aside, even a single one. Every other count within five readings of them in the export has to be at least 3σ, and at least 15 grains. A *grain* is the smallest change from one count to the next. On each side, the nearest count also has to be at least a tenth of those five's median. Zeros with under five readings between them stand or fall together, and such a broken run is never a dropout in a scan that's over half zeros.
- **A stretch of lines that were set aside gets a warning,** under the table and in the account. That's where lines were set aside between two readings that follow one another in the export, are neighbours in the scan, and are over three usual steps apart. The warning counts the stretches, and gives the measured angles on both sides of the widest (the lowest, on a tie).
- **The first reading at an angle is kept.** Later ones are set aside and not averaged.
- **A line is CSV if a comma, semicolon or tab touches its first quoted cell.** That separator parts all its cells, quoted or not, except inside quotes. Each line is read by itself, so the rest of a cell that runs over several lines is a line of its own.
- **A number with a unit isn't an angle,** so `40 kV, 30 mA` is chatter. A unit that most lines have is fine, as in `20.00 deg, 312`, and so is a space and a word after a count. `20.00° 312` and `20.00 deg 312` are read too, with any separator, if that unit follows the first number on over half of the lines that could be readings. `20.00 degrees 312` and `20.00 312 ; overflow` aren't read, and are listed.
- **Spaces may group a count's thousands,** as in `28,44 1 532`, if the export's usual line is two numbers parted by spaces. After the angle come one to three digits, and then groups of exactly three, each after one space. The line still has to fit the sweep. It gives way to an ordinary reading at the same angle just before or after it, since it may be a header's three numbers.
- **Bare numbers have to fit the sweep.** A line such as `40 30` is a stray if it's over twenty steps from the angles around it, or comes out of turn, or competes with a line that's punctuated more like the rest. If the rows are in no order, they're judged once they're sorted. In a sweep of steady steps, a line that's off the beat is a stray too, if it's punctuated unlike its neighbours, or if other lines part it from the sweep's start or end. That can cost a real first or last reading.
- **Lines that start with a number of 3 or less are a header's wavelengths,** and so strays, if they're too few to be a sweep and the export has one elsewhere. That can cost a real range of under ten readings below 3°.
- **A survey's lines are never strays.** A survey is a steady series, in steps of under 1° that are over twice the usual one. It takes ten lines that are punctuated like the rest, or more that aren't.
- **Some chatter can't be told from a reading.** Bare numbers that come in turn are added as one if they're punctuated like the readings beside them, or are exactly one step beyond an end, or the steps aren't steady. A line that's punctuated like a reading, and comes just before the real one at its angle, takes its place, and the real one is listed as a repeat. Eight or more different lines of bare numbers in a row can cut off a lone reading beyond them, which is listed too.
- **A new or edited scan starts with the correction off,** since it may not contain the last scan's standard. Its other settings carry over.
- **One scan of your own is saved** in the browser, with its settings, and all tabs share it. The practice scans have separate settings. An export needs ten readings, and can be up to 4 MB.

## Limits

- **Spike removal cuts down a peak that's under about two readings wide,** which can lose nine tenths of its height at the usual settings. The warning is a guess: a spike on a peak can set it off, and a peak that's one reading wide can escape it.
- **Beside a much finer close-up that has more readings, a survey gives no peaks if its steps are over 0.25°,** since each is then a gap. A piece of it that's too short to be a survey is still set aside, and a header's table that looks like a survey is read as one.
- **A dropout isn't noticed** if it reads anything but zero, fades in or out, or is beside counts of under about 30 photons. A calculated pattern whose peaks start abruptly from zero can lose its zeros as one.
- **The warning about ends goes by distance alone.** A sharp peak that it names may well be right. A peak whose top is beyond the end has no row, and so no warning. Nor has a real one that leans on an end and is under seven times the noise.
- **A height that's taken before smoothing is one reading, which is noisier than a smoothed one.** Wide smoothing can also put the top beside a peak's highest reading, so that the height comes out too low. The CSV has no notes, so it doesn't say which kind of height a row has.
- **With stripping on, a real peak under a neighbour's Kα₂ can be lost.** If the two shared a row, it may be taken for what's left of the twin. Two peaks that share a row without stripping can still share one with it.
- **Both of stripping's warnings about the scan are guesses.** A real peak can look like Kα₂, and a twin that has merged with its peak isn't noticed. A hole doesn't tell whether the scan has no Kα₂, or the ratio or tube is wrong, and a small mistake may dig none.
- **A weak scan in counts per second can still get false peaks** if it doesn't show what a photon is written as, such as one with only four lone photons, or with under half of its counts zero.
- **If an export's usual line has three or more numbers, and spaces part them, thousands aren't joined.** That includes one whose counts are mostly 1000 or more, and grouped: `28,44 1 532` is then read as a count of 1, with 532 in a third column. A grouped count with a sign or a fraction, as in `28,44 1 532,5`, isn't joined either.
- **One peak can get several rows in five known ways,** since peaks aren't fitted. A wide spike window followed by wide smoothing can build humps on a sharp peak's tails, and the page then warns of the damage. With little or no smoothing, noise on a weak, broad peak can clear the threshold more than once. Savitzky–Golay can also split a peak in an export of many sweeps whose angles almost coincide. A wide moving average can split the top of a sharp peak that was stripped of a twin it didn't have, and the page warns of that damage too. A long stretch of missing readings within a broad peak can split it as well, and the page warns of that stretch if its lines were set aside.
- **Stripping can leave some of a twin,** which then keeps its row. That happens if the ratio is too low, or if spike removal has cut down the peak that it belongs to. Strong, sharp doublets at high angles can leave a row, or a hole, even at the right ratio.
- **The page guesses an export's format, and doesn't ask for it.** A count of `500.000` beside a decimal comma, or `500 100` after a tab, is read as thousands. Chatter that looks just like a reading can be taken for one, or take a real one's place, as described above. No real instrument's export has been tried.
- **Some lines aren't read, which can cost a peak.** They're listed, and a stretch of them within the scan gets its warning.
  - A grouped count with a unit after it, as in `28,50;8 104 cps`.
  - A line with a blank cell in a column that isn't used, or one that lacks such a blank where most have it.
  - A padded CSV line whose count fills its cell, as in ` 176, 28.50,8104`, or whose last cell isn't padded.
  - A line whose numbers are parted by spaces, with a tab before its remark.
- **A status line with units before every reading can be taken for the scan,** as with `0.1 s, 40 kV`, or can get the export refused.
- **Two scans in one export are merged** if their angles differ, which inflates σ and hides weak peaks.
- **Two columns can't be swapped,** so an export with the counts first is misread.
- **Choosing another column of the same export leaves the correction on,** though that powder may not have the standard.
- **A step in the background is listed as a peak,** as when the counting time changes partway through.
- **Noise gets rows where the background is far above the rest,** as at low angles, since σ is one figure.
- **A scan that was already smoothed or interpolated fills the table with noise,** since its σ comes out far too low.
- **A spike on a peak's steep flank can be missed,** and then adds to its height, or gets a row.
- **The custom wavelength and angle often refuse a decimal comma,** and take at most six and three decimals. A notice says so, and the old value stays in use.
- **There's one saved scan, and no undo.** Using another, even a practice scan's export, replaces it after a warning. Escape or Cancel drops any edits in that dialog. If the browser's storage is full, the page says so, and a reload brings back the earlier scan, possibly with the later one's settings.
- **The tubes' wavelengths and the standards' spacings are fixed, and the page is only in English.** For other values, choose a custom wavelength or a custom peak.

## Working on it

    stet run --watch                # serves the page
    stet prove --thorough
    stet test --thorough --scripts
    stet release                    # writes the site to site/dist

In site/src, rules/ has the plain functions, lab.stet and viewport.stet have the state, and views/ draws it.

It uses Stet's look, data_table, dialog, toasts, tooltips, range_slider, uploads and icons. The peak table's sorting is off, since its rows have to stay in order of angle. Two parts that might fit were left out:

- extra/zoomable scales one picture both ways. Here the charts share an angle axis, and each redraws its own heights and labels.
- extra/code_view's field takes over Tab and Enter for indenting code. An export is pasted data, so it gets a plain textarea.
