# Powder Scan to Peaks

This is a web page for students who have measured an X-ray powder scan. They paste the instrument's export, and the page turns its noisy counts into a table of peaks and the spacings between atomic planes. It plots what each step takes away, and writes an account of the settings to go with the table. It runs in the browser with no server, and a scan never leaves the device.

It's written in Stet, whose pages are experimental. It has only been tried in Chromium, and no real instrument's export has been tried.

## Try it

1. Run `stet run --watch` in this folder, which needs Node 22.15 or later, and open http://127.0.0.1:8080.
2. Click **Paste your scan**, paste the export below, and click **Use this scan**. Each *reading* is an angle, which is 2θ in degrees, and the X-rays that were counted there. The page sets aside the two lines of *chatter*, which aren't readings.

   ```text
   2theta counts
   26.6 101
   26.8 98
   27.0 103
   27.2 108
   27.4 121
   27.6 163
   27.8 270
   28.0 468
   28.2 742
   28.4 995
   28.6 1100
   28.8 993
   29.0 745
   29.2 466
   shutter check OK
   29.4 272
   29.6 161
   29.8 120
   30.0 104
   30.2 102
   30.4 97
   30.6 102
   ```

3. Step 4, **Smoothing**, warns that the peak lost 16% of its height. Slide its **Window** down to 5 readings, and the warning goes.
4. Switch on step 6, **Angle correction**. It takes this peak for silicon's, and moves it to silicon's known angle.

Step 7, **Peaks and spacings**, now shows this table. Here d is the spacing, and FWHM is the peak's full width at half its height.

| Peak | 2θ (°) | d (Å) | Height | Relative (%) | FWHM (°) | Measured 2θ (°) |
|-|-|-|-|-|-|-|
| 1 | 28.442 | 3.1356 | 986 | 100.0 | 1.02 | 28.600 |

Step 8 downloads the table as CSV, or a report that has the account and then the table.

You can also paste an export anywhere on the page, or drop its file there. The page has four simulated *practice scans*, whose tables are marked against their true peaks. Drag across a chart to zoom them all, or point at one to follow a reading through every step. Two sliders do the same from a keyboard.

## What's proved, and what's only tested

Stet's compiler proves these for every scan and setting:

- The counts that were read are never altered, and no line is dropped in silence.
- Switching a step off restores the result without it.
- Every reported peak clears the chosen noise threshold.
- Rows are ordered by angle, and no two are at the same reading or closer than you chose.
- The correction moves every row by the same amount, and each spacing follows Bragg's law.

The rest is mostly only tested. That includes turning the export's text into numbers, telling readings from chatter, measuring the noise, what each filter does while it's on, and all that the page draws. So it isn't proved that a row is a real peak, or that two rows aren't one peak.

The sections below follow the page's steps. Each gives a step's rules, its known limits, and exactly what's proved of it.

## Every step

Steps 1 to 4 *clean* the counts, and what each passes on is called the *signal*. Step 5 gives a *row* of the table to each peak that clears the *threshold*, which is a chosen multiple of the scan's noise. A peak's *top* is the reading at which its smoothed signal is highest, and its *smoothed height* is the signal there. A *measured* angle is one that step 6 hasn't corrected. Each of these six steps can be switched off.

**Proved.** A cleaning step that's off hands the next step exactly what it was given. With peak finding off there are no rows, and with the correction off the angles are as measured. The controls of a step that's off can't change the analysis. Switching back restores every setting.

**Only tested.**

- What each filter does while it's on, that it follows its controls, and that it stops at a gap in the scan.
- That the page hands the rules the right export and settings.
- All that the page draws. Page tests read back the charts, the table, the account and the downloads, and compare them with a scan that was worked out by hand.

It isn't proved that nothing panics, which means stopping at an error. The proofs cover calls that return. An index or a sum that isn't proved safe is checked at run time.

## 0. Raw scan

An export needs ten readings, and can be up to 4 MB. One near that size takes about 20 seconds to import, and several seconds for each change. Headers, status lines and decimal commas are fine. Every line that's set aside is listed, with the reason.

### Reading the numbers

- **A line is CSV if a comma, semicolon or tab touches its first quoted cell.** That separator parts all its cells, quoted or not, except inside quotes. Each line is read by itself, so the rest of a cell that runs over several lines is a line of its own.
- **A number with a unit isn't an angle,** so `40 kV, 30 mA` is chatter. A unit that most lines have is fine, as in `20.00 deg, 312`, and so is a space and a word after a count. `20.00° 312` and `20.00 deg 312` are read too, with any separator, if that unit follows the first number on over half of the lines that could be readings. `20.00 degrees 312` and `20.00 312 ; overflow` aren't read.
- **Spaces may group a count's thousands,** as in `28,44 1 532`, if the export's usual line is two numbers parted by spaces. After the angle come one to three digits, and then groups of exactly three, each after one space. The line still has to fit the readings around it. It gives way to an ordinary reading at the same angle just before or after it, since it may be a header's three numbers.

**Limits.**

- The page guesses an export's format, and doesn't ask for it. A count of `500.000` beside a decimal comma, or `500 100` after a tab, is read as thousands.
- Two columns can't be swapped, so an export with the counts first is misread.
- If an export's usual line has three or more numbers, and spaces part them, thousands aren't joined. That includes one whose counts are mostly 1000 or more, and grouped: `28,44 1 532` is then read as a count of 1, with 532 in a third column. A grouped count with a sign or a fraction, as in `28,44 1 532,5`, isn't joined either.
- A status line with units before every reading can be taken for the scan, as with `0.1 s, 40 kV`, or can get the export refused.
- These lines are set aside, which can cost a peak, or get the export refused:
  - A grouped count with a unit after it, as in `28,50;8 104 cps`.
  - A line with a blank cell in a column that isn't used, or one that lacks such a blank where most have it.
  - A padded CSV line whose count fills its cell, as in ` 176, 28.50,8104`, or whose last cell isn't padded.
  - A line whose numbers are parted by spaces, with a tab before its remark.

### Strays and repeats

An instrument *sweeps* through its angles in small steps, and the *usual step* is the typical one. A *stray* is a line of bare numbers, such as `40 30`, that doesn't fit a sweep.

- **A line is a stray if it's out of place:** if it's over twenty steps from the angles around it, or comes out of turn, or competes with a line that's punctuated more like the rest. If the lines are in no order, they're judged once they're sorted.
- **In a sweep of steady steps, a line that's off that beat is a stray too,** if it's punctuated unlike its neighbours, or if other lines part it from the sweep's start or end.
- **Lines that start with a number of 3 or less are a header's wavelengths,** and so strays, if they're too few to be a sweep and the export has one elsewhere.
- **A survey's lines are never strays.** A *survey* is a steady series, in steps of under 1° that are over twice the usual one, as when a finer *close-up* of one peak is in the same export. It takes ten lines that are punctuated like the rest, or more that aren't.
- **The first reading at an angle is kept.** Later ones are *repeats*, which are set aside and not averaged.

**Limits.**

- Some chatter can't be told from a reading. Bare numbers that come in turn are added as one if they're punctuated like the readings beside them, or are exactly one step beyond an end, or the steps aren't steady.
- A line that's punctuated like a reading, and comes just before the real one at its angle, takes its place. The real one is listed as a repeat.
- Real readings can be taken for strays. The beat can cost a first or last reading, and the rule for wavelengths can cost a run of under ten readings below 3°. Eight or more different lines of bare numbers in a row can cut off a lone reading beyond them.
- A piece of a survey that's too short to be one is still set aside, and a header's table that looks like a survey is read as one.
- Two scans in one export are merged if their angles differ, which inflates the noise and hides weak peaks.

### Gaps

**A gap of over twenty usual steps, and over 0.25°, parts a scan into *ranges*.** Each range is cleaned and measured by itself, with the whole scan's noise. The charts still draw a line across the gap.

**Limit.** Beside a much finer close-up that has more readings, a survey gives no peaks if its steps are over 0.25°, since each is then a gap.

### Noise

The scan's noise, *σ*, is how much its counts scatter by chance. Some rules also use the noise at one *spot*, which is measured on the readings around it.

- **σ is one figure for the whole scan.** It's measured on the raw counts, so no step can move it.
- **The noise is never put below one photon,** in σ or at any spot, if the scan shows what a photon is written as. That's its smallest count above zero, when over half of its counts are zero and that count stands alone between two zeros at least five times. It's judged once, for the whole scan.

**Limits.**

- Real noise grows with the counts. So at a low threshold false peaks come first where the background is high, and noise gets rows even at the usual one where the background is far above the rest, as at low angles.
- A weak scan in counts per second can still get false peaks if it doesn't show what a photon is written as, such as one with only four lone photons, or with under half of its counts zero.
- A scan that was already smoothed or interpolated fills the table with noise, since its σ comes out far too low.

### Beam dropouts

A *dropout* is the zeros that an instrument writes while its beam is off. A scan's *grain* is the smallest change from one count to the next.

- **Zeros are a dropout if the counts fall to them at once, from well above zero.** Every other count within five readings of them in the export has to be at least 3σ, and at least 15 grains. On each side, the nearest count also has to be at least a tenth of those five's median.
- **A dropout's lines are set aside,** even a single one.
- **Zeros with under five readings between them stand or fall together.** Such a broken run is never a dropout in a scan that's over half zeros.

**Limits.**

- A dropout isn't noticed if it reads anything but zero, fades in or out, or is beside counts of under about 30 photons.
- A calculated pattern whose peaks start abruptly from zero can lose its zeros as one.

### What's proved of the raw scan

**Proved.**

- Each reading is two of the numbers that were read from its own line, from different columns. The scan holds exactly those readings, and the analysis leaves them unchanged.
- Each line that isn't blank is either one reading or is listed once as set aside, with its own number and text. One that's listed as a dropout has a count of zero.
- Ten kept readings always make a scan.
- Neither σ nor the noise at a spot is below a photon that was found.

**Only tested.**

- Turning the text into numbers. That covers decoding the file, finding its lines and columns, and reading decimal marks, units and thousands. The proofs start from the numbers that this gives, so a line that's misread can still give a wrong count, or be set aside and cost a peak.
- Guessing which columns hold the angles and the counts.
- That real readings are kept, and that chatter isn't. That includes deciding which lines are strays, dropouts or repeats.
- Measuring the noise, both σ and at a spot, and finding what one photon is written as.

## 1. Spike removal

This is a Hampel filter, which replaces a reading that's far from its neighbours with their median. A *cut* is a run of neighbouring readings that it lowered.

- **A cut is *suspect* if it may be the top of a real peak.** That's when the raw counts just before and after it are both more than three times the noise at that spot above the median of the raw counts within ten readings. The noise and the median are centred on the cut's highest raw reading (the first, on a tie), and keep within its range. A cut at a range's end isn't suspect.
- **The step warns of suspect cuts,** in place of its other warnings. It counts them, and gives the measured angle of the reading in them that lost most (the lowest, on a tie).

**Limits.**

- It cuts down a peak that's under about two readings wide. At the usual settings that can cost nine tenths of its height or more, or its row.
- The warning is a guess. A spike on a peak can set it off, and a peak that's one reading wide can escape it.
- A spike on a peak's steep flank can be missed, and then adds to its height, or gets a row.

**Proved.** Every cut that's judged suspect is found. If there are any, the step warns of them, and so does the account.

**Only tested.** Judging whether a cut is suspect, and the warning's words and angle.

## 2. Background subtraction

This is the SNIP method, which takes away whatever is broader than its window. It can't know the background near a range's end, so step 7 warns of rows there.

**Limit.** A step in the background is listed as a peak, as when the counting time changes partway through.

## 3. Kα₂ stripping

An X-ray tube gives two close wavelengths, Kα₁ and Kα₂, so each peak has a smaller *twin* at a slightly higher angle. This step takes the twins away by Rachinger's method, given the *ratio* of a twin to its peak. It starts off.

- **Each reading loses the ratio times the step's own result at its *source*,** which is at 2 arcsin(sin θ × λ₁/λ₂), from the measured angle. For this, results below zero count as zero, and are then joined by straight lines, even where one end is the reading itself. A source before its range's first reading uses that reading's result.
- **It uses the tube's Kα₁ and Kα₂.** While it's on, "Cu Kα mean" stands for 1.5406 Å, in the spacings and the standards' known angles too. With a custom wavelength it asks for Kα₂. Unless that's longer than Kα₁, by 1% at most, it takes nothing and says why.
- **While it's off, it warns of rows that look like Kα₂.** Such a row was measured within 0.04° of where another's Kα₂ would fall, and has 25% to 75% of its smoothed height, ends included. The warning counts them and gives the lowest one's measured angle. It goes by the wavelengths that the step would use, and isn't given if the step would take nothing.
- **While it's on, it warns of holes.** A *hole* is three or more neighbouring readings in one range that the step leaves below minus three times the noise, none of which was so before it. The noise is the larger of σ and that at each reading. The warning gives the measured angle of the deepest reading in any hole (the lowest, on a tie).

Step 5 says how peaks are found in a stripped signal.

**Limits.**

- A real peak under a neighbour's Kα₂ can be lost. If the two shared a row, it may be taken for what's left of the twin. Two peaks that share a row without stripping can still share one with it.
- Some of a twin can be left, and then keeps its row. That happens if the ratio is too low, or if spike removal has cut down the peak that it belongs to. Strong, sharp pairs at high angles can leave a row, or a hole, even at the right ratio.
- Both warnings about the scan are guesses. A real peak can look like Kα₂, and a twin that has merged with its peak isn't noticed. A hole doesn't tell whether the scan has no Kα₂, or the ratio or tube is wrong, and a small mistake may dig none.

**Proved.**

- No reading is higher after the step than before it.
- A pair of wavelengths is accepted just when Kα₂ is longer than Kα₁, by 1% at most.
- While it's on, it warns just when it dug a hole or can't use its wavelengths. While it's off, it warns just when it could use them and a row looks like Kα₂. The account has that warning too.

**Only tested.**

- That it takes the right amount. The subtraction at one reading is proved, but not the figures that go into it.
- Where a row's Kα₂ would fall, and the warnings' words and figures.

## 4. Smoothing

This blends each reading with those in its window, by a moving average or by Savitzky–Golay, which fits a parabola to them.

**Savitzky–Golay is capped** at the highest reading in its window, so that it can't make a peak out of a trough's edge.

## 5. Peak finding

A peak's *prominence* is the drop from its top to the shallower of the dips on its two sides. The *chosen gap* is the distance within which two peaks count as one.

- **A peak needs a dip** between it and any taller one, of more than the threshold. A dip that spike removal, stripping or smoothing dug doesn't count.
- **On another peak's flank, the dip also has to be seven times the noise at that spot,** so that a ripple isn't listed as a second peak.
- **A peak leans on an end** if it needs its range's first or last five readings, for its top or for a dip of more than the threshold on either side. Smoothing does little there, so its prominence has to be seven times the raw noise, which is the larger of σ and that at its top.
- **Stripping can't add to a prominence by lifting a top.** Savitzky–Golay builds a hump beside a dip that stripping dug, which would list a sharp peak twice. So a top counts toward its prominence only as far as it's in the raw counts less their background, or would be there without stripping. Its smoothed height is still the stripped, smoothed signal's.
- **A peak that has a row without stripping keeps it, if it still stands out.** Peaks are also found in the stripped signal taken alone, with the dips that stripping dug. The tallest of those within each unstripped row has its prominence measured from that row's height. The exception is a row that was a twin: one whose top lost more to stripping than the ratio times the sum of that peak's height and prominence.

**Limits.**

- Peaks aren't fitted, so a shoulder isn't found.
- The test for ripples is a statistical one, and a rare ripple can pass it.
- One peak can get several rows in five known ways:
  - A wide spike window followed by wide smoothing can build humps on a sharp peak's tails. The page then warns of the damage.
  - With little or no smoothing, noise on a weak, broad peak can clear the threshold more than once.
  - Savitzky–Golay can split a peak in an export of many sweeps whose angles almost coincide.
  - A wide moving average can split the top of a sharp peak that was stripped of a twin it didn't have. The page warns of that damage too.
  - A long stretch of missing readings can split a broad peak. The page warns of that stretch if its lines were set aside.

**Proved.**

- Each row's smoothed height, its height in the table and its prominence are over the threshold. The smoothed height is the cleaned signal at the top. A dip counts toward a prominence only as far as it's in the raw counts, less their background.
- A clear peak is left out only for a row that's within the chosen gap and at least as tall. A peak is *clear* if its smoothed height and prominence are over the threshold, and its prominence is at least seven times the noise that smoothing leaves there, or the raw noise if it leans on an end.
- Each row is more than the chosen gap above all those before it, after the correction too, and no two have the same top.

**Checked on every call.** Before it's rounded, a row's measured angle lies in the stretch around the top that's over half the smoothed height, or else the top's own angle is used. With background subtraction off, that stretch can be the whole range.

**Only tested.**

- That a row is a real peak, and not noise at an end or what's left of a twin. Each step's limits have the known ways to get a false one.
- That two rows aren't one real peak. That's tested for flat, notched and rippled tops, and for a lone peak however far any one step is pushed.
- Which less prominent peaks are dropped as ripples, and judging whether a peak leans on an end.
- That a real peak is still clear after cleaning, which one that's very sharp, or whose top is in a gap, may not be. That a peak keeps its row through stripping.
- That a row's angle is its peak's centre of mass, even where the step changes, and the peak's width.

### Heights before smoothing

Smoothing flattens sharp peaks more than broad ones, which skews their relative heights. So this step has a box, "Take heights before smoothing". It starts clear, is saved with the other settings, and is cleared by the step's Reset. While it's ticked:

- **A row's height is the signal that smoothing was given, at the row's top.** That's the signal after spike removal, background subtraction and stripping, as far as those are on. The top is still the smoothed signal's.
- **If that reading doesn't clear the threshold, the row keeps its smoothed height.** Every reported peak has to clear the threshold, and one reading of a weak peak can be under it, or even below zero.
- **The page, the CSV and the report all give these heights,** under the usual headings.
- **The note under the table and the account both say so,** unless peak finding is off, and name any rows that kept their smoothed heights.
- **Everything else still goes by the smoothed signal:** which peaks are found, their angles and widths, the reference peak, the charts, the rings at the top of the page, the steps' warnings, and the peak that Bragg's law is first worked out for.

**Limits.**

- One reading is noisier than a smoothed one. Wide smoothing can also put the top beside a peak's highest reading, so that the height comes out too low.
- The CSV has no notes, so it doesn't say which kind of height a row has.

**Proved.** With the box clear, a row's height is its smoothed one. Ticked, it follows the first two rules above. Ticking adds or drops no row, and moves no angle, spacing or width. With smoothing off, it changes no height either.

**Only tested.** That the warnings and drawings go by the smoothed heights. The note under the table and in the account, and which rows it names. Saving the box, and Reset.

## 6. Angle correction

An instrument's angles are all off by a small *offset*. A *standard*, such as silicon, is a powder that has a peak at a known angle. This step looks near that angle for the *reference* peak, and takes its offset off every row.

**A new or edited scan starts with the correction off,** since it may not contain the last scan's standard. Its other settings carry over.

**Limits.**

- Nothing checks that the reference really is the standard's peak.
- Choosing another column of the same export leaves the correction on, though that powder may not have the standard.
- The standards' spacings are fixed. For another value, choose a custom peak.

**Proved.** A correction is made just when it's on and a peak is in reach of the known angle. Of those in reach, the one with the greatest smoothed height lands exactly on that angle. Every row moves by the same amount, and no further than the search allows.

**Only tested.** The known angles.

## 7. Peaks and spacings

Bragg's law turns each row's angle into a spacing, at the wavelength λ of the chosen X-ray tube. "Relative (%)" is a row's share of the largest height in the table. Two warnings can go under the table, and in the account too:

- **A stretch of lines that were set aside gets a warning.** That's where lines were set aside between two readings that follow one another in the export, are neighbours in the scan, and are over three usual steps apart. The warning counts the stretches, and gives the measured angles on both sides of the widest (the lowest, on a tie).
- **While background subtraction is on, a row that's too near an end is named.** That's one that was measured less than half the background window from its range's first or last reading, which is 1.5° at the usual settings. It keeps its height, angle and width, though they may be wrong.

**Limits.**

- The warning about ends goes by distance alone, so a sharp peak that it names may well be right.
- A peak whose top is beyond the end has no row, and so no warning. Nor has a real one that leans on an end and is under seven times the noise.
- The tubes' wavelengths are fixed. For another value, choose a custom wavelength.

**Proved.**

- Each row's spacing is λ / (2 sin θ), from its corrected angle and the chosen wavelength. Copper's Kα₁ replaces its mean while stripping is on. A spacing is missing just when the angle is 0° or less, or over 180°.
- The table has one line for each row, in order, with that row's angles, spacing, height, relative height and width.
- There's a warning about ends just when background subtraction is on and a row is judged too near one. The account has both warnings, whenever they're given.

**Only tested.**

- The tubes' wavelengths, and the accuracy of the arithmetic.
- How a height is rounded, and laying the cells out in the CSV and the report.
- Judging whether a row is too near an end, finding the stretches, and the warnings' words and figures.

## Saving, and language

- **One scan of your own is saved** in the browser, with its settings, and all tabs share it. The practice scans have separate settings.
- **The page reads and can write French numbers,** but its words are only in English.

**Limits.**

- There's no undo. Using another export, even a practice scan's, replaces the saved scan after a warning. Escape or Cancel drops any edits in that dialog.
- If the browser's storage is full, the page says so, and a reload brings back the earlier scan, possibly with the later one's settings.
- The custom wavelength and angle often refuse a decimal comma, and take at most six and three decimals. A notice says so, and the old value stays in use.

## Working on it

    stet prove --thorough
    stet test --thorough --scripts
    stet release                    # writes the site to site/dist

The code is in site/src. The plain functions and their claims, which are what's proved, are in rules/. lab.stet and viewport.stet have the state, and views/ draws it. The scans and helpers that tests share are in testing/.

| For | Start in rules/ at | Which leads to |
|-|-|-|
| Reading an export | export.stet | sheet.stet, strays.stet and dropouts.stet |
| Steps 1 to 6 | pipeline.stet | cleaning.stet, crest_and_floor.stet, search.stet and reference.stet |
| What's said beside a step | findings.stet | |
| What's said under the table | remarks.stet | |
| The table and the account | peak_table.stet and account.stet | |

The page uses Stet's look, data_table, dialog, toasts, tooltips, range_slider, uploads and icons. The peak table's sorting is off, since its rows have to stay in order of angle. Two parts that might fit were left out:

- extra/zoomable scales one picture both ways. Here the charts share an angle axis, and each redraws its own heights and labels.
- extra/code_view's field takes over Tab and Enter for indenting code. An export is pasted data, so it gets a plain textarea.
