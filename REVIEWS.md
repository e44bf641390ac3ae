# Reviews

Each review describes the page as it was then. Those of its findings that still hold are under "Limits" in README.md.

## 2027-01-08, at 8c13990

I tried the built page in Chromium: about 100 exports with odd formats, chatter, gaps and dropouts; a French browser; two tabs; full storage; and 3.7 MB of readings, which took about 20 s to import and 3 to 7 s for each change. On 70 drawn scans with drawn settings (3,793 rows), the order, gap, threshold, spacings, relative heights, the heights' box and switching back all held. A lone peak in counting noise was never lost or listed twice, in 3,240 runs of the rules with the usual controls.

Below, the *test scan* has 1001 readings from 25.00° to 45.00° by 0.02°, whose counts go 100, 104, 100 and so on. It has a peak of 8000 at 28.50° and one of 600 at 40.00°, both 0.3° wide. A peak of height h and width w at c adds h × 0.5^((2 × (2θ − c) / w)²), and the total is rounded. Settings are the usual ones. Written plainly, as `28.50 8104`, it gives two rows: 28.500° with a height of 7962, and 40.000° with 597 (7.5%).

### Bugs, worst first

1. **A CSV with some quoted cells loses its strongest peak, or has its raw counts altered.** These are valid CSV, as a spreadsheet writes it. Each should give the two rows above, from the counts as written, since SPEC.md says that raw counts are never altered.
   - *Input:* the test scan with row numbers, and counts of 1000 or more grouped and quoted: `1,25.00,100` … `176,28.50,"8,104"`. *Seen:* those 27 lines are set aside as "Not a reading". The table has one row, 40.000° at 100.0%, and no step warns.
   - *Input:* a French angle, the count and its error: `"28,50",8104,90`. *Seen:* no line is set aside, but the third column becomes the count's decimals, so the raw count at 28.5° is shown as 8105.
   - *Input:* the same with the counts last: `"28,50",2,8104`. *Seen:* no choice of columns is offered, and that raw count is 2.81. There are four rows, with false ones at 28.195° and 28.805°, and no warning.
   - *Input:* `28.50,8104,"OK"` on every line. *Seen:* refused, with 0 readings.

2. **A grouped count with a unit after it isn't read, so the strongest peak vanishes.**
   - *Input:* the test scan as `25,00;100 cps` … `28,50;8 104 cps`, with a semicolon or a tab.
   - *Right:* the two rows above. README.md allows a word after a count. Both `28,50;8104 cps` and `28,50;8 104` give those rows.
   - *Seen:* the 27 lines with counts of 1000 or more are set aside as "Not a reading". The table has one row, 40.000° at 100.0%, and no step warns.

3. **A few readings of zero, as when the beam drops out, list one peak twice or make up peaks.** No step warns in any of these.
   - *Input:* the test scan with the four counts from 39.98° to 40.04° set to 0. *Right:* at most one row for that peak. SPEC.md says that no peak is listed twice, and this isn't one of README.md's four exceptions. *Seen:* rows at 39.904° (486) and 40.114° (430). Three zeros give one row.
   - *Input:* the four counts from 35.00° to 35.06° set to 0. *Right:* the two rows above, since the raw counts never rise near there. *Seen:* extra rows at 34.533° and 35.527°, each 15.2 high.
   - *Input:* every count from 43.00° on set to 0, as in a scan that was stopped early. *Right:* the same two rows. *Seen:* an extra row at 42.666°, 86.8 high, which is six times the threshold.

4. **A status line before every reading is taken for the scan.** README.md says that a number with a unit isn't an angle, unless most lines have that unit. Here just half do, so each should give the two rows above. Both work if the status line comes after its reading.
   - *Input:* the test scan as `25.00, 100`, with the elapsed time before each reading: `0.0 s, 40 kV`, `0.1 s, 40 kV` and so on. *Seen:* "1801 readings, from 0° to 100°", among them every status line, as 40 counts. They push out 201 real readings, so the raw count at 28.5° is 40. There are false rows at 25.465° and 44.532°, and the real widths fall from 0.30° to 0.24° and 0.23°. The only warning is that spikes are too common.
   - *Input:* the test scan as `25.00, 100, 1`, with `40 kV, 30 mA` before each reading. *Seen:* refused, with "Found 1 reading".

5. **A second powder from the same export inherits the first one's angle correction.**
   - *Input:* the test scan with a third column for another powder, which has the same base, and peaks 0.3° wide of 1500 at 28.20° and 900 at 33.00°. Use it, and switch on angle correction. Then press "View the export", set "Counts are in" to column 3, and use that.
   - *Right:* rows at 28.200° and 33.000°. README.md says that a new or edited scan starts with the correction off, since it may not contain the last one's standard.
   - *Seen:* the correction stays on, and takes the 28.200° peak for silicon. The rows are at 28.442° and 33.242°, so the second has d = 2.6930 Å and not 2.7122 Å. No step warns.

### For the owner to decide

These follow README.md's own rules and limits, but could hurt a student.

- **The heights' box departs from its ticket.** A row whose unsmoothed reading is under the threshold keeps its smoothed height, as the practice salt's Silicon (400) does at 2σ. The page and the report say so. The CSV mixes the two kinds of height with no mark.
- **A peak whose top is missing vanishes with no warning.** Write `OVERFLOW` for the test scan's counts of 1000 or more. Those lines are listed, the gap parts the scan, and the table has only 40.000°, at 100.0%. Grouped counts with a fraction, as in `28,50 8 104,5`, do the same.
- **Two formats give wrong counts with no warning.** With 1000 added to every count and written as `28,50 9 104`, that raw count is 9, and the 40° peak is lost. Written as `40,00;700.000`, the 40° peak's height is 596983, and the 28.5° peak is lost.
- **A survey is dropped if a much finer close-up has more readings.** Take the same peaks from 25° to 45° by 0.1°, and then from 28° to 29° by 0.004°. Every line of the survey is set aside as a stray, and the 40° peak is lost.
- **Two scans in one export are merged if their angles differ.** Follow the test scan with another powder from 25.01° by 0.02°, with 500 more background and a peak of 900 at 33°. No reading is set aside, σ goes from 4.84 to 605, and only the 28.5° peak is left.
- **A line that looks like a reading replaces the real one.** With `28.50 45` just before `28.50 8104`, the raw count is 45.
- **Spike removal can take a sharp peak.** One of 2000, 0.08° wide, is listed at 22.2 in steps of 0.05°, and is lost in steps of 0.1°. The step does warn.
- **A decimal comma is often refused in the custom wavelength and angle,** though README.md says that the page reads French numbers. An English browser refuses `1,5418` and `28,2`, and even a French one refuses `1,789` and `28,442`. A notice says so, and the old value stays in use.

## 2027-01-08, second review, at 53ae685

The code is the same as above, so those five bugs stand. I tried the built page in Chromium where that review didn't look: stripping on overlapping peaks, peaks at a scan's ends, uneven backgrounds, spikes on flanks, calculated and already processed scans, padded and ragged columns, and the page's controls. The *test scan* is the one above, and settings are the usual ones.

I found nothing wrong in made-up RAS, UXD and RRUFF exports, calculated patterns with no noise, the background window's warning on the gold, the table's pages, zooming, the downloads, or the step controls after a reload and after Back. Dropped binary, empty and cut-short files broke nothing, and I saw no panic. No real instrument's export has been tried.

### Bugs, worst first

6. **Stripping turns two clear peaks into one row, at an angle where there's no peak.** No step warns.
   - *Input:* the test scan's base, with three peaks and their copper twins, all 0.3° wide: 6000 at 28.10° and 3000 at 28.171°; 8000 at 28.50° and 4000 at 28.572°; 600 at 40.00° and 300 at 40.103°. Switch stripping on.
   - *Right:* three rows. The same scan without twins gives 28.107° (6025), 28.496° (8002) and 40.000°, and with stripping off this one has three rows too. The page's own cleaned signal is 6028 at 28.10°, 4040 at 28.28° and 8005 at 28.50°. README.md allows losing a peak that's under a neighbour's Kα₂, but this one is 0.4° *below* its neighbour, on the side that has no twin.
   - *Seen:* two rows. The first is at 28.379°, 8005 high and 0.67° wide, with d = 3.1424 Å, where the two peaks have 3.1722 and 3.1298 Å. The chart fills both peaks in as reported, so the lost one isn't under "Taken away" either. With the correction on, that row is taken for silicon, and the 40° row moves to 40.063°, where it should be at about 39.95°. Counting noise doesn't change the result.
   - *Also:* with 1000 at 28.00° and 500 at 28.07° in place of the first pair, that peak has a row with stripping off, and none with it on.

7. **A peak near either end of a scan, or beside a gap, gets a wrong height, angle and width.** No step warns, and README.md names no such limit.
   - *Input:* the test scan from 28.40° on, so that it starts five readings before the strong peak's top.
   - *Right:* about 28.500° and 7962, with the 40° peak at 7.5%, and a blank width, as the note under the table says. The readings at the top haven't changed. With background subtraction off, the page does give 28.499°, 8064 and a blank width.
   - *Seen:* 28.524°, 3157 high and 0.18° wide, with the 40° peak at 18.9%. With the correction on, the 40° row is at 39.918°, where the whole scan gives 39.942°.
   - *Also:* stopping the scan at 28.60°, or leaving out 28.62° to 29.08°, gives 28.476° and 3157. Stopping it at 28.50°, where the raw counts are still rising, gives a row at 28.439°, 678 high. With peaks of 4000 at 28.50° and 8000 at 44.90°, the weaker is listed at 100.0% and the stronger at 79.3%.

8. **A blank cell in a column that isn't used costs the whole reading.** This is how a spreadsheet holds two powders that were scanned over different ranges.
   - *Input:* the test scan as `25.00,100,100`, whose third column is another powder's counts. That column is blank after 30.00°, as in `30.02,104,`.
   - *Right:* the test scan's two rows, since its own two columns are complete.
   - *Seen:* the 251 lines up to 30.00° are set aside, and no choice of columns is offered. The table has only 40.000°, at 100.0%, and no step warns. If the third column ends at 38.00°, the 350 lines after that are set aside as "Wrong number of columns", and the 40° peak is lost. Two pairs of angle and count side by side, with tabs, do the same.

9. **The strongest peak vanishes if its lines are spaced differently from the rest.** Each of these should give the test scan's two rows.
   - *Input:* a CSV with row numbers and padded cells, written by `%4d,%6.2f,%4d`: `   1, 25.00, 100` … ` 176, 28.50,8104`. *Seen:* the 27 lines whose counts fill their cell are set aside as "Not a reading". The table has only 40.000°, at 100.0%, and no step warns. With the counts padded to five places, it's right.
   - *Input:* `28.50 8104`, a tab and `OVER`, on the lines with counts of 1000 or more. README.md allows a word after a count, and a space in place of that tab works. *Seen:* the same 27 lines are set aside, with the same table.
   - *Input:* a padded CSV with each count's error, written by `%6.2f,%5d,%2d`: ` 28.50, 8104,90`. *Seen:* refused, with 0 readings.

10. **A step in the background is listed as a peak,** as when the counting time changes partway through a scan. This is like bug 3, but has no zeros and no dip.
    - *Input:* the test scan with 100 added to every count from 35.00° on.
    - *Right:* its two rows, since the counts never come down again there. That's what it gives with background subtraction off.
    - *Seen:* a third row at 35.455°, 87.7 high and 1.35° wide, which is six times the threshold. No step warns. A step of only 30 gives a row too, and so does a step down.

### For the owner to decide

README.md names these gaps, or some of each:

- **Stripping loses peaks with no warning, as "Limits" says.** In bug 6's scan, put 3000 at 28.95° and 1500 at 29.023° in place of the first pair, and that peak has no row. Or leave that pair out, add 1900 to every count and switch background subtraction off, and the 40° peak has none.
- **Stripping at the right ratio can leave a twin's row,** which "Limits" blames only on a low ratio or spike removal. I drew eight noisy scans of four copper doublets from 88° to 114°, each 20,000 high and 0.1° wide. Five had a fifth row, and six warned of a hole, though the ratio and the tube were right.
- **Low angles get false peaks at the usual threshold.** With counting noise on a background that falls from 20,000 at 5° to 50, a drawn scan had five false rows below 10°, at up to 16% of its strongest peak. No step warned.
- **A weak scan in counts per second gets false peaks if under half of it is zeros.** I wrote each photon as 10, with a mean of 2 photons up to 35° and 0.2 after. σ came out as 1.00, and one real peak gave 15 rows.

It doesn't name these:

- **A scan that was already smoothed or interpolated fills the table with noise.** Average each three neighbouring counts of the practice salt's export, and σ falls from 14.5 to 4.04, and its 10 rows become 48. Put a midpoint between each two readings instead, and σ is 0.500, with 217 rows. The warnings are about spikes and Kα₂, and none points to the noise.
- **A spike on a peak's flank is missed.** Add 5000 to the test scan at 28.44°, and the step says "Found no spikes", with that row at 28.490° and 8670. Add it at 28.24° with smoothing off, and it gets its own row, at 74.9%.
- **Two columns with the counts first can't be swapped.** The test scan as `8104 28.50` is accepted as "10 readings, from 100° to 179°", with no choice of columns.
- **A wavelength with seven decimals is refused,** such as copper's 1.5405929, and so is a custom angle with four. The notice says only "This isn't valid", and the old value stays in use.
