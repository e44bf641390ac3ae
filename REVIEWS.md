# Reviews

## 2027-01-08, at 8c13990

I tried the built page in Chromium: about 100 exports with odd formats, chatter, gaps and dropouts; a French browser; two tabs; full storage; and 3.7 MB of readings, which took about 20 s to import and 3 to 7 s for each change. On 70 drawn scans with drawn settings (3,793 rows), the order, gap, threshold, spacings, relative heights, the heights' box and switching back all held. A lone peak in counting noise was never lost or listed twice, in 3,240 runs of the rules with the usual controls.

Below, the *test scan* has 1001 readings from 25.00° to 45.00° by 0.02°, whose counts go 100, 104, 100 and so on. It has a peak of 8000 at 28.50° and one of 600 at 40.00°, both 0.3° wide. A peak of height h and width w at c adds h × 0.5^((2 × (2θ − c) / w)²), and the total is rounded. Settings are the usual ones. Written plainly, as `28.50 8104`, it gives two rows: 28.500° with a height of 7962, and 40.000° with 597 (7.5%).

### Bugs, worst first

1. **A CSV with some quoted cells loses its strongest peak, or has its raw counts altered.** These are valid CSV, as a spreadsheet writes it. Each should give the two rows above, from the counts as written, since SPEC.md says that raw counts are never altered.
   - *Input:* the test scan with row numbers, and counts of 1000 or more grouped and quoted: `1,25.00,100` … `176,28.50,"8,104"`. *Seen:* those 27 lines are set aside as "Not a reading". The table has one row, 40.000° at 100.0%, and no step warns.
   - *Input:* a French angle, the count and its error: `"28,50",8104,90`. *Seen:* no line is set aside, but the third column becomes the count's decimals, so the raw count at 28.5° is shown as 8105.
   - *Input:* the same with the counts last: `"28,50",2,8104`. *Seen:* no choice of columns is offered, and that raw count is 2.81. There are four rows, with false ones at 28.195° and 28.805°, and no warning.
   - *Input:* `28.50,8104,"OK"` on every line. *Seen:* refused, with 0 readings.

2. **A grouped count with a unit after it isn't read, so the strongest peak vanishes.**
   - *Input:* the test scan as `25,00;100 cps` … `28,50;8 104 cps`, with a semicolon or a tab.
   - *Right:* the two rows above. README.md allows a word after a count. Both `28,50;8104 cps` and `28,50;8 104` give those rows.
   - *Seen:* the 27 lines with counts of 1000 or more are set aside as "Not a reading". The table has one row, 40.000° at 100.0%, and no step warns.

3. **A few readings of zero, as when the beam drops out, list one peak twice or make up peaks.** No step warns in any of these.
   - *Input:* the test scan with the four counts from 39.98° to 40.04° set to 0. *Right:* at most one row for that peak. SPEC.md says that no peak is listed twice, and this isn't one of README.md's four exceptions. *Seen:* rows at 39.904° (486) and 40.114° (430). Three zeros give one row.
   - *Input:* the four counts from 35.00° to 35.06° set to 0. *Right:* the two rows above, since the raw counts never rise near there. *Seen:* extra rows at 34.533° and 35.527°, each 15.2 high.
   - *Input:* every count from 43.00° on set to 0, as in a scan that was stopped early. *Right:* the same two rows. *Seen:* an extra row at 42.666°, 86.8 high, which is six times the threshold.

4. **A status line before every reading is taken for the scan.** README.md says that a number with a unit isn't an angle, unless most lines have that unit. Here just half do, so each should give the two rows above. Both work if the status line comes after its reading.
   - *Input:* the test scan as `25.00, 100`, with the elapsed time before each reading: `0.0 s, 40 kV`, `0.1 s, 40 kV` and so on. *Seen:* "1801 readings, from 0° to 100°", among them every status line, as 40 counts. They push out 201 real readings, so the raw count at 28.5° is 40. There are false rows at 25.465° and 44.532°, and the real widths fall from 0.30° to 0.24° and 0.23°. The only warning is that spikes are too common.
   - *Input:* the test scan as `25.00, 100, 1`, with `40 kV, 30 mA` before each reading. *Seen:* refused, with "Found 1 reading".

5. **A second powder from the same export inherits the first one's angle correction.**
   - *Input:* the test scan with a third column for another powder, which has the same base, and peaks 0.3° wide of 1500 at 28.20° and 900 at 33.00°. Use it, and switch on angle correction. Then press "View the export", set "Counts are in" to column 3, and use that.
   - *Right:* rows at 28.200° and 33.000°. README.md says that a new or edited scan starts with the correction off, since it may not contain the last one's standard.
   - *Seen:* the correction stays on, and takes the 28.200° peak for silicon. The rows are at 28.442° and 33.242°, so the second has d = 2.6930 Å and not 2.7122 Å. No step warns.

### For the owner to decide

These follow README.md's own rules and limits, but could hurt a student.

- **The heights' box departs from its ticket.** A row whose unsmoothed reading is under the threshold keeps its smoothed height, as the practice salt's Silicon (400) does at 2σ. The page and the report say so. The CSV mixes the two kinds of height with no mark.
- **A peak whose top is missing vanishes with no warning.** Write `OVERFLOW` for the test scan's counts of 1000 or more. Those lines are listed, the gap parts the scan, and the table has only 40.000°, at 100.0%. Grouped counts with a fraction, as in `28,50 8 104,5`, do the same.
- **Two formats give wrong counts with no warning.** With 1000 added to every count and written as `28,50 9 104`, that raw count is 9, and the 40° peak is lost. Written as `40,00;700.000`, the 40° peak's height is 596983, and the 28.5° peak is lost.
- **A survey is dropped if a much finer close-up has more readings.** Take the same peaks from 25° to 45° by 0.1°, and then from 28° to 29° by 0.004°. Every line of the survey is set aside as a stray, and the 40° peak is lost.
- **Two scans in one export are merged if their angles differ.** Follow the test scan with another powder from 25.01° by 0.02°, with 500 more background and a peak of 900 at 33°. No reading is set aside, σ goes from 4.84 to 605, and only the 28.5° peak is left.
- **A line that looks like a reading replaces the real one.** With `28.50 45` just before `28.50 8104`, the raw count is 45.
- **Spike removal can take a sharp peak.** One of 2000, 0.08° wide, is listed at 22.2 in steps of 0.05°, and is lost in steps of 0.1°. The step does warn.
- **A decimal comma is often refused in the custom wavelength and angle,** though README.md says that the page reads French numbers. An English browser refuses `1,5418` and `28,2`, and even a French one refuses `1,789` and `28,442`. A notice says so, and the old value stays in use.
