# Reviews

## 2027-01-06, at cebb6a7

**No bug found.** Some answers that follow the written rules could still hurt a user, and are listed below for the owner.

### What was tried
All of it went through a caller that isn't committed.
- 6,000 drawn tables, against a 60-digit reference: the rows that go, constants, components, shares, coordinates, rebuilt rows, distances and expected values. They had ties, chains of near ties, timestamps, columns from 1e-100 to 1e100, glitches up to the largest float, and counts that leave as few as two rows. Shuffling the rows, or deleting the listed ones by hand, changed no digit of a model or its watch.
- Matrices that are hard to decompose, of up to 500 by 500: identity, Hadamard, Hilbert, circulant and rank one. Also 12 rows of 50,000 columns, and 500,000 tied rows with counts from 0 to 499,998. No fit took a second.
- Watches of one in 100, on 20 sensors with a timestamp, a total or a copy in kelvins. They raised 0 to 10 false alarms in 1,000 new rows.
- README.md's examples in a new program, a negative count, and gaps that README.md and NOTES.md name.

### For the owner to decide
The worst are first. The *slab* is the 40 rows (x, y, z) with x each of ±4, ±8, ±12, ±16 and ±20, y each of ±1, and z each of ±0.1. The *sensors* are 500 rows of 20 columns, drawn from three factors and a noise of 0.2. Their watch has 599 good rows and an N of 100, and a *broken* row has 2 added to column 2. Fits are for a share of 0.95 without scaling, unless it says otherwise.

1. **Glitches among a watch's good rows blind it, without warning.** They come from the same logger as the training rows, but only a fit can leave rows out. With 9999 in two of the sensors' good rows, the watch catches 0 of 200 broken rows, down from 200. Likewise, watch the slab's model with the slab plus (0, 9999, 0) and an N of 10, and (0, 5000, 0) raises no alarm. Should `watch` take a count too, or README.md say to clean those rows?
2. **A glitch that's frequent hides itself.** Add 14 rows of (0, 9999, 0) to the slab, with a count of 14. Eight good rows go and eight glitches stay, so the component is along y. With 13 of each, it works. With 75 glitches in the sensors' column 2 and a count of 75, 45 stayed, and the watch caught 0 of 200. README.md doesn't warn of this. Should wildness use medians?
3. **A huge glitch hides even a 9999,** as README.md warns. With 3.4e38 and 9999 in the sensors' column 2, a count of 100 still keeps the 9999, and the watch catches 0 of 200.
4. **Without scaling, a timestamp in nanoseconds hides the other columns.** Fit the 100 rows (1.7e18 + i × 1e12, 21 and 19 in turn). The row (1.7e18 + 5e13, 2000) has a distance of 1,980, where 1 is typical. It isn't poor, has no suspect and raises no alarm, because the allowance for rounding is 2,937. Even a share of 1 rebuilds 21 as 20.03. NOTES.md allows both, though they strain its rules 6 and 2. With scaling, the watch catches the row. Should such a table be refused?
5. **Leaving rows out can remove a rare but good state.** Give the slab a fourth column that's 1 in row 7, and 0 elsewhere. A count of 1 takes row 7, and makes that column constant. Any row with a 1 then changes a constant, and `watch` refuses good rows that include one. Should README.md warn of on/off columns?
6. **A tie that the count splits doesn't go in the table's order, as the ticket asked.** Add (0, 50, 0) and then (0, -50, 0) to the slab. A count of 1 lists row 41, where the ticket gives 40. This is the open question in NOTES.md.
7. **A short table's score can be wrong for nearly every row,** in the places that README.md names. These tables have 100 columns, and each was tried on 200 new rows.
   - Five rows, each listed three times with differences of 1e-6, for a share of 1: every good row is flagged. With exact copies, none is.
   - 100 rows, for a share of 1: only 15 rows with ten times the noise are flagged.
   - 30 rows with one 9999: no such noisy row is flagged. Without the 9999, all are.
8. **A column that's 0 but for rounding counts as real,** as README.md warns, and now helps to choose which rows go. Giving the sensors a column of (a + b) - a - b changed 4 of the 10 rows that went, and with scaling it added a component.
9. **Too large a count gets a confusing message.** The slab's 40 rows with a count of 39 give "it takes at least 2 rows to measure variation, but the table has 1".

## 2027-01-06, a second review, at f66b1b1

**Three bugs found.** Two take minutes where seconds would do, and one is a wrong number that changed no verdict.

### Bugs
1. **`watch`, `check` and `explain` get over 80 times slower on a wide table of large, close values, such as Unix times.**
   - Input: 600 rows of 5,000 clocks with a millisecond of jitter. With `rng = random.new(1)`, each value in row i is `1.7e9 + F64(i % 300) + 0.001 * rng.normal()`. Fit the first 300 rows for a share of 1 without scaling, watch with the next 299 and an N of 100, and check and explain the last.
   - Right: a watch in about 3 seconds. That's what it takes without the 1.7e9, also with 299 components. README.md says that a check takes four to six times as long as a score, and scoring all 299 rows takes under a second either way.
   - Seen: **the watch took 431 seconds.** One `check` took 1.2 seconds, which is about 500 scores, and one `explain` took 1.3. With a jitter of 0.0001, the run was stopped after 19 minutes.
   - It doesn't take a share of 1. Draw 50 rows of 20,000 columns from three factors and a noise of 1, multiply by 1e-5, and fit for 0.95. `explain` of a new row took 0.011 seconds, and with 1.7e9 added to every value, 10.9.
2. **Ranking all of a very wide table's columns takes minutes.**
   - Input: fit 12 rows of 500,000 standard normal columns, as wide as a genetic array, for a share of 0.9. Call `strongest_columns(0, 500_000)`.
   - Right: about a second. The fit takes 1.3 seconds, and `explain` ranks the same columns in 0.6.
   - Seen: **142 seconds.** README.md does say how this time grows, but its largest example is a few seconds.
3. **`typical_distance` is 0 when every training row is 0.5 away.**
   - Input: the 20 rows (x, y), with x each of ±1e19 and y each of 0 and 1, five times over. Fit for 0.95 without scaling.
   - Right: 0.5. README.md defines it as the root mean square of the rows' distances, `score` gives each of those as 0.5, and NOTES.md says that a direction dropped as noise "does count in `typical_distance`". With ±1e17, it's 0.5.
   - Seen: `typical_distance` and `baseline_distance` are both 0. They're also 0, in place of 0.99, for 100 random 64-bit ids beside a reading with a noise of 1. The allowance for rounding is far larger, so no row was wrongly flagged.

### What was tried
All of it went through optimized callers that aren't committed. It's aimed at what the first review left out.
- About 3,570 drawn tables against a 60-digit reference, for held-out baselines, reach, surprises, which columns are suspects, expected values and a watch's limits. They had copies, totals, offsets, ties and faults of up to 1e20. All agreed to 1e-4, but for some surprises and expected values in a few tables. In the three that were looked at, a share of 1 kept a component about 1e-8 as wide as the first, or narrower, and the worst difference was 4%.
- 100,000 small tables of awkward numbers, from 5e-324 to the largest float, through fitting, scoring, rebuilding, explaining and watching. None gave a panic, a NaN, an infinity, too small a share or components that weren't perpendicular.
- False alarms on heavy tails, counts and on/off columns, and on each side of the line between short and long tables.
- Times on banded, graded, sparse and Kahan matrices of 600 by 600, and on ones full of subnormal numbers. None was much slower than noise.
- `stet release`, one watch shared by many tasks, and names that are empty, hold a quote or a line break, or only look alike.

### For the owner to decide
These follow README.md and NOTES.md, but could hurt a user. The worst are first. Fits and the *slab* are as in the first review.

1. **One vanishing column gets an ordinary table refused, even without scaling.** Take 50 simulated peaks over 60 channels, where channel c of row i is exp(-(c - 10 - i/10)² / 2). Every value is from 0 to 1, but the fit says "the table's spread is too large or too small for 64-bit floats", and names no column. Channel 53 never goes above 6.2e-316, and without it, the fit keeps three components. Should such a column be accepted, or at least named?
2. **When just one direction is left out, the first suspect doesn't depend on which column broke.** Fit the 100 rows (x, y, x + y), for x and y from 0 to 9. Break the total of (4, 5, 9) to give (4, 5, 30), or its y to give (4, 26, 9). Both times all three columns tie, and x is blamed first. The data can't tell them apart, but a caller who asks for one suspect, as the demo does, never sees the tie. Should README.md warn of it?
3. **A column that seldom moves can blind a scaled watch, with no glitch anywhere.** Give 200 drawn sensors one more column, such as rainfall, that's 0.01 in one of the 500 training rows and 0 in the rest. If two of the 599 good rows have 0.01 there too, a watch of one in 100 catches 2 of 200 broken rows, down from 200. Without scaling, it catches 188.
4. **A model that keeps a component for every column scores any size of fault as good.** That can happen at 0.95. With scaling, the slab keeps all three, and (9999, 9999, 9999) isn't poor. README.md only says that a score misses a row far out along a component. Should it say that such a model needs a watch?
5. **One extreme glitch loses a whole batch's alarms.** Watch the slab's model with the slab and an N of 2. For (0, 50, 0) and (0, 0, 1.7976931348623157e308), which some programs write for "no data", `alarming_rows` fails as too large, and lists neither. Should a row that's too large count as an alarm?
6. **A score flags a row for rounding that a watch allows for.** Fit the 30 rows (1.7e9 + t, 1.7e9 + 1.1t), for t from 0 to 2.9 in tenths. The row on that line at t = 600 is poor, at 2.1e-6 against a limit of 1.2e-6, though it has no suspect and a watch finds it over in reach alone. NOTES.md lets a far row be flagged, but its rule 6 says that rounding alone never does it, and here there's no other noise.
7. **The expected value of a column that's unrelated to the others can be far outside its range.** Add one with a mean of 0 and a standard deviation of 2 to the first review's sensors, and add 9999 to it in 200 new rows. It's rightly blamed each time, but in half of the rows it "should have read" more than 12 in size. Should README.md warn against filling in readings this way?
