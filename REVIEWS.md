# Reviews

## 2027-01-06, at cebb6a7

**No bug found.** Some answers that follow the written rules could still hurt a user, and are listed below for the owner.

### What was tried
All of it went through a caller that isn't committed.
- 6,000 drawn tables, against a 60-digit reference: the rows that go, constants, components, shares, coordinates, rebuilt rows, distances and expected values. They had ties, chains of near ties, timestamps, columns from 1e-100 to 1e100, glitches up to the largest float, and counts that leave as few as two rows. Shuffling the rows, or deleting the listed ones by hand, changed no digit of a model or its watch.
- Matrices that are hard to decompose, of up to 500 by 500: identity, Hadamard, Hilbert, circulant and rank one. Also 12 rows of 50,000 columns, and 500,000 tied rows with counts from 0 to 499,998. No fit took a second.
- Watches of one in 100, on 20 sensors with a timestamp, a total or a copy in kelvins. They raised 0 to 10 false alarms in 1,000 new rows.
- README.md's examples in a new program, a negative count, and gaps that README.md and NOTES.md name.

### For the owner to decide
The worst are first. The *slab* is the 40 rows (x, y, z) with x each of ±4, ±8, ±12, ±16 and ±20, y each of ±1, and z each of ±0.1. The *sensors* are 500 rows of 20 columns, drawn from three factors and a noise of 0.2. Their watch has 599 good rows and an N of 100, and a *broken* row has 2 added to column 2. Fits are for a share of 0.95 without scaling, unless it says otherwise.

1. **Glitches among a watch's good rows blind it, without warning.** They come from the same logger as the training rows, but only a fit can leave rows out. With 9999 in two of the sensors' good rows, the watch catches 0 of 200 broken rows, down from 200. Likewise, watch the slab's model with the slab plus (0, 9999, 0) and an N of 10, and (0, 5000, 0) raises no alarm. Should `watch` take a count too, or README.md say to clean those rows?
2. **A glitch that's frequent hides itself.** Add 14 rows of (0, 9999, 0) to the slab, with a count of 14. Eight good rows go and eight glitches stay, so the component is along y. With 13 of each, it works. With 75 glitches in the sensors' column 2 and a count of 75, 45 stayed, and the watch caught 0 of 200. README.md doesn't warn of this. Should wildness use medians?
3. **A huge glitch hides even a 9999,** as README.md warns. With 3.4e38 and 9999 in the sensors' column 2, a count of 100 still keeps the 9999, and the watch catches 0 of 200.
4. **Without scaling, a timestamp in nanoseconds hides the other columns.** Fit the 100 rows (1.7e18 + i × 1e12, 21 and 19 in turn). The row (1.7e18 + 5e13, 2000) has a distance of 1,980, where 1 is typical. It isn't poor, has no suspect and raises no alarm, because the allowance for rounding is 2,937. Even a share of 1 rebuilds 21 as 20.03. NOTES.md allows both, though they strain its rules 6 and 2. With scaling, the watch catches the row. Should such a table be refused?
5. **Leaving rows out can remove a rare but good state.** Give the slab a fourth column that's 1 in row 7, and 0 elsewhere. A count of 1 takes row 7, and makes that column constant. Any row with a 1 then changes a constant, and `watch` refuses good rows that include one. Should README.md warn of on/off columns?
6. **A tie that the count splits doesn't go in the table's order, as the ticket asked.** Add (0, 50, 0) and then (0, -50, 0) to the slab. A count of 1 lists row 41, where the ticket gives 40. This is the open question in NOTES.md.
7. **A short table's score can be wrong for nearly every row,** in the places that README.md names. These tables have 100 columns, and each was tried on 200 new rows.
   - Five rows, each listed three times with differences of 1e-6, for a share of 1: every good row is flagged. With exact copies, none is.
   - 100 rows, for a share of 1: only 15 rows with ten times the noise are flagged.
   - 30 rows with one 9999: no such noisy row is flagged. Without the 9999, all are.
8. **A column that's 0 but for rounding counts as real,** as README.md warns, and now helps to choose which rows go. Giving the sensors a column of (a + b) - a - b changed 4 of the 10 rows that went, and with scaling it added a component.
9. **Too large a count gets a confusing message.** The slab's 40 rows with a count of 39 give "it takes at least 2 rows to measure variation, but the table has 1".
