# Notes

README.md defines the terms that these rules use.

## Rules that must always hold
1. The components are the perpendicular directions in which my table spreads most, widest first.
2. I get the share of variation that I asked for, and no more components than that takes.
3. A constant column is listed by name, and changes nothing about the components, measures or limits. A training row never counts as changing one.
4. The same table gives the same model, signs and limits included, whatever order its rows are in. The same goes for a watch and its good rows.
5. A new row is measured against the training data's centering and scaling, and never changes the model.
6. Rounding alone never gets a row flagged, raises an alarm or makes a suspect. A row that the model can't rebuild is still flagged, and one coarse column never hides a fault in the others. (Coarse means in its last digits. README.md has the limit for a far wider one.)
7. Bad input is refused with a reason. I never get a NaN or an infinity in place of an answer.
8. At most one in N of the good rows that I gave a watch raises an alarm, and a larger N never adds an alarm.
9. Just as many rows are left out as I asked, and none that stays is wilder than one that went, unless they tie. The model is exactly the one that I'd get by deleting them myself.
10. Without scaling, a column that's too narrow to matter never costs me the model of the others.

## Other rules

### Fitting
- Variances and standard deviations are the sample ones, which divide by one less than the number of rows.
- Components that fall short of the requested share by 1e-12 or less count as reaching it, so that rounding doesn't add one. A share of 1 gets no such slack.
- A direction with under 1e-10 of the first one's standard deviation is rounding noise. It's never kept, even for a share of 1, and isn't in `all_shares`. So without scaling, a column that varies by 1 beside one that varies by 1e12 is rebuilt as its mean. It does count in `typical_distance`, however narrow it is, unless rounding in the wide columns swamps the rows' own distances.
- If two components have the same variance, any perpendicular pair in their plane is as right as another. Rounding picks the pair, so the smallest change to a value can give another.
- Weights are from -1 to 1, and `kept_share` is never over 1.
- Weights whose sizes differ by 1e-9 or less tie. Of those that tie with the largest, the first in the table is the one that's positive. Each of the strongest columns is the first, of those not yet named, that ties with the largest that's left.
- A constant column's constant is its mean, or its one value if they're all equal. The comparison for rounding is exact, so 1e15 and 1e15 - 10 are the same. Constant columns, and those that a row changes, are listed in the table's order.
- A table whose columns are all constant gives a model with no components.
- A vanishing column counts as a varying one in every rule but that for wildness, so it can make a table short, or break a tie.
- A table is refused as `spread_out_of_range` exactly when one of these holds. If rows are left out, all three are asked of those that remain, and the first two of the whole table too.
  - A column's standard deviation is over 1.8e308.
  - A vanishing column gets it refused, as README.md says.
  - A kept component's variance isn't from 2.2e-308 to 1.8e308. That only happens without scaling, when its standard deviation isn't from about 1.5e-154 to 1.3e154.
- A short table's rows are held out like this:
  1. Take the varying columns, centered and scaled as the model does it. Sort the rows from low to high by the first column, then by the second, and so on.
  2. Deal them into three groups in turn. Equal rows go together, in one turn, unless there are only two different rows. Then they're dealt one by one.
  3. For each group, center the other two on their own mean, without scaling them again. Take as many of their leading directions as the model kept, or all that aren't noise if there are fewer. Measure how far each of the group's rows is from what that mean and those directions rebuild.
  4. `baseline_distance` is the root mean square of all the rows' distances, or `typical_distance` if that's larger.
- A short table may take five times as long to fit as an ordinary table of its size.

### Leaving rows out
- Columns that are constant or vanish in the whole table don't count toward wildness, and if there are no others, it's 0.
- Rows go one at a time. Those whose wildness is at least 0.999999 of the largest that's left tie, and the lowest of them goes: by the first varying column, then by the second, and so on. If those are all equal, the bits of the whole rows decide, and of identical rows, the first in the table goes.
- Listed rows that tie are in the table's order. So their values only matter when the count splits a tie between different rows.
- The rows that remain are the training rows, and every other rule here that speaks of a fit's table means them. A row that went is scored like any new one.
- A fit's refusals are tried in this order: the whole table, the count, the share, and then the spread. A count that leaves under two rows is `too_few_rows`, with the number that remain. A table that had under two to begin with gives its own size, whatever the count.

### Scoring
- Being extreme doesn't itself make a row poor. But the directions are estimates, so a row far enough along one is flagged, such as 100 standard deviations out after 100 noisy training rows.
- A row is `too_large` to score if its distance overflows, or a centered and scaled value or a coordinate does on the way there. A limit stops at the largest float.
- `poor_rows` and `alarming_rows` list positions in order, or name the first row that they can't measure.

### Explaining and watching
- With n good rows and a rate of one in N, each limit is the k-th largest of their values, counting repeats, where k is (n + 1) / (3N), rounded down.
- A column's *freedom* is 1 minus the sum of its squared weights. With 1e-9 or less, it's rebuilt whole, and its surprise is 0.
- A column's *usual loss* is the largest of:
  - the root mean square of the training rows' losses there, leaving out the directions that are rounding noise;
  - for a short table, the same for its held-out rows;
  - 1e-10 of a centered training row's typical length, times the root of the column's freedom.
- Each suspect is the first in the table, of those not yet named, whose surprise is at least 0.999999 of the largest that's left.
- A row that's `too_large` to score is too large to explain or check, and so is one whose reach overflows. An explanation is also refused if the surprise or the expected value of a suspect that it lists overflows, or that value does while it's centered and scaled. So a count of 0 may succeed where 1 doesn't. A watch refuses a row whose largest surprise overflows.
- A watch's refusals are tried in this order: N, the number of good rows, and then each row. A row that can't be measured is refused for that, even if it changes a constant too.
- A common offset at most triples the time to make a watch, or to check or explain a row.

### Rounding
The allowances have two ingredients, which are in the distance's units, and leave out constant columns. A row's *noise* is 1e-10 of a centered training row's typical length (the root mean square), plus 1e-10 of the centered row's. Its *last digits* are a change in each value of 4.4e-16 of itself.
- The training rows' last digits tilt each component, by 2.2e-16 of a column's mean over the component's standard deviation, up to a thousandth. Multiply each coordinate by that tilt, and take the length of those. Where that's more than the value's own change, it takes its place, except for reach.
- The allowance in distance is the noise, plus what the last digits could add in the direction that the row is off. A score's limit is at least that, and a row is over in distance if it's still over once that's taken off.
- A loss counts as 0 if it's within the noise times the root of the column's freedom, plus what the last digits could add to that loss. That's exact for the column's own digits, and for those of the 16 columns whose means have the coarsest, in the distance's units. For all the rest together, it's the smaller of two bounds, which are never too low:
  - Over the components, add up the size of the column's weight times the most that those digits could add to the coordinate.
  - With f for the column's freedom, multiply the length of those digits by the root of f(1 - f).
- A row is over in surprise if some column still is once twice its allowance is taken off its loss. That's once for this row, and once for a good row whose loss counted as 0.
- It's over in reach if it still is once each coordinate is moved toward 0 by 1e-10 of itself and of its component's standard deviation, a thousandth of the noise, and what the last digits could add to it.
