# Notes

## Open questions about the spec
- **Is a short table's "five times as long" measured against that very table, or an ordinary one of its size?** We take it to be an ordinary one, and those took up to 4.4 times as long. But a table whose columns are exactly unrelated, as in a designed experiment, is unusually quick to decompose, and isn't once rows are held out. One of 512 by 300 went from 0.02 to 0.26 seconds, where a noisy one of 600 by 300 went from 0.12 to 0.45.

## Rules that must always hold
1. The components are the perpendicular directions in which my table spreads most, widest first.
2. I get the share of variation that I asked for, and no more components than that takes.
3. A constant column is listed by name, and changes nothing about the components, distances or limits. A training row never counts as changing one.
4. The same table gives the same model, signs and limits included, whatever order its rows are in.
5. A new row is measured against the training data's centering and scaling, and never changes the model.
6. A row that the model can't rebuild is flagged, and rounding alone never gets one flagged.
7. Bad input is refused with a reason. I never get a NaN or an infinity in place of an answer.

## Other rules
- Scoring measures how well the model describes a row. A poorly described row is one that the model can't rebuild, or that changes a constant. Being extreme doesn't itself flag a row. But the directions are estimates, so a row far enough along one is flagged, such as 100 standard deviations out after 100 noisy training rows.
- A short table's rows are held out like this:
  1. Take the varying columns, centered and scaled as the model does it. Sort the rows from low to high by the first column, then by the second, and so on.
  2. Deal them into three groups in turn. Equal rows go together, in one turn, unless there are only two different rows. Then they're dealt one by one.
  3. For each group, center the other two on their own mean, without scaling them again. Take as many of their leading directions as the model kept, or all that aren't noise if there are fewer. Measure how far each of the group's rows is from what that mean and those directions rebuild.
  4. `baseline_distance` is the root mean square of all the rows' distances, or `typical_distance` if that's larger.
- Variances and standard deviations are the sample ones, which divide by one less than the number of rows.
- Components that fall short of the requested share by 1e-12 or less count as reaching it, so that rounding doesn't add one. A share of 1 gets no such slack.
- A direction with under 1e-10 of the first one's standard deviation is rounding noise. It's never kept, even for a share of 1, and isn't in `all_shares`. It does count in `typical_distance`. So without scaling, a column that varies by 1 beside one that varies by 1e12 is rebuilt as its mean.
- Two values are the same but for rounding when they differ by at most 1e-14 of the larger in size. That's compared exactly, so 1e15 and 1e15 - 10 are the same.
- A table whose columns are all constant gives a model with no components.
- Weights whose sizes differ by 1e-9 or less are tied.
- If two components have the same variance, any perpendicular pair in their plane is as right as another. Rounding picks the pair, so the smallest change to a value can give another.
- A table is refused as `spread_out_of_range` exactly when a varying column's standard deviation, or a kept component's variance, doesn't fit a 64-bit float with all its digits: from about 2.2e-308 to 1.8e308. With scaling, only the columns can cause that. Without it, a kept component's standard deviation also has to be from about 1.5e-154 to 1.3e154.
- A score's limit is never below what rounding could explain: 1e-10 of a centered training row's typical length (the root mean square), plus 1e-10 of the centered row's, plus what changing each value by 4.4e-16 of itself could add in the direction that the row is off, for its last digits. These are in the score's units, and leave out constant columns.
- A row is `too_large` to score if its distance overflows, or a centered and scaled value or a coordinate does on the way there. A limit stops at the largest float.
- A score's `changed_constants` are in the table's order.
