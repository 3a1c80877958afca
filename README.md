# pca

Principal component analysis for Stet programs. It finds the few directions that explain most of a table's variation, and gives you a model that compresses rows, rebuilds them, names each direction's strongest columns and flags rows that don't fit. It can also watch rows at a rate of false alarms that you choose, and name the columns to blame.

Add it to a program with `stet add PATH_TO_THIS_FOLDER stats/pca`, and then:

```stet
import stats/pca

fn main() {
  rows: List<List<F64>> = [
    [170.0, 65.0, 2.0],
    [182.0, 81.0, 2.0],
    [158.0, 52.0, 2.0],
    [175.0, 74.0, 2.0],
  ]

  // Keep 95% of the variation. The columns are in different units, so scale them.
  model = pca.fit(rows, ["height", "weight", "legs"], 0.95, :unit_variance)
  Console.print("{model.components.size}")  // 1
  Console.print(model.constant_columns().join(", "))  // legs
  Console.print(model.strongest_columns(0, 1)[0].column)  // height

  coordinates = model.project([178.0, 77.0, 2.0])  // One number in place of three.
  Console.print("{model.rebuild(coordinates).map(value => value.round())}")  // [178, 77, 2]
  Console.print("{model.score([160.0, 95.0, 2.0]).is_poor()}")  // true
}
```

demo/main.stet is a longer example, which spots a weather station's broken thermometer and says what it should have read. Build it with `stet build demo/main.stet -o tmp/demo`, and run `tmp/demo`.

## Calls

| Call | What it gives |
|-|-|
| `fit(rows, names, share, scaling, leave_out)` | A `Model` with the fewest components that reach `share`, which is above 0 and at most 1. `scaling` is `:center_only` (the default) or `:unit_variance`. `leave_out` is how many of the wildest rows to leave out, 0 by default. |
| `model.left_out` | The positions of the rows that were left out, wildest first. |
| `model.components` | Each kept component's `variance`, `share` and `weights`, largest variance first. There's a weight for each column, and the largest in size is positive. In a tie, that's the first of them. |
| `model.kept_share()`, `model.all_shares` | The share that was kept, and the share of every direction, for a scree plot. |
| `model.columns` | Each column's `name`, `mean()`, `scale` and `is_constant`. |
| `model.constant_columns()` | The names of the constant columns, which were set aside. |
| `model.strongest_columns(index, count)` | The `count` columns that weigh most in `components[index]`, with their weights. |
| `model.typical_distance`, `model.baseline_distance` | How far the training rows typically are from their rebuilt selves, and the distance that a tolerance multiplies. |
| `model.project(row)` | The row's coordinate along each component. |
| `model.rebuild(coordinates)` | A whole row in the table's own units. |
| `model.score(row, tolerance)` | The row's `distance` from its rebuilt self, the `limit` for that, its `changed_constants`, and `is_poor()`. |
| `model.poor_rows(rows, tolerance)` | The positions of the rows whose score is poor. |
| `model.explain(row, count)` | The row's `distance`, `changed_constants` and `reach`, and up to `count` `suspects`, each with its `column`, `surprise` and `expected` value. |
| `model.watch(good_rows, one_in)` | A `Watch` that raises about one false alarm in `one_in` good rows, or fewer. Its `limits` are a `distance`, a `reach` and a `surprise`. |
| `watch.check(row)` | The row's three `measures`, the list of those that are `over`, its `changed_constants`, and `is_alarm()`. |
| `watch.alarming_rows(rows)` | The positions of the rows that raise an alarm. |

A row always has a value for every column, constant ones included, and is centered and scaled as the training rows were.

A column is constant if its lowest and highest values are the same but for rounding, which means that they differ by at most 1e-14 of the larger in size. Its constant is its mean, which `rebuild` gives back. A new row changes it unless its value and that constant are the same but for rounding. This has two limits:
- Only 0 is the same as 0, so a column that's 0 but for rounding, such as 0 and 1e-17, still varies. Round it first.
- Real values that agree this closely, such as 1e15 and 1e15 + 8, are set aside. Subtract their common part first.

A varying column *vanishes* if its standard deviation is under 2.2e-308, as in the far tail of a simulated peak. It isn't listed as constant, and without scaling, you still get the model of the other columns. The table is refused as `spread_out_of_range` if you ask for scaling, or if no other kind of column varies.

A row is poor if it changes a constant column, or if its distance is more than `tolerance` (3 by default) times `model.baseline_distance`. For most tables that's `model.typical_distance`, the root mean square of the training rows' distances.

A table is *short* if it has three rows or more, but fewer than ten for each varying column. Its model fits its own rows much better than new ones. So `fit` holds out a third of the rows at a time, and the baseline is how far they typically lie from a model of the rest, or `typical_distance` if that's larger. NOTES.md has the exact rule. It's weak in these places:
- Two thirds of the rows make a worse model than all of them, so the limit tends to be high, and can pass a poor row. That's worst when the model keeps more components than two thirds of the rows can show, and leaves few directions out, as a share of 1 does for a square table, or two components do for four rows. Fitted to 100 rows of 100 columns for a share of 1, a model passes most rows that have ten times the noise.
- One training row that's unlike the others raises the limit for every row.
- Rows that are nearly copies of each other, but not equal, land in different groups and vouch for each other, so good rows may still be flagged. The same goes for a table with just two different rows, or one that's long only because its rows are repeated.
- The scales come from the whole table. With scaling and only three rows, they're rough enough to get nearly half of the good rows flagged.

In those cases, choose the tolerance by scoring good rows that you left out of training, or make a watch from them.

`fit`, `poor_rows` and `alarming_rows` fail with a `TableProblem`, `watch` with a `WatchProblem`, and the calls on one row with a `RowProblem`. They all print as a message, such as `row 4: expected 3 values, but found 2`. A table needs a column, two rows, distinct names and finite values, so fill in missing ones first. A component index that's out of range, a negative count, or a tolerance that's negative or not finite, is the caller's bug, and panics.

## Leaving out wild rows

A few glitches, such as a logger's 9999 in place of a reading, can spoil a model. Give `fit` a count of rows to leave out.

```stet
fn fit_without_glitches(rows: [List<F64>], names: [Text]) -> pca.Model {
  model = pca.fit(rows, names, 0.95, leave_out: 10)
  Console.print("Left out rows {model.left_out}")  // Positions in `rows`, wildest first.
  model
}
```

A row's *wildness* is the most standard deviations that any of its values is from its column's mean, with or without scaling. Constant and vanishing columns don't count. Just that many rows go, even if some of them are good. The rest are the training rows, so the model is the one that you'd get by deleting the listed rows yourself, and a row that went is scored like any new one.

**A huge glitch can hide a smaller one in its column.** Means and standard deviations are worked out once, from the whole table. So a 9999 makes its column's deviation so large that a 50 there looks tame, and good rows may go before it. To find that one, delete the listed rows, and fit what's left with a count again.

Rows whose wildness is within a millionth of the largest that's left tie, and are listed in the table's order. If the count only has room for some of them, those with the lowest values go, comparing the first varying column first. That way, the order of your rows never changes the model.

The whole table is checked first, so a NaN is refused even in a row that would have gone. A count that leaves fewer than two rows is refused as `too_few_rows`, with the number that remain. A value such as 1e300 can be left out, as long as its column's standard deviation fits a float.

## Watching rows

A score misses one bad sensor among hundreds, and a row that's far out along a component. A watch catches both.

```stet
fn print_alarms(model: pca.Model, good_rows: [List<F64>], new_rows: [List<F64>]) {
  // About one false alarm in 100 good rows, or fewer. That takes at least 299 of them.
  watch = model.watch(good_rows, 100)
  for at in watch.alarming_rows(new_rows) {
    verdict = watch.check(new_rows[at])
    Console.print("Row {at} is over in {verdict.over}, and changes {verdict.changed_constants}")
    for suspect in model.explain(new_rows[at], 3).suspects {
      Console.print("  {suspect.column} should have read {suspect.expected}")
    }
  }
}
```

**The rate is for good rows that weren't used in training, and are like those to come.** A model fits its own training rows too well, so limits from those are too low. If the source drifts, make a new watch. The rate is also an average over the good rows that you might have drawn, so the more you give, the surer it is.

A watch has three measures:
- *Distance* is as in a score.
- *Reach* is the length of the row's coordinates, each divided by its component's standard deviation.
- *Surprise* is the largest of the columns' surprises. A column's is how far the row is from its rebuilt self there, divided by how far rows usually are. NOTES.md has the exact rule.

With n good rows and a rate of one in N, each limit is the k-th largest of their values, where k is (n + 1) / (3N), rounded down. So N has to be 2 or more, and there have to be at least 3N - 1 good rows. Each has to be measurable, and keep the constants. A row raises an alarm if it changes a constant, or if a measure is over its limit by more than rounding could explain.

A row's suspects are the columns whose surprise is above 0, largest first. Even a good row has some, so look at how large the surprise is. A suspect's expected value is the one that makes the distance least while the other columns stay as they are. A column that the components rebuild whole is never a suspect, so a fault there only shows in the reach.

A loss that the values' last digits could explain makes no suspect. With more than 16 varying columns, that allowance is a little rough, and errs toward no suspect. If more than 16 are far coarser than the rest, as times in nanoseconds can be, they may excuse a fault the size of their last digits in a fine column. Subtract their common part first.

## Speed

The singular value decomposition is a pivoted QR followed by Jacobi rotations, on one core. It takes about a second for 100,000 rows of 100 columns, 9 seconds for 300 rows of 20,000, and 11 seconds for 1,000 of 1,000. The time grows with the longer side times the square of the shorter. bench/main.stet times any size.

The last two are short tables, which take three more decompositions, and so about two to four times as long as one. The factor can be larger for columns that are exactly unrelated, whose first decomposition is unusually quick.

If the columns' widths differ by over a thousand times, and nothing but rounding noise is dropped, `typical_distance` takes a pass over the rows. That can add half to a fit's time.

Leaving rows out takes another pass over the table, a sort and a copy of it, whatever the count. That adds about half a second for 100,000 rows of 100 columns, and under a second for a million rows of 3. A count of 0 adds nothing.

`strongest_columns` ranks all of 500,000 columns in about half a second, and `explain` ranks as many suspects in about the same. Checking a row against a watch takes about three times as long as scoring it, however large and close the values are. bench/ranking.stet times the rankings, and bench/offsets.stet times wide tables with and without a common offset.

## What's proved, and what's tested

The proofs cover the decisions: what's refused, kept, listed and flagged. They take the numbers behind those as the package works them out, so **it's only tested that the components are the right ones**. Each rule below is proved for calls that don't panic, and says where its proof stops.

**Fitting**

If rows are left out, the table here is the rows that remain.
- `fit` refuses a bad table or share, with a reason that's true of it.
- It refuses a good one only as `spread_out_of_range`, and exactly when a column's standard deviation overflows, a column vanishes and the table is scaled, only vanishing columns vary, or a kept component's variance is outside the range in NOTES.md. Without scaling, a column whose variance overflows counts too. Working out those deviations and variances is only tested. So is the fact that a table of ordinary numbers is always accepted, and that a narrow column leaves the others' components as they were.
- A column is set aside and listed exactly when its lowest and highest values are the same but for rounding. It then has a weight of 0 in every component, `rebuild` gives its constant back exactly, and a new row's value there doesn't affect `project`. If its values are all equal, the constant is that value. That it's otherwise their mean is only tested.
- No component's `variance` is larger than the one before it, and the same goes for `all_shares`. That each is the true variance along its weights is only tested.
- Given the directions' shares, the model keeps the fewest leading ones that reach the requested share to within 1e-12, or all of them for a share of 1. Working out those shares is only tested, and so is which directions get one. Those with under 1e-10 of the first one's standard deviation are dropped as noise, so without scaling, even a share of 1 can lose a narrow column.
- In each component, the first weight that's within 1e-9 of the largest in size isn't negative. That it isn't 0 either is only tested.
- Every weight is from -1 to 1, and `kept_share` is never over 1.
- `baseline_distance` is `typical_distance` unless the table is short, and then it's the larger of that and the held-out rows' distance. Working out those two is only tested, and so is how many good or noisy rows get flagged.

**Leaving rows out**

These take the rows' wildnesses as given. Working those out is only tested, and so is which rows go when the count splits a tie.
- A bad table or share is refused, with a reason that's true of the whole table. For a good table, a count that leaves under two rows is refused as too few, with the number that remain.
- Anything else is refused only as `spread_out_of_range`, and exactly when a fit of the remaining rows is, or when in the whole table a column's standard deviation overflows, a column vanishes and the table is scaled, or only vanishing columns vary.
- Just as many different rows are listed as you asked. No row that stays, or is listed later, is wilder than a listed one, unless they tie.
- Listed rows that tie with the wildest that's left are in the table's order.
- Apart from `left_out`, the model is exactly the one that you'd get by deleting the listed rows yourself.

**Using a model**
- `strongest_columns` gives `count` different columns that varied, or all of them if there are fewer, each with its own weight. Each is the first in the table, of those not yet named, whose weight is within 1e-9 of the largest that's left.
- `project`, `rebuild` and `score` refuse input of the wrong size, or with a NaN or an infinity, and refuse anything else only as `too_large`. `score` does that exactly when working out the distance overflows, whatever the tolerance is. When the other two do is only tested, and so is which reason any of them gives for bad input. `project` and `rebuild` return the right number of values.
- Each of `project`'s coordinates is a component's weights times the row, over the varying columns, as the model centers and scales them. A score's `distance` is the length of what projecting and rebuilding loses from that centered row. The arithmetic of centering, scaling, rebuilding and lengths is only tested.
- A score's `changed_constants` are just the constant columns in which the row's value and the constant aren't the same but for rounding, in the table's order.
- A row is poor exactly when it changes a constant or its `distance` is over its `limit`. That limit is the larger of `tolerance` times `baseline_distance` and an allowance for rounding, up to the largest float. Working out the allowance is only tested, and the proof would allow one of any size. So it's only tested that rounding alone flags nothing, that a watch allows for the same in distance, and that the allowance is small enough to let a poor row be flagged.
- `poor_rows` gives exactly the rows whose score is poor, once each and in order. It fails only if a row can't be scored, and names such a row.

**Explaining and watching**

These take a row's reach, its columns' surprises and the largest of those as given. Working them out is only tested, and so are expected values and the allowances for rounding. So it's only tested that rounding alone raises no alarm and makes no suspect, that a row that's well over a limit does raise one, and how often new good rows do.
- `explain` and `check` refuse a row of the wrong size, or with a NaN or an infinity, and anything else only as `too_large`. When they do that is only tested. Their distance and changed constants are the score's.
- There are `count` suspects, or as many as have a surprise above 0. Each is the first varying column in the table, of those not yet named, whose surprise is within a millionth of the largest that's left.
- `watch` succeeds exactly when N is 2 or more, there are 3N - 1 good rows or more, and each can be measured and keeps the constants. If N is too small, or there are too few rows, it says so. That it names the first bad row, and what's wrong with it, is only tested.
- Each limit is the k-th largest of the good rows' values, counting repeats.
- A row that changes a constant raises an alarm. Any other does only if a measure is above its limit, and no measure that's within its limit is listed as over.
- `alarming_rows` gives exactly the rows that raise an alarm, once each and in order. It fails only if a row can't be checked, and names such a row.
- At most one in N of a watch's own good rows raises an alarm, and with the same good rows, a larger N never adds an alarm for any row.

Checked on every call: that no surprise or wildness that's ranked is negative, that measures, suspects' numbers, variances, coordinates, rebuilt rows and scores are finite, and that no singular value is negative, which the proof of the order relies on. `fit` also checks that the constant of unequal values is within their range, and the same as each but for rounding. Given that check, it's proved that no training row changes a constant column.

Only tested, besides what's named above: that the components are perpendicular unit vectors in the directions of greatest spread, that a constant column changes nothing else about them or about measures and limits, that the order of the training or good rows changes nothing, that the model's other numbers are finite, the order of `constant_columns`, the value of `kept_share`, and that no good input causes a panic. The tests compare the arithmetic with a 50-digit reference, with a plain covariance matrix, with plain versions of holding rows out and of finding the wildest, and with matrices whose answers are known. They try generated tables with ties, repeated rows and columns, and numbers from 5e-324 to 1.7e308, and values on each side of the thresholds in NOTES.md.

NOTES.md has the choices that SPEC.md left open.
