# pca

This package does principal component analysis for Stet programs. Wide tables often have many columns that say nearly the same thing, and it finds the few directions, or *components*, that explain most of their variation. You get a model that compresses rows, rebuilds them and flags those that don't fit. It can also watch new rows at a rate of false alarms that you choose, and name the columns to blame.

## A first model

Add the package to a program with `stet add PATH_TO_THIS_FOLDER stats/pca`. Then give `fit` your rows, the columns' names and the share of the variation to keep.

```stet
import stats/pca

fn main() {
  rows: List<List<F64>> = [
    [170.0, 65.0, 2.0],
    [182.0, 81.0, 2.0],
    [158.0, 52.0, 2.0],
    [175.0, 74.0, 2.0],
  ]

  // Keep 95% of the variation. The columns are in different units, so scale them.
  model = pca.fit(rows, ["height", "weight", "legs"], 0.95, :unit_variance)
  Console.print("{model.components.size}")  // 1
  Console.print(model.constant_columns().join(", "))  // legs
  Console.print(model.strongest_columns(0, 1)[0].column)  // height

  coordinates = model.project([178.0, 77.0, 2.0])  // One number in place of three.
  Console.print("{model.rebuild(coordinates).map(value => value.round())}")  // [178, 77, 2]
  Console.print("{model.score([160.0, 95.0, 2.0]).is_poor()}")  // true
}
```

The model keeps the fewest components that reach the share, which has to be above 0 and at most 1. Use `:unit_variance` when the columns are in different units. The default, `:center_only`, leaves them in their own. A new row needs a value for every column, and is centered and scaled as the training rows were.

A row's *distance* is how far it is from its rebuilt self. The row is *poor* if it changes a column that was constant in training, or if its distance is more than a tolerance, 3 by default, times `model.baseline_distance`. For most tables, that's `model.typical_distance`, the root mean square of the training rows' distances.

A table needs a column, two rows, distinct names and finite values, so fill in missing ones first. Bad input fails with a `TableProblem`, a `RowProblem` or a `WatchProblem`, which prints as a message such as `row 4: expected 3 values, but found 2`. One bad row fails a whole call on many rows. A component index that's out of range, a negative count, or a tolerance that's negative or not finite is the caller's bug, and panics.

demo/main.stet is a longer example, which spots a weather station's broken thermometer. Build it with `stet build demo/main.stet -o tmp/demo`, and run `tmp/demo`.

## Watching new rows

A score misses one bad sensor among hundreds, and a row that's far out along a component. A watch catches both. It takes its limits from rows that you know are good.

```stet
fn print_alarms(model: pca.Model, good_rows: [List<F64>], new_rows: [List<F64>]) {
  // About one false alarm in 100 good rows, or fewer. That takes at least 299 of them.
  watch = model.watch(good_rows, 100)
  for at in watch.alarming_rows(new_rows) {
    verdict = watch.check(new_rows[at])
    Console.print("Row {at} is over in {verdict.over}, and changes {verdict.changed_constants}")
    for suspect in model.explain(new_rows[at], 3).suspects {
      Console.print("  {suspect.column} should have read {suspect.expected}")
    }
  }
}
```

**Clean the good rows first, because glitches among them blind the watch.** A single 9999 can raise a limit so far that real faults pass, and nothing warns you.

The good rows should be like those to come, and shouldn't be the training rows, which a model fits too well. If the source drifts, make a new watch. For one false alarm in N, N has to be 2 or more, and it takes at least 3N - 1 good rows, none of which may change a constant. The rate is an average over the rows that you might have drawn, so the more you give, the surer it is.

A row raises an alarm if it changes a constant, or if one of three measures is over its limit by more than rounding could explain:
- Its *distance* is the same as in a score.
- Its *reach* is the length of its coordinates, each divided by its component's standard deviation.
- Its *surprise* is the largest of any column's, which is how far the row is from its rebuilt self there, divided by how far rows usually are.

`explain` lists as *suspects* the columns whose surprise is above 0, largest first. Even a good row has some, so look at how large the surprise is. A suspect's expected value is the one that makes the distance least while the other columns stay as they are.

## Leaving out wild rows

A few glitches, such as a logger's 9999 in place of a reading, can spoil a model. Give `fit` a count of rows to leave out.

```stet
fn fit_without_glitches(rows: [List<F64>], names: [Text]) -> pca.Model {
  model = pca.fit(rows, names, 0.95, leave_out: 10)
  Console.print("Left out rows {model.left_out}")  // Positions in `rows`, wildest first.
  model
}
```

A row's *wildness* is the most standard deviations that any of its values is from its column's mean in the whole table, with or without scaling. Just that many of the wildest rows go, even if some are good, and you get the model of the rest. Two rows have to remain, and a NaN is refused even in a row that would have gone.

## Calls

| Call | What it gives |
|-|-|
| `fit(rows, names, share, scaling, leave_out)` | A `Model`. The last two arguments are optional. |
| `model.components` | Each kept component's `variance`, `share` and `weights`, largest variance first. There's a weight for each column, and the largest in size is positive. |
| `model.kept_share()`, `model.all_shares` | The share that was kept, and the share of every direction, for a scree plot. |
| `model.columns` | Each column's `name`, `mean()`, `scale` and `is_constant`. |
| `model.constant_columns()` | The names of the constant columns, which were set aside. |
| `model.strongest_columns(index, count)` | Up to `count` varying columns that weigh most in `components[index]`, with their weights. |
| `model.project(row)` | The row's coordinate along each component. |
| `model.rebuild(coordinates)` | A whole row in the table's own units. |
| `model.score(row, tolerance)` | The row's `distance`, the `limit` for that, its `changed_constants`, and `is_poor()`. |
| `model.poor_rows(rows, tolerance)` | The positions of the poor rows. |
| `model.explain(row, count)` | The row's `distance`, `changed_constants` and `reach`, and up to `count` `suspects`, each with its `column`, `surprise` and `expected` value. |
| `model.watch(good_rows, one_in)` | A `Watch`, whose `limits` are a `distance`, a `reach` and a `surprise`. |
| `watch.check(row)` | The row's three `measures`, those that are `over`, its `changed_constants`, and `is_alarm()`. |
| `watch.alarming_rows(rows)` | The positions of the rows that raise an alarm. |

## Limits, and what to do about them

### Faults that can be missed
- **Without scaling, a far wider column hides faults in the others.** Beside times in nanoseconds, a reading of 2,000 in place of 20 can pass for rounding, and even a share of 1 can lose a narrow column. Scale the table and use a watch, or drop the wide column.
- **A model with a component for every varying column scores any fault in them as good.** That can happen at a share of 0.95, and such a model needs a watch. Likewise, a column that the components rebuild whole is never a suspect, and a fault there only shows in the reach.
- **A column that seldom moves can blind a scaled watch,** since its rare state looks like a glitch among the good rows. A count of rows to leave out can also take that state away, and then it counts as changing a constant. Keep such a column out of the table, and check it by itself.
- **More than 16 very coarse columns can excuse a small fault in a fine one.** Beyond 16 columns, the allowance for last digits is rough and errs toward no suspect, so it may pass a fault the size of the coarse ones' last digits. Subtract their common part first.

### Glitches that a count can miss
- **A frequent glitch can hide,** because it widens its own column's deviation until good rows look wilder. Delete the rows with a known marker, such as 9999, yourself, and look at what `left_out` lists.
- **A huge glitch can hide a smaller one in its column** in the same way. Delete the listed rows, and fit what's left with a count again.

### Suspects that can mislead
- **With just one direction left out, the suspects tie,** and the first needn't be the broken one. Ask for several, and if their surprises are equal, check them all.
- **The expected value of a column that's unrelated to the others can be far outside its range.** Compare it with that range before you use it as a reading.

### Tables with few rows
A table is *short* if it has three rows or more, but fewer than ten for each varying column. Its model fits its own rows much better than new ones, so `fit` takes the baseline from holding out a third of them at a time. That's only an estimate:
- The limit tends to be high, and can pass a poor row. That's worst when the model keeps more components than two thirds of the rows can show, and leaves few directions out, as with two components for four rows. Fitted to 100 rows of 100 columns for a share of 1, it passes most rows that have ten times the noise.
- One training row that's unlike the others raises the limit for every row.
- Rows that are nearly copies vouch for each other, so good rows may be flagged. The same goes for a table with just two different rows, or one that's long only because its rows are repeated.
- With scaling and only three rows, the scales are rough enough to get nearly half of the good rows flagged.

In those cases, choose the tolerance by scoring good rows that you kept out of training, or make a watch from them.

### Very close, small or large numbers
Two values are *the same but for rounding* if they differ by at most 1e-14 of the larger in size. A column is constant if its lowest and highest values are, and a new row changes it unless its value and the column's mean are.
- Only 0 is the same as 0, so a column of 0 and 1e-17 still varies. Round it first.
- Real values that agree this closely, such as 1e15 and 1e15 + 8, are set aside. Subtract their common part first.

A varying column *vanishes* if its standard deviation is under 2.2e-308, as in the far tail of a simulated peak. You still get the model of the other columns, unless you ask for scaling or no other kind of column varies. Then the table is refused as `spread_out_of_range`, as it is when a float can't hold a column's standard deviation or a kept component's variance. Drop that column or change its units. A row with a value such as 1e300 can be left out by a count, as long as its column's standard deviation fits.

### Speed
A fit runs on one core, and its time grows with the table's longer side times the square of its shorter. It takes about a second for 100,000 rows of 100 columns, 9 seconds for 300 rows of 20,000, and 11 seconds for 1,000 of 1,000. The last two are short tables, which take two to four times as long as others, or more if their columns are exactly unrelated. Columns whose widths differ by over a thousand times can add half to a fit's time. Leaving rows out adds about half a second for 100,000 rows of 100 columns, and under a second for a million rows of 3, whatever the count.

Checking a row against a watch takes about twice as long as scoring it, and ranking 500,000 columns or suspects takes about half a second. bench/main.stet times a table of any size.

## What's proved, and what's only tested

The proofs cover the decisions: what's refused, kept, listed and flagged. They hold for calls that don't panic, and take the numbers behind those decisions as the package works them out. So **it's only tested that the components are the right ones**.

**Fitting.** It's proved that a bad table or share is refused with a true reason, and a good one only when its spread is out of range. The model keeps the fewest leading components whose shares reach yours to within 1e-12, in order of variance, and no component's strongest weight is negative. A column is set aside exactly when it's constant, and then it has no weight, doesn't affect `project` and is rebuilt as its constant. Only a short table's baseline differs from the typical distance, and it's never lower. Working out the deviations, variances, shares, means and those two distances is only tested, and so is which directions are dropped as noise.

**Leaving rows out.** It's proved that just as many rows go as you asked, that none that stays is wilder unless they tie, and that the model is exactly the one that you'd get by deleting them yourself. Working out wildness is only tested, and so is which rows go when the count splits a tie.

**Using a model.** It's proved that a row of the wrong size, or with a NaN or an infinity, is refused, and that any other is only refused as too large. Coordinates and distances use the training rows' centering and scaling, and the strongest columns come in order of weight. A row is poor exactly when it changes a constant or is over its limit, and `poor_rows` lists just those rows. The limit is the larger of the tolerance times the baseline and an allowance for rounding, and the proof would allow one of any size. So it's only tested that rounding flags nothing, and that a row that's well off is flagged. The arithmetic of centering, rebuilding and lengths is only tested too.

**Watching.** It's proved that a watch is only refused for its N or its good rows, that at most one in N of those rows raises an alarm, and that a larger N never adds one. A row that changes a constant raises an alarm, and any other only does if a measure is above its limit. `alarming_rows` lists just those rows, and suspects come in order of surprise. Working out reach, surprises and expected values is only tested. So it's only tested that rounding raises no alarm and makes no suspect, that a row that's well over a limit does raise one, and how often new good rows do.

Every call checks that the coordinates, rebuilt rows, scores, measures, suspects and variances that it returns are finite, and that no singular value is negative, nor any surprise or wildness that it ranks. `fit` also checks that a constant is the same as each of its column's values but for rounding. Given that check, it's proved that no training row changes a constant.

Everything else is only tested, including that the order of the rows changes nothing, that a constant column changes no other result, that ordinary numbers are never refused, and that no good input causes a panic. The tests compare the arithmetic with a 50-digit reference, with plain versions of the rules and with matrices whose answers are known. They also draw tables with ties, repeats and numbers from 5e-324 to 1.7e308.

`stet prove --list-claims` prints the exact claims, and NOTES.md has the finer rules, such as those for ties and rounding.
