# pca

Principal component analysis for Stet programs. It finds the few directions that explain most of a table's variation, and gives you a model that compresses rows, rebuilds them, names each direction's strongest columns and flags rows that don't fit.

Add it to a program with `stet add PATH_TO_THIS_FOLDER stats/pca`, and then:

```stet
import stats/pca

fn main() {
  rows: List<List<F64>> = [
    [170.0, 65.0, 2.0],
    [182.0, 81.0, 2.0],
    [158.0, 52.0, 2.0],
    [175.0, 74.0, 2.0],
  ]

  // Keep 95% of the variation. The columns are in different units, so scale them.
  model = pca.fit(rows, ["height", "weight", "legs"], 0.95, :unit_variance)
  Console.print("{model.components.size}")  // 1
  Console.print(model.constant_columns().join(", "))  // legs
  Console.print(model.strongest_columns(0, 1)[0].column)  // height

  coordinates = model.project([178.0, 77.0, 2.0])  // One number in place of three.
  Console.print("{model.rebuild(coordinates).map(value => value.round())}")  // [178, 77, 2]
  Console.print("{model.score([160.0, 95.0, 2.0]).is_poor()}")  // true
}
```

demo/main.stet is a longer example, which spots a weather station's broken thermometer. Build it with `stet build demo/main.stet -o tmp/demo`, and run `tmp/demo`.

## Calls

| Call | What it gives |
|-|-|
| `fit(rows, names, share, scaling)` | A `Model` with the fewest components that reach `share`, which is above 0 and at most 1. `scaling` is `:center_only` (the default) or `:unit_variance`. |
| `model.components` | Each kept component's `variance`, `share` and `weights`, largest variance first. There's a weight for each column, and the largest in size is positive. In a tie, that's the first of them. |
| `model.kept_share()`, `model.all_shares` | The share that was kept, and the share of every direction, for a scree plot. |
| `model.columns` | Each column's `name`, `mean()`, `scale` and `is_constant`. |
| `model.constant_columns()` | The names of the constant columns, which were set aside. |
| `model.strongest_columns(index, count)` | The `count` columns that weigh most in `components[index]`, with their weights. |
| `model.typical_distance`, `model.baseline_distance` | How far the training rows typically are from their rebuilt selves, and the distance that a tolerance multiplies. |
| `model.project(row)` | The row's coordinate along each component. |
| `model.rebuild(coordinates)` | A whole row in the table's own units. |
| `model.score(row, tolerance)` | The row's `distance` from its rebuilt self, the `limit` for that, its `changed_constants`, and `is_poor()`. |
| `model.poor_rows(rows, tolerance)` | The positions of the rows whose score is poor. |

A row always has a value for every column, constant ones included, and is centered and scaled as the training rows were.

A column is constant if its lowest and highest values are the same but for rounding, which means that they differ by at most 1e-14 of the larger in size. Its constant is its mean, which `rebuild` gives back. A new row changes it unless its value and that constant are the same but for rounding. This has two limits:
- Only 0 is the same as 0, so a column that's 0 but for rounding, such as 0 and 1e-17, still varies. Round it first.
- Real values that agree this closely, such as 1e15 and 1e15 + 8, are set aside. Subtract their common part first.

A row is poor if it changes a constant column, or if its distance is more than `tolerance` (3 by default) times `model.baseline_distance`. For most tables that's `model.typical_distance`, the root mean square of the training rows' distances.

A table is *short* if it has three rows or more, but fewer than ten for each varying column. Its model fits its own rows much better than new ones. So `fit` holds out a third of the rows at a time, and the baseline is how far they typically lie from a model of the rest, or `typical_distance` if that's larger. NOTES.md has the exact rule. It's weak in these places:
- Two thirds of the rows make a worse model than all of them, so the limit tends to be high, and can pass a poor row. That's worst when the model keeps more components than two thirds of the rows can show, and leaves few directions out, as a share of 1 does for a square table, or two components do for four rows. Fitted to 100 rows of 100 columns for a share of 1, a model passes most rows that have ten times the noise.
- One training row that's unlike the others raises the limit for every row.
- Rows that are nearly copies of each other, but not equal, land in different groups and vouch for each other, so good rows may still be flagged. The same goes for a table with just two different rows, or one that's long only because its rows are repeated.
- The scales come from the whole table. With scaling and only three rows, they're rough enough to get nearly half of the good rows flagged.

In those cases, choose the tolerance by scoring good rows that you left out of training.

`fit` and `poor_rows` fail with a `TableProblem`, and the calls on one row with a `RowProblem`. Both print as a message, such as `row 4: expected 3 values, but found 2`. A table needs a column, two rows, distinct names and finite values, so fill in missing ones first. A component index that's out of range, or a tolerance that's negative or not finite, is the caller's bug, and panics.

## Speed

The singular value decomposition is a pivoted QR followed by Jacobi rotations, on one core. It takes about a second for 100,000 rows of 100 columns, 9 seconds for 300 rows of 20,000, and 11 seconds for 1,000 of 1,000. The time grows with the longer side times the square of the shorter. bench/main.stet times any size.

The last two are short tables, which take three more decompositions, and so about two to four times as long as one. The factor can be larger for columns that are exactly unrelated, whose first decomposition is unusually quick.

`strongest_columns` takes time for `count` times the number of columns, so ranking all of 80,000 takes a few seconds.

## What's proved, and what's tested

These are proved, for calls that return. Each says where its proof stops.

**Fitting**
- `fit` refuses a bad table or share, with a reason that's true of it.
- It refuses a good one only as `spread_out_of_range`, and exactly when a column's standard deviation or a kept component's variance, as it works them out, is outside the range in NOTES.md. Without scaling, a column whose variance overflows counts too. Working those out is only tested, and so is the fact that a table of ordinary numbers is always accepted.
- A column is set aside and listed exactly when its lowest and highest values are the same but for rounding. It then has a weight of 0 in every component, `rebuild` gives its constant back exactly, and a new row's value there doesn't affect `project`. If its values are all equal, the constant is that value. That it's otherwise their mean is only tested.
- No component's `variance` is larger than the one before it, and the same goes for `all_shares`. That each is the true variance along its weights is only tested.
- Given the directions' shares, the model keeps the fewest leading ones that reach the requested share to within 1e-12, or all of them for a share of 1. Working out those shares is only tested.
- In each component, the first weight that's within 1e-9 of the largest in size isn't negative. That it isn't 0 either is only tested.
- Every weight is from -1 to 1, and `kept_share` is never over 1.
- `baseline_distance` is `typical_distance` unless the table is short, and then it's the larger of that and the held-out rows' distance. Working out those two is only tested, and so is how many good or noisy rows get flagged.

**Using a model**
- `strongest_columns` gives `count` different columns that varied, or all of them if there are fewer, each with its own weight. Each is the first in the table, of those not yet named, whose weight is within 1e-9 of the largest that's left.
- `project`, `rebuild` and `score` refuse input of the wrong size, or with a NaN or an infinity, and refuse anything else only as `too_large`. `score` does that exactly when what rebuilding loses, as it works that out, or its length isn't finite, whatever the tolerance is. When the other two do is only tested, and so is which reason any of them gives for bad input. `project` and `rebuild` return the right number of values.
- Each of `project`'s coordinates is a component's weights times the row, over the varying columns, as the model centers and scales them. A score's `distance` is the length of what projecting and rebuilding loses from that centered row. The arithmetic of centering, scaling, rebuilding and lengths is only tested.
- A score's `changed_constants` are just the constant columns in which the row's value and the constant aren't the same but for rounding, in the table's order.
- A row is poor exactly when it changes a constant or its `distance` is over its `limit`. That limit is the larger of `tolerance` times `baseline_distance`, up to the largest float, and an allowance for rounding. Working out the allowance is only tested, and the proof would allow one of any size. So it's only tested that rounding alone flags nothing, and that the allowance is small enough to let a poor row be flagged.
- `poor_rows` gives exactly the rows whose score is poor, once each and in order. It fails only if a row can't be scored, and names such a row.

Checked on every call: that variances, coordinates, rebuilt rows and scores are finite, and that no singular value is negative, which the proof of the order relies on. `fit` also checks that the constant of unequal values is within their range, and the same as each but for rounding. Given that check, it's proved that no training row changes a constant column.

Only tested, besides what's named above: that the components are perpendicular unit vectors in the directions of greatest spread, that a constant column changes nothing else about them or about distances and limits, that the rows' order changes nothing, that the model's other numbers are finite, the order of `constant_columns`, the value of `kept_share`, and that no good input causes a panic. The tests compare the arithmetic with a 50-digit reference, with a plain covariance matrix, with a plain version of holding rows out and with matrices whose answers are known. They try generated tables with ties, repeated rows and columns, and numbers from 5e-324 to 1.7e308, and values on each side of the thresholds in NOTES.md.

NOTES.md has the choices that SPEC.md left open.
