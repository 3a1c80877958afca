// Principal component analysis: finds the few directions that explain most of a table's variation.

pub module

part explaining, watching, watch_laws

import math
import ./columns
import ./constants
import ./holdout
import ./input
import ./linear/subspace
import ./linear/svd
import ./linear/vectors
import ./ranking
import ./rate
import ./rounding { ModelRounding, RowRounding, least_surprise }
import ./selection
import ./spread
import ./surprise
import ./weights
import ./wildness

pub type Scaling = columns.Scaling
pub type Column = columns.Column
pub type RowProblem = input.RowProblem
pub type TableProblem = input.TableProblem
pub type WatchProblem = input.WatchProblem

// One direction in which the table varies.
pub data Component {
  variance: F64,  // The sample variance of the training rows along it.
  share: F64,     // Its part of the table's total variance, from 0 to 1.

  // A unit vector with a weight for each column, which is 0 for a constant one. The weight that's
  // largest in size is positive, or if several tie, the first of them is.
  weights: List<F64>,
}

// How much one column counts in a component, from -1 to 1.
pub data Loading { column: Text, weight: F64 }

// How well a model describes one row. Distances cover the columns that varied in training, and
// are in standard deviations if those were scaled, or else in their own units.
pub data Score {
  distance: F64,  // How far the row is from what projecting and rebuilding it gives.
  limit: F64,  // The largest distance that counts as well described.
  changed_constants: List<Text>,  // The constant columns that the row changes, beyond rounding.
}

// How many times the baseline distance a well-described row may be from its rebuilt self.
pub type Tolerance = F64 where it.is_finite() and it >= 0.0

pub const default_tolerance = 3.0

// What `fit` learned of a table. It never changes afterward.
pub type Model {
  pub readonly left_out: List<Int>,  // The positions of the rows that were left out, wildest first.
  pub readonly columns: List<Column>,
  pub readonly components: List<Component>,  // Those that were kept, largest variance first.
  pub readonly all_shares: List<F64>,  // The share of every direction, whether kept or not.
  pub readonly typical_distance: F64,  // The root mean square of the training rows' distances.

  // What a tolerance multiplies. It's `typical_distance`, or for a table with few rows for its
  // columns, how far they typically lie from a model that was fitted without them, if that's more.
  pub readonly baseline_distance: F64,

  // Rows are measured without their constant columns, since even a 0 changes how a sum rounds.
  varying: List<Int>,           // The other columns' positions.
  directions: List<List<F64>>,  // Each component's weights in those columns.
  usual: List<surprise.Usual>,  // What rebuilding usually does to each of them.
  rounding: ModelRounding,
}
  claim every at, column in @columns {
    every earlier in 0..at { @columns[earlier].name != column.name }
  }
  claim every component in @components { component.weights.size == @columns.size }
  claim every component in @components {
    component.variance.is_finite() and component.variance > 0.0
  }
  claim every at, component in @components {
    every earlier in 0..at { @components[earlier].variance >= component.variance }
  }

  claim every component in @components { weights.is_oriented(component.weights) }
  claim every component in @components {
    every weight in component.weights { -1.0 <= weight <= 1.0 }
  }

  claim not (@baseline_distance < @typical_distance)
  claim @varying == varying_positions(@columns)
  claim @directions.size == @components.size and every index, component in @components {
    identical(@directions[index], @varying.map(at => component.weights[at]))
  }

// Finds the fewest components that preserve `share` of the table's variance, such as 0.95. Each
// row has a value for each name. The `leave_out` wildest rows are left out, and the rest are the
// training rows.
pub fn fit(
  rows: [List<F64>],
  names: [Text],
  share: F64,
  scaling: Scaling = :center_only,
  leave_out: Size = 0,
) -> Model fails TableProblem {
  // A bad table or share is refused, with a reason that's true, and so is too large a count.
  // Anything else is only refused if its numbers don't fit.
  spec is_table = input.is_table(rows, names)
  spec remaining = max(rows.size - leave_out, 0)
  spec is_valid = is_table and remaining >= 2 and 0.0 < share <= 1.0
  claim if is_valid { succeeds or fails :spread_out_of_range } else { fails }
  claim if not is_valid and fails problem {
    if not is_table {
      input.is_fault_of_table(problem, rows, names)
        or (problem is :share_out_of_range and not (0.0 < share <= 1.0))
    } else if remaining < 2 {
      problem is :too_few_rows(count) and count == remaining
    } else {
      problem is :share_out_of_range
    }
  }

  // With a count of 0, every row is a training row.
  claim if leave_out == 0 {
    if fit_whole(rows, names, share, scaling) returns whole {
      succeeds and identical(result, whole)
    } else {
      fails
    }
  }

  // Otherwise the wildest rows go. That takes the whole table's standard deviations, and nothing
  // more of it has to fit.
  claim if is_valid and leave_out > 0 {
    if measure_columns(rows, names, :unit_variance) returns scaled {
      spec wildest = wildness.wildest(rows, scaled, leave_out)
      succeeds
          == (is_wide_enough(rows, names.size, scaling)
            and fit_whole(without(rows, wildest), names, share, scaling) returns _)
        and if succeeds {
          result.left_out == wildest
            and wildness.are_wildest(result.left_out, wildness.of_rows(rows, scaled), leave_out)
            and wildness.ties_keep_order(result.left_out, wildness.of_rows(rows, scaled))
        }
    } else {
      fails
    }
  }

  // Only the rows that aren't listed have a say in the model.
  claim if succeeds { result.left_out.size == leave_out }
  claim if succeeds and leave_out > 0 {
    fit_whole(without(rows, result.left_out), names, share, scaling) returns by_hand
      and identical(result, Model { ..by_hand, left_out: result.left_out })
  }

  if leave_out == 0 { return fit_whole(rows, names, share, scaling) }

  input.check_table(rows, names)
  input.check_remaining(rows.size, leave_out)
  input.check_share(share)

  // Wildness is in standard deviations, whatever the model's scaling is.
  scaled = measure_columns(rows, names, :unit_variance)
  check_vanishing(scaled, scaling)
  left_out = wildness.wildest(rows, scaled, leave_out)
  Model { ..fit_whole(without(rows, left_out), names, share, scaling), left_out }
}

// Returns the rows that aren't at any of `positions`, in their order.
fn without(rows: [List<F64>], positions: [Int]) -> List<List<F64>> {
  spec staying = range_list(0, rows.size).filter(at => not positions.has(at))
  claim result.size == staying.size
    and every index, at in staying { identical(result[index], rows[at]) }
  claim result.size >= rows.size - positions.size

  proof few_go(rows.size, positions)
  gone = Set.of(positions)
  kept = List.filled_by(rows.size, at => at).filter(at => not gone.has(at))
  prove kept == staying
  kept.map(at => copy rows[at])
}

// Each position takes at most one row away.
proof fn few_go(row_count: Size, positions: [Int]) {
  claim range_list(0, row_count).count(at => not positions.has(at)) >= row_count - positions.size

  if positions.last() is some(last) {
    before = positions[..positions.size - 1]
    few_go(row_count, before)
  }
}

// Fits a model with every row as a training row.
fn fit_whole(rows: [List<F64>], names: [Text], share: F64, scaling: Scaling) -> Model
    fails TableProblem {
  // A bad table is refused, and a good one only if its numbers don't fit.
  spec is_valid = input.is_table(rows, names) and 0.0 < share <= 1.0
  claim if is_valid { succeeds or fails :spread_out_of_range } else { fails }

  // The reason that's given for a bad one is true.
  claim if not is_valid and fails problem {
    input.is_fault_of_table(problem, rows, names)
      or (problem is :share_out_of_range and not (0.0 < share <= 1.0))
  }

  // Refusing a good one takes a column's deviation, or a kept variance, that a float can't hold.
  spec columns_fit = every at in 0..names.size { columns.fits(values_at(rows, at), scaling) }
  claim if is_valid {
    if measure_columns(rows, names, scaling) returns measured {
      columns_fit
        and succeeds
          == (is_wide_enough(rows, names.size, scaling)
            and kept_variances(decompose_varying(rows, measured).singulars, rows.size, share)
              .all(variance => spread.is_normal(variance)))
    } else {
      fails and not columns_fit
    }
  }

  claim if succeeds { result.left_out.is_empty() }

  // A column is set aside exactly when only rounding moves it, and then it has no weight.
  claim if succeeds {
    result.columns.size == names.size and every at, column in result.columns {
      column.name == names[at] and column.is_constant == constants.is_constant(values_at(rows, at))
    }
  }

  claim if succeeds {
    every component in result.components {
      every at, column in result.columns {
        if column.is_constant { component.weights[at] == 0.0 }
      }
    }
  }

  // New rows are compared with a constant column's mean, so every training row has to agree with
  // it.
  claim if succeeds {
    every at, column in result.columns {
      if column.is_constant { constants.stands_for(column.mean(), values_at(rows, at)) }
    }
  }

  claim if succeeds {
    every at, column in result.columns {
      if rows.all(row => row[at] == rows[0][at]) {
        column.is_constant and column.mean() == rows[0][at]
      }
    }
  }

  // No direction has a larger share than one before it, so none that's dropped beats a kept one.
  claim if succeeds {
    every at, later in result.all_shares {
      every earlier in 0..at { not (later > result.all_shares[earlier]) }
    }
  }

  // The fewest leading components that reach the share are kept.
  claim if succeeds {
    selection.is_fewest(result.components.size, result.all_shares, share)
  }

  claim if succeeds {
    every at, component in result.components { identical(component.share, result.all_shares[at]) }
  }

  // Only a short table's limit comes from rows that were held out, and that never lowers it.
  claim if succeeds {
    identical(
      result.baseline_distance,
      if 3 <= rows.size < 10 * result.columns.count(column => not column.is_constant) {
        max(
          result.typical_distance,
          holdout.measure(sorted_points(rows, result.columns), result.components.size).distance,
        )
      } else {
        result.typical_distance
      },
    )
  }

  input.check_table(rows, names)
  input.check_share(share)

  measured = measure_columns(rows, names, scaling)
  check_vanishing(measured, scaling)
  svd.Decomposition { singulars, noise } = decompose_varying(rows, measured)
  values = singulars.map(singular => singular.value)
  all_shares = spread.shares_of(singulars)
  variances = kept_variances(singulars, rows.size, share)
  kept = variances.size
  if not variances.all(variance => spread.is_in_range(variance)) { fail :spread_out_of_range }

  components = List.filled_by(kept, at => Component {
    variance: variances[at],
    share: all_shares[at],
    weights: weights_by_column(singulars[at].direction, measured),
  })

  varying = varying_positions(measured)
  directions = components.map(component => varying.map(at => component.weights[at]))

  // The decomposition is only exact to the widest column's last digits. If all that it dropped is
  // noise, a far narrower column's losses may be under those, so the rows are measured one by one.
  is_too_fine = kept == singulars.size and kept < varying.size and columns.are_uneven(measured)
  typical_distance = if is_too_fine {
    typical_distance_of(rows, measured, directions)
  } else {
    vectors.length(values[kept..]).hypot(noise) / F64(rows.size).sqrt()
  }

  var baseline_distance = typical_distance
  var losses = surprise.training_losses(singulars[kept..], rows.size, varying.size)
  if holdout.is_short(rows.size, varying.size) {
    held_out = holdout.measure(sorted_points(rows, measured), kept)
    baseline_distance = max(typical_distance, held_out.distance)
    losses = List.filled_by(varying.size, index => max(losses[index], held_out.losses[index]))
  }

  rounding = ModelRounding.new(measured, singulars, rows.size, variances, directions)
  usual = surprise.usual_of(directions, losses, rounding.noise)

  Model {
    left_out: [],
    columns: measured,
    components,
    all_shares,
    typical_distance,
    baseline_distance,
    varying,
    directions,
    usual,
    rounding,
  }
}

fn measure_columns(rows: [List<F64>], names: [Text], scaling: Scaling) -> List<Column>
    fails TableProblem {
  proved require input.is_table(rows, names)

  claim succeeds or fails :spread_out_of_range
  claim succeeds == every at in 0..names.size { columns.fits(values_at(rows, at), scaling) }
  claim if succeeds {
    result.size == names.size and every at, column in result {
      column.name == names[at]
        and column.is_constant == constants.is_constant(values_at(rows, at))
        and column.is_vanishing() == columns.vanishes(values_at(rows, at))
        and if column.is_constant { constants.stands_for(column.mean(), values_at(rows, at)) }
    }
  }

  claim if succeeds {
    every at, column in result {
      if rows.all(row => row[at] == rows[0][at]) {
        column.is_constant and column.mean() == rows[0][at]
      }
    }
  }

  var measured = List<Column>()
  for at, name in names {
    column = columns.measure(name, values_at(rows, at), scaling) else fail :spread_out_of_range
    measured.push(column)
  }

  measured
}

// Whether no column vanishes, or else the table isn't scaled, and a wider one varies too.
spec fn is_wide_enough(rows: [List<F64>], width: Int, scaling: Scaling) -> Bool {
  (every at in 0..width { not columns.vanishes(values_at(rows, at)) })
    or (scaling is :center_only and any at in 0..width {
      not constants.is_constant(values_at(rows, at)) and not columns.vanishes(values_at(rows, at))
    })
}

// A vanishing column can't be scaled, or have a component. Beside a wider one, it needs neither.
fn check_vanishing(measured: [Column], scaling: Scaling) fails TableProblem {
  if not measured.any(column => column.is_vanishing()) { return }
  has_wider = measured.any(column => not column.is_constant and not column.is_vanishing())
  if scaling is :unit_variance or not has_wider { fail :spread_out_of_range }
}

fn values_at(rows: [List<F64>], at: Int) -> List<F64> { rows.map(row => row[at]) }

// Decomposes the centered and scaled table, without its constant columns.
fn decompose_varying(rows: [List<F64>], measured: [Column]) -> svd.Decomposition {
  claim svd.is_descending(result.singulars)

  svd.decompose(sorted_points(rows, measured))
}

// Where variances tie or nearly do, rounding picks the directions and their signs. Sorting keeps
// the rows' order out of that, and out of which rows are held out together.
fn sorted_points(rows: [List<F64>], measured: [Column]) -> List<List<F64>> {
  // Adding 0 turns -0 into 0, since a sort can't tell them apart.
  varying = varying_positions(measured)
  var points = rows.map(row => varying.map(at => measured[at].standardize(row[at]) + 0.0))
  points.sort()
  points
}

// Returns the root mean square of the rows' distances, each as a score measures it.
fn typical_distance_of(rows: [List<F64>], measured: [Column], directions: [List<F64>]) -> F64 {
  varying = varying_positions(measured)
  distances = rows.map(row => {
    point = varying.map(at => measured[at].standardize(row[at]))
    vectors.length(subspace.lost_from(directions, point))
  })

  vectors.root_mean_square(distances, F64(rows.size))
}

// Returns the variances of the fewest leading directions that reach `share`.
fn kept_variances(singulars: [svd.Singular], row_count: Size, share: F64) -> List<F64> {
  proved require svd.is_descending(singulars)

  claim selection.is_fewest(result.size, spread.shares_of(singulars), share)

  kept = selection.count_to_keep(spread.shares_of(singulars), share)
  spread.variances_of(singulars[..kept], row_count)
}

fn varying_positions(measured: [Column]) -> List<Int> {
  claim result.size == measured.count(column => not column.is_constant)
  claim every at in result { 0 <= at < measured.size and not measured[at].is_constant }
  claim every i, at in result {
    every j in 0..i { result[j] < at }
  }

  claim every at, column in measured { column.is_constant or result.has(at) }

  List.filled_by(measured.size, at => at).filter(at => not measured[at].is_constant)
}

// Puts the constant columns back into a direction among the varying ones, and fixes its sign.
fn weights_by_column(direction: [F64], measured: [Column]) -> List<F64> {
  claim weights.is_oriented(result) and result.size == measured.size
  claim every weight in result { -1.0 <= weight <= 1.0 }
  claim every at, column in measured {
    if column.is_constant { result[at] == 0.0 }
  }

  // Rounding can take a unit vector's weight just over 1.
  var by_column = List.filled(measured.size, 0.0)
  for index, at in varying_positions(measured) { by_column[at] = direction[index].clamp(-1.0, 1.0) }
  prove every weight in by_column { not (weight.abs() > 1.0) }
  weights.oriented(by_column)
}

// The share of the training table's variance that the kept components explain.
pub fn Model.kept_share(self) -> F64 {
  claim not (result > 1.0)

  if @components.size == @all_shares.size { return 1.0 }

  // Rounding can take the sum just over 1.
  min(@components.sum(component => component.share), 1.0)
}

// The names of the columns that were set aside as constant, in the table's order.
pub fn Model.constant_columns(self) -> List<Text> {
  claim every column in @columns {
    if column.is_constant { result.has(column.name) }
  }

  claim every name in result {
    any column in @columns { column.is_constant and column.name == name }
  }

  @columns.filter(column => column.is_constant).map(column => column.name)
}

// Names the `count` columns that weigh most in the component at `index`, strongest first. Ties go
// in the table's order. Constant columns are left out, so there may be fewer than `count`.
pub fn Model.strongest_columns(self, index: Size, count: Size) -> List<Loading> {
  require index < @components.size

  spec own = @components[index].weights
  claim result.size == min(count, @columns.count(column => not column.is_constant))

  // Each is a column that varied and hasn't been named yet, with its own weight.
  claim every place, loading in result {
    any at, column in @columns {
      is_left(column, result[..place])
        and loading.column == column.name
        and identical(loading.weight, own[at])
    }
  }

  // No column that's named later, or not at all, is stronger.
  claim every place, loading in result {
    every at, column in @columns {
      if is_left(column, result[..place]) { weights.matches(loading.weight, own[at]) }
    }
  }

  // A column is only passed over for a later one in the table if something that's left beats it.
  claim every place, loading in result {
    every at, column in @columns {
      if is_left(column, result[..place])
          and @columns[at + 1..].any(later => later.name == loading.column) {
        any other, rival in @columns {
          is_left(rival, result[..place]) and not weights.matches(own[at], own[other])
        }
      }
    }
  }

  (varying, strengths) = (@varying[..], @directions[index][..])
  ranked = weights.rank(strengths, count)
  named = ranked.map(i => Loading { column: @columns[varying[i]].name, weight: strengths[i] })
  prove every place in 0..named.size {
    every i, at in varying {
      is_left(@columns[at], named[..place]) == not ranked[..place].has(i)
    }
  }

  prove every place in 0..named.size {
    every i, at in varying {
      if i < ranked[place] and is_left(@columns[at], named[..place]) {
        any other in varying {
          is_left(@columns[other], named[..place]) and not weights.matches(own[at], own[other])
        }
      }
    }
  }

  named
}

// Whether a column may still be named, after those in `named`.
spec fn is_left(column: Column, named: [Loading]) -> Bool {
  not column.is_constant and every loading in named { loading.column != column.name }
}

// Compresses a row to its coordinate along each component. The row is centered and scaled as the
// training rows were.
pub fn Model.project(self, row: [F64]) -> List<F64> fails RowProblem {
  claim if succeeds { input.is_row(result, @components.size) }
  claim if input.is_row(row, @columns.size) { succeeds or fails :too_large } else { fails }

  // Only what was learned in training goes into the centering and scaling.
  spec point = @varying.map(at => @columns[at].standardize(row[at]))
  claim if succeeds {
    every at, component in @components {
      result[at] == math.dot(@varying.map(column => component.weights[column]), point)
    }
  }

  input.check_row(row, @columns.size)
  refuse_overflow(subspace.coordinates_of(@directions, @standardize(row)))
}

// Turns coordinates back into a whole row in the table's own units, constant columns included.
pub fn Model.rebuild(self, coordinates: [F64]) -> List<F64> fails RowProblem {
  claim if succeeds { input.is_row(result, @columns.size) }
  claim if input.is_row(coordinates, @components.size) {
    succeeds or fails :too_large
  } else {
    fails
  }

  // A constant column comes back exactly, whatever the coordinates are.
  claim if succeeds {
    every at, column in @columns {
      if column.is_constant { identical(result[at], column.mean()) }
    }
  }

  input.check_row(coordinates, @components.size)
  point = subspace.point_at(@directions, coordinates, @varying.size)
  var by_column = List.filled(@columns.size, 0.0)
  for index, at in @varying { by_column[at] = point[index] }
  refuse_overflow(List.filled_by(@columns.size, at => @columns[at].restore(by_column[at])))
}

// Measures what projecting and rebuilding a row loses.
pub fn Model.score(self, row: [F64], tolerance: Tolerance = default_tolerance) -> Score
    fails RowProblem {
  claim if succeeds { result.distance.is_finite() and result.limit.is_finite() }
  claim if input.is_row(row, @columns.size) { succeeds or fails :too_large } else { fails }

  // A good row is refused only if its own distance overflows, whatever the tolerance is.
  claim if input.is_row(row, @columns.size) {
    succeeds
      == (input.is_row(@lost_from(@standardize(row)), @varying.size)
        and vectors.length(@lost_from(@standardize(row))).is_finite())
  }

  // A change in a column that was set aside never goes unnoticed.
  claim if succeeds {
    every at, column in @columns {
      if column.is_changed_by(row[at]) { result.is_poor() }
    }
  }

  // Just the constant columns that changed are listed, in the table's order.
  claim if succeeds {
    result.changed_constants
      == range_list(0, @columns.size)
        .filter(at => @columns[at].is_changed_by(row[at]))
        .map(at => @columns[at].name)
  }

  // A row that's within the caller's tolerance and keeps the constants is never flagged.
  spec keeps_constants = every at, column in @columns { not column.is_changed_by(row[at]) }

  claim if succeeds and keeps_constants and result.distance <= tolerance * @baseline_distance {
    not result.is_poor()
  }

  // So holding rows out never flags one that the training rows' own distances would pass.
  claim if succeeds and keeps_constants and result.distance <= tolerance * @typical_distance {
    not result.is_poor()
  }

  // One that's beyond the tolerance is always flagged, unless rounding could explain that.
  claim if succeeds {
    result.is_poor() == (result.distance > result.limit or not keeps_constants)
  }

  claim if succeeds {
    spec point = @standardize(row)
    spec coordinates = subspace.coordinates_of(@directions, point)
    spec rounding = @rounding.of_row(row, @columns, @varying, point, coordinates)
    result.limit == min(
      max(
        tolerance * @baseline_distance,
        rounding.distance_allowance(@directions, @lost_from(point)),
      ),
      F64.max_value(),
    )
  }

  // The distance is what projecting the row and rebuilding it loses, before it's scaled back.
  claim if succeeds {
    identical(result.distance, vectors.length(@lost_from(@standardize(row))))
  }

  projection = @projection_of(row)
  distance = projection.distance

  // No distance is over the largest float, so stopping there changes no verdict.
  allowance = projection.rounding.distance_allowance(@directions, projection.lost)
  limit = min(max(tolerance * @baseline_distance, allowance), F64.max_value())
  if not limit.is_finite() {
    panic("the baseline distance and rounding's allowance are numbers")
  }

  // A larger baseline never gives a lower limit.
  prove if distance <= tolerance * @typical_distance { distance <= limit } by {
    prove not (tolerance * @baseline_distance < tolerance * @typical_distance)
  }

  Score { distance, limit, changed_constants: take projection.changed_constants }
}

// Whether the model describes the row poorly.
pub fn Score.is_poor(self) -> Bool { @distance > @limit or not @changed_constants.is_empty() }

// Returns the positions of the rows that the model describes poorly, in order. It only fails with
// `:bad_row`.
pub fn Model.poor_rows(
  self,
  rows: [List<F64>],
  tolerance: Tolerance = default_tolerance,
) -> List<Int> fails TableProblem {
  claim succeeds == every row in rows { @score(row, tolerance) returns _ }
  claim if fails {
    fails :bad_row(at, _) and 0 <= at < rows.size and not (@score(rows[at], tolerance) returns _)
  }

  // A row is listed exactly when its score is poor.
  claim if succeeds {
    every at, row in rows {
      if @score(row, tolerance) returns score { result.has(at) == score.is_poor() }
    }
  }

  // Nothing else is listed, and nothing twice.
  claim if succeeds {
    every i, at in result {
      0 <= at < rows.size and every j in 0..i { result[j] < at }
    }
  }

  var positions = List<Int>()
  for at, row in rows {
    score = @score(row, tolerance) catch problem { fail :bad_row(at, problem) }
    if score.is_poor() { positions.push(at) }
  }

  positions
}

// What a score, an explanation and a watch all start from.
type Projection {
  point: List<F64>,
  coordinates: List<F64>,
  lost: List<F64>,  // How the rebuilt point differs from the point.
  distance: F64,
  rounding: RowRounding,
  changed_constants: List<Text>,
}

fn Model.projection_of(self, row: [F64]) -> Projection fails RowProblem {
  input.check_row(row, @columns.size)
  point = @standardize(row)
  coordinates = subspace.coordinates_of(@directions, point)
  lost = refuse_overflow(subspace.lost_given(@directions, point, coordinates))
  distance = vectors.length(lost)
  if not distance.is_finite() { fail :too_large }

  rounding = @rounding.of_row(row, @columns, @varying, point, coordinates)
  changed_constants = @changed_constants(row)
  Projection { point, coordinates, lost, distance, rounding, changed_constants }
}

fn Model.changed_constants(self, row: [F64]) -> List<Text> {
  require row.size == @columns.size

  claim result
    == range_list(0, @columns.size)
      .filter(at => @columns[at].is_changed_by(row[at]))
      .map(at => @columns[at].name)
  claim result.is_empty() == every at, column in @columns { not column.is_changed_by(row[at]) }

  var names = List<Text>()
  for at, column in @columns {
    if column.is_changed_by(row[at]) { names.push(column.name) }
  }

  names
}

// Turns a row into a point, which is its varying columns, centered and scaled.
fn Model.standardize(self, row: [F64]) -> List<F64> {
  @varying.map(at => @columns[at].standardize(row[at]))
}

fn Model.lost_from(self, point: [F64]) -> List<F64> { subspace.lost_from(@directions, point) }

fn refuse_overflow(take numbers: List<F64>) -> List<F64> fails RowProblem {
  if not numbers.all(number => number.is_finite()) { fail :too_large }
  numbers
}
