// Principal component analysis: finds the few directions that explain most of a table's variation.

pub module

import math
import ./columns
import ./input
import ./linear/svd
import ./linear/vectors
import ./selection
import ./weights

pub type Scaling = columns.Scaling
pub type Column = columns.Column
pub type RowProblem = input.RowProblem
pub type TableProblem = input.TableProblem

// One direction in which the table varies.
pub data Component {
  variance: F64,  // The sample variance of the training rows along it.
  share: F64,     // Its part of the table's total variance, from 0 to 1.

  // A unit vector with a weight for each column, which is 0 for a constant one. The weight that's
  // largest in size is positive, or if several tie, the first of them is.
  weights: List<F64>,
}

// How much one column counts in a component, from -1 to 1.
pub data Loading { column: Text, weight: F64 }

// What `fit` learned of a table. It never changes afterward.
pub type Model {
  pub readonly columns: List<Column>,
  pub readonly components: List<Component>,  // Those that were kept, largest variance first.
  pub readonly all_shares: List<F64>,        // The share of every direction, whether kept or not.
}

// Finds the fewest components that preserve `share` of the table's variance, such as 0.95. Each
// row has a value for each name.
pub fn fit(rows: [List<F64>], names: [Text], share: F64, scaling: Scaling = :center_only) -> Model
    fails TableProblem {
  input.check_table(rows, names)
  input.check_share(share)

  measured = List.filled_by(names.size, at => {
    columns.measure(names[at], rows.map(row => row[at]), scaling)
      else fail TableProblem.spread_out_of_range
  })

  singulars = decompose_varying(rows, measured)
  total = vectors.length(singulars.map(singular => singular.value))
  all_shares = singulars.map(singular => (singular.value / total).powi(2))
  components = List.filled_by(selection.count_to_keep(all_shares, share), at => Component {
    variance: variance_along(singulars[at], rows.size),
    share: all_shares[at],
    weights: weights_by_column(singulars[at].direction, measured),
  })

  Model { columns: measured, components, all_shares }
}

// Decomposes the centered and scaled table, without its constant columns.
fn decompose_varying(rows: [List<F64>], measured: [Column]) -> List<svd.Singular> {
  varying = varying_positions(measured)
  svd.decompose(rows.map(row => varying.map(at => measured[at].standardize(row[at]))))
}

fn varying_positions(measured: [Column]) -> List<Int> {
  List.filled_by(measured.size, at => at).filter(at => not measured[at].is_constant)
}

fn variance_along(singular: svd.Singular, row_count: Int) -> F64 fails TableProblem {
  variance = singular.value * (singular.value / F64(row_count - 1))
  if not variance.is_finite() or variance < F64.smallest_normal() { fail :spread_out_of_range }
  variance
}

// Fixes the sign of a direction among the varying columns, and puts back the constant ones.
fn weights_by_column(direction: [F64], measured: [Column]) -> List<F64> {
  oriented = weights.oriented(direction)
  var by_column = List.filled(measured.size, 0.0)
  for index, at in varying_positions(measured) { by_column[at] = oriented[index] }
  by_column
}

// The share of the training table's variance that the kept components explain.
pub fn Model.kept_share(self) -> F64 {
  if @components.size == @all_shares.size { return 1.0 }
  @components.sum(component => component.share)
}

// The names of the columns that were set aside because they never varied, in the table's order.
pub fn Model.constant_columns(self) -> List<Text> {
  @columns.filter(column => column.is_constant).map(column => column.name)
}

// Names the `count` columns that weigh most in the component at `index`, strongest first. Ties go
// in the table's order. Constant columns are left out, so there may be fewer than `count`.
pub fn Model.strongest_columns(self, index: Size, count: Size) -> List<Loading> {
  require index < @components.size

  loadings = varying_positions(@columns)
    .map(at => Loading { column: @columns[at].name, weight: @components[index].weights[at] })
  weights.rank(loadings.map(loading => loading.weight), count).map(at => loadings[at])
}

// Compresses a row to its coordinate along each component. The row is centered and scaled as the
// training rows were.
pub fn Model.project(self, row: [F64]) -> List<F64> fails RowProblem {
  input.check_row(row, @columns.size)
  refuse_overflow(@coordinates_of(@standardize(row)))
}

// Turns coordinates back into a whole row in the table's own units, constant columns included.
pub fn Model.rebuild(self, coordinates: [F64]) -> List<F64> fails RowProblem {
  input.check_row(coordinates, @components.size)
  point = @point_at(coordinates)
  refuse_overflow(List.filled_by(@columns.size, at => @columns[at].restore(point[at])))
}

fn Model.standardize(self, row: [F64]) -> List<F64> {
  List.filled_by(@columns.size, at => @columns[at].standardize(row[at]))
}

// A point is a row that has been centered and scaled.
fn Model.coordinates_of(self, point: [F64]) -> List<F64> {
  @components.map(component => math.dot(component.weights, point))
}

fn Model.point_at(self, coordinates: [F64]) -> List<F64> {
  var point = List.filled(@columns.size, 0.0)
  for at, component in @components {
    vectors.add_scaled(edit point, component.weights, coordinates[at])
  }

  point
}

fn refuse_overflow(take numbers: List<F64>) -> List<F64> fails RowProblem {
  if not numbers.all(number => number.is_finite()) { fail :too_large }
  numbers
}
