// Principal component analysis: finds the few directions that explain most of a table's variation.
//
// This file has the model, and each part has one job that's done with it.

pub module

part fitting, naming, projecting, scoring, explaining, watching, laws

import math
import ./columns { varying_positions }
import ./flagging
import ./holdout
import ./input
import ./linear/subspace
import ./linear/svd
import ./linear/vectors
import ./points
import ./ranking
import ./rate
import ./rounding { ModelRounding, RowRounding, least_surprise }
import ./selection
import ./spread
import ./surprise
import ./typical { Typical }
import ./weights
import ./wildness

pub type Scaling = columns.Scaling
pub type Column = columns.Column
pub type RowProblem = input.RowProblem
pub type TableProblem = input.TableProblem
pub type WatchProblem = input.WatchProblem

// One direction in which the table varies.
pub data Component {
  variance: F64,  // The sample variance of the training rows along it.
  share: F64,     // Its part of the table's total variance, from 0 to 1.

  // A unit vector with a weight for each column, which is 0 for a constant one. The weight that's
  // largest in size is positive, or if several tie, the first of them is.
  weights: List<F64>,
}

// What `fit` learned of a table. It never changes afterward.
pub type Model {
  pub readonly left_out: List<Int>,  // The positions of the rows that were left out, wildest first.
  pub readonly columns: List<Column>,
  pub readonly components: List<Component>,  // Those that were kept, largest variance first.
  pub readonly all_shares: List<F64>,  // The share of every direction, whether kept or not.
  pub readonly typical_distance: F64,  // The root mean square of the training rows' distances.

  // What a tolerance multiplies. It's `typical_distance`, or for a table with few rows for its
  // columns, how far they typically lie from a model that was fitted without them, if that's more.
  pub readonly baseline_distance: F64,

  // Rows are measured without their constant columns, since even a 0 changes how a sum rounds.
  varying: List<Int>,           // The other columns' positions.
  directions: List<List<F64>>,  // Each component's weights in those columns.
  usual: List<surprise.Usual>,  // What rebuilding usually does to each of them.
  rounding: ModelRounding,
}
  claim every at, column in @columns {
    every earlier in 0..at { @columns[earlier].name != column.name }
  }
  claim every component in @components { component.weights.size == @columns.size }
  claim every component in @components {
    component.variance.is_finite() and component.variance > 0.0
  }
  claim every at, component in @components {
    every earlier in 0..at { @components[earlier].variance >= component.variance }
  }

  claim every component in @components { weights.is_oriented(component.weights) }
  claim every component in @components {
    every weight in component.weights { -1.0 <= weight <= 1.0 }
  }

  claim not (@baseline_distance < @typical_distance)
  claim @varying == varying_positions(@columns)
  claim @directions.size == @components.size and every index, component in @components {
    identical(@directions[index], @varying.map(at => component.weights[at]))
  }

// The share of the training table's variance that the kept components explain.
pub fn Model.kept_share(self) -> F64 {
  claim not (result > 1.0)

  if @components.size == @all_shares.size { return 1.0 }

  // Rounding can take the sum just over 1.
  min(@components.sum(component => component.share), 1.0)
}
