// Every allowance for rounding in a row's measures. NOTES.md has the rules.
//
// There are two ingredients. *Noise* is a small part of a point's length, in any direction. A
// *digit* is what a value's last digit is worth, and a *shift* is how far such digits could have
// moved a value. All are in the distance's units, and leave out the constant columns.

import math
import ./columns { Column }
import ./linear/subspace
import ./linear/svd
import ./linear/vectors
import ./ranking
import ./surprise { Usual }

// How many of its last digits a new row's value may be off by.
const digits_off = 2.0

// The most that rounding is taken to tilt a component. One that's nothing but last digits may point
// anywhere, and would otherwise excuse any loss.
const max_tilt = 1e-3

// The part of a row's noise that the arithmetic could put into a coordinate. All of it would hide a
// standard deviation or more along the narrowest components.
const arithmetic_part = 1e-3

// How many columns' last digits are followed exactly into every loss. Doing that for all of them
// would take time for the square of the table's width.
const coarse_count = 16

// What rounding could have done to a model.
pub type ModelRounding {
  pub readonly noise: F64,  // That of a training row of the usual length.
  tilts: Tilts,
  coarse: List<Coarse>,
}

// What rounding could have done to one row.
pub type RowRounding {
  noise: F64,             // The model's and the row's together.
  own_shifts: List<F64>,  // By the row's own last digits alone.
  shifts: List<F64>,      // By those or by the components' tilts, whichever is more.
}

// `singulars` are all of the training table's, and `variances` and `directions` are those of the
// components that were kept.
pub fn ModelRounding.new(
  measured: [Column],
  singulars: [svd.Singular],
  row_count: Size,
  variances: [F64],
  directions: [List<F64>],
) -> ModelRounding {
  length = vectors.length(singulars.map(singular => singular.value))
  mean_digits = measured.filter_map(column => {
    if column.is_constant { none } else { digit_of(column.mean(), column) }
  })

  ModelRounding {
    noise: svd.noise_ratio * length / F64(row_count).sqrt(),
    tilts: Tilts.new(variances.map(variance => variance.sqrt()), mean_digits),
    coarse: coarsest(directions, mean_digits),
  }
}

// Works out what rounding could have done to a row, given its point and that point's coordinates.
pub fn ModelRounding.of_row(
  self,
  row: [F64],
  measured: [Column],
  varying: [Int],
  point: [F64],
  coordinates: [F64],
) -> RowRounding {
  own_shifts = varying.map(at => digits_off * digit_of(row[at], measured[at]))
  var shifts = @tilts.at(coordinates)
  for at, own in own_shifts { shifts[at] = max(shifts[at], own) }
  noise = @noise + vectors.scaled_length(point, svd.noise_ratio)
  RowRounding { noise, own_shifts, shifts }
}

fn digit_of(value: F64, column: Column) -> F64 { (F64.epsilon() * value / column.scale).abs() }

// Returns the distance that rounding alone could explain, for a score and a watch alike. If the
// training rows were rebuilt perfectly, this is all that keeps a good row from being flagged.
pub fn RowRounding.distance_allowance(self, directions: [List<F64>], lost: [F64]) -> F64 {
  // A shift only counts as far as it could move the row the way that it's off.
  @noise + most_along(direction_of(directions, lost), @shifts)
}

// Scales what rebuilding lost to a length of 1. Rounding leaves a trace of the components in it,
// which that magnifies, so they're taken out again.
fn direction_of(directions: [List<F64>], lost: [F64]) -> List<F64> {
  distance = vectors.length(lost)
  if distance == 0.0 { return copy lost }
  subspace.lost_from(directions, lost.map(difference => difference / distance))
}

// Returns, for each column, no less than what rounding could add to its loss.
pub fn RowRounding.loss_allowances(
  self,
  model: ModelRounding,
  directions: [List<F64>],
  usual: [Usual],
) -> List<F64> {
  // A coarse column only counts as far as it moves each loss, so it hides no others.
  var allowances = usual.map(column => @noise * column.freedom.sqrt()), rest = copy @shifts
  for column in model.coarse {
    vectors.add_scaled(edit allowances, column.losses, @shifts[column.at])
    rest[column.at] = 0.0
  }

  // What the rest add to each other has two bounds. Going through each component in turn is closer
  // where they share few components, and going by lengths is where they share many.
  var by_components = List.filled(rest.size, 0.0)
  for direction in directions {
    along = most_along(direction, rest)
    for at, weight in direction { by_components[at] += weight.abs() * along }
  }

  length = vectors.length(rest)
  for at, column in usual {
    allowances[at] += column.freedom * rest[at] + min(by_components[at], column.coupling() * length)
  }

  allowances
}

// Returns the least that a column's surprise could be without rounding. Its loss's allowance counts
// twice: once for this row, and once for a good row whose loss counted as 0.
pub fn least_surprise(surprise: F64, allowance: F64, usual: Usual) -> F64 {
  surprise - 2.0 * allowance / usual.loss
}

// Returns the least size that a coordinate could have without rounding, given its component's
// direction and variance. The tilt doesn't count, since the good rows have it too.
pub fn RowRounding.least_coordinate(self, coordinate: F64, direction: [F64], variance: F64) -> F64 {
  allowance = svd.noise_ratio * (coordinate.abs() + variance.sqrt())
    + arithmetic_part * @noise
    + most_along(direction, @own_shifts)
  max(coordinate.abs() - allowance, 0.0)
}

// Returns the most that shifting each value could add to a weighted sum of them.
fn most_along(weights: [F64], shifts: [F64]) -> F64 {
  math.sum_of_pairs(weights, shifts, (weight, shift) => weight.abs() * shift)
}

// A column whose last digits are among the coarsest.
type Coarse {
  at: Int,
  losses: List<F64>,  // How much each column loses when this one alone changes by 1.
}

// Picks the coarsest columns, by what a last digit of each one's mean is worth. A row's own values
// needn't count, since their distance from the mean adds far more to the noise.
fn coarsest(directions: [List<F64>], mean_digits: [F64]) -> List<Coarse> {
  ranking.largest_above_zero(mean_digits, coarse_count).map(at => {
    var axis = List.filled(mean_digits.size, 0.0)
    axis[at] = 1.0
    var losses = subspace.lost_given(directions, axis, directions.map(direction => direction[at]))
    for edit loss in losses { loss = loss.abs() }
    Coarse { at, losses }
  })
}

// How the training rows' last digits tilt the components, and so move a rebuilt row.
//
// A column tilts a component by its last digit over the component's standard deviation, up to
// `max_tilt`. The components get narrower, so those that reach that limit all come last.
type Tilts {
  growths: List<F64>,  // How many times as far as the first each would be tilted, with no limit.
  columns: List<ColumnTilt>,
}

type ColumnTilt {
  first: F64,       // How far it would tilt the first component, with no limit.
  under_max: Size,  // How many of the leading components it tilts by less than the limit.
}

// `deviations` are the components', largest first, and `mean_digits` are what a last digit of each
// column's mean is worth. If there's a column, there has to be a component.
fn Tilts.new(deviations: [F64], mean_digits: [F64]) -> Tilts {
  Tilts {
    growths: deviations.map(deviation => deviations[0] / deviation),
    columns: mean_digits.map(digit => ColumnTilt {
      first: digit / deviations[0],
      under_max: deviations.partition_point(deviation => digit / deviation < max_tilt),
    }),
  }
}

// Returns how far the tilts could move each value of the point that's rebuilt from these
// coordinates. That's the length of the coordinates, each times its component's tilt.
fn Tilts.at(self, coordinates: [F64]) -> List<F64> {
  // Measuring in the largest value keeps the squares in range.
  unit = vectors.largest_magnitude(coordinates)
  if unit == 0.0 { return List.filled(@columns.size, 0.0) }

  // Adding up the squares from both ends saves a pass over the coordinates for each column.
  var sums = List.filled(coordinates.size + 1, Sums { before: 0.0, after: 0.0 })
  for at, coordinate in coordinates {
    sums[at + 1].before = sums[at].before + (coordinate / unit * @growths[at]).powi(2)
  }

  for at, coordinate in reverse coordinates {
    sums[at].after = sums[at + 1].after + (coordinate / unit * max_tilt).powi(2)
  }

  @columns.map(column => {
    Sums { before, after } = sums[column.under_max]
    unit * (column.first * column.first * before + after).sqrt()
  })
}

// The squares on each side of the place where a column's tilts reach the limit.
type Sums { before: F64, after: F64 }
