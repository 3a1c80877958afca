// What rounding could explain in one row's measures. NOTES.md has the allowances.

import math
import ./linear/subspace
import ./linear/svd
import ./linear/vectors
import ./ranking
import ./surprise { Usual }

// The part of a row's noise that the arithmetic could put into a coordinate. All of it would hide a
// standard deviation or more along the narrowest components.
const arithmetic_part = 1e-3

// How many columns' last digits are followed exactly into every loss. Doing that for all of them
// would take time for the square of the table's width.
const coarse_count = 16

// A column whose last digits are among the coarsest.
pub type Coarse {
  at: Int,
  losses: List<F64>,  // How much each column loses when this one alone changes by 1.
}

// Picks the coarsest columns, by what a last digit of each one's mean is worth. A row's own values
// needn't count, since their distance from the mean adds far more to the noise.
pub fn coarsest(directions: [List<F64>], digits: [F64]) -> List<Coarse> {
  ranking.rank(digits, coarse_count).map(at => {
    var axis = List.filled(digits.size, 0.0)
    axis[at] = 1.0
    var losses = subspace.lost_given(directions, axis, directions.map(direction => direction[at]))
    for edit loss in losses { loss = loss.abs() }
    Coarse { at, losses }
  })
}

pub type Rounding {
  noise: F64,         // How far noise could have moved the point, in any direction.
  shifts: List<F64>,  // How far last digits could have moved each value, its own or by a tilt.
}

pub fn Rounding.new(noise: F64, take shifts: List<F64>) -> Rounding { Rounding { noise, shifts } }

// How far rounding could have moved the point off the components, along a unit direction.
pub fn Rounding.allowance_along(self, direction: [F64]) -> F64 {
  @noise + most_along(direction, @shifts)
}

// Returns, for each column, no less than what rounding could add to its loss.
pub fn Rounding.loss_allowances(
  self,
  directions: [List<F64>],
  coarse: [Coarse],
  usual: [Usual],
) -> List<F64> {
  // A coarse column only counts as far as it moves each loss, so it hides no others.
  var allowances = usual.map(column => @noise * column.freedom.sqrt()), rest = copy @shifts
  for column in coarse {
    vectors.add_scaled(edit allowances, column.losses, @shifts[column.at])
    rest[column.at] = 0.0
  }

  // What the rest add to each other has two bounds. Going through each component in turn is closer
  // where they share few components, and going by lengths is where they share many.
  var by_components = List.filled(rest.size, 0.0)
  for direction in directions {
    along = most_along(direction, rest)
    for at, weight in direction { by_components[at] += weight.abs() * along }
  }

  length = vectors.length(rest)
  for at, column in usual {
    allowances[at] += column.freedom * rest[at] + min(by_components[at], column.coupling() * length)
  }

  allowances
}

// Returns the least size that a coordinate could have without rounding, given its component's
// direction and standard deviation, and what the row's own last digits could change. The tilt
// doesn't count, since the good rows have it too.
pub fn Rounding.least_size(
  self,
  coordinate: F64,
  direction: [F64],
  deviation: F64,
  digits: [F64],
) -> F64 {
  allowance = svd.noise_ratio * (coordinate.abs() + deviation)
    + arithmetic_part * @noise
    + most_along(direction, digits)
  max(coordinate.abs() - allowance, 0.0)
}

// Returns the most that changing each value by its `digits` could add to a weighted sum of them.
fn most_along(weights: [F64], digits: [F64]) -> F64 {
  math.sum_of_pairs(weights, digits, (weight, digit) => weight.abs() * digit)
}
