// Measures what a model's own training rows typically lose.

import ./columns { Column, varying_positions }
import ./linear/subspace
import ./linear/svd
import ./linear/vectors
import ./points

// The decomposition may miss what's under 1e-18 of the table's largest value. In a column with a
// thousandth of the widest one's width, that's 1e-15 of its own, or a few last digits, so measuring
// the rows one by one would show no more. In a narrower column, it can be a real loss.
const uneven_ratio = 1e-3

// The root mean square of some rows' distances, and of their losses in each varying column.
pub data Typical { distance: F64, losses: List<F64> }

// `directions` are those of the leading components of `whole`, which decomposes the rows' points.
pub fn of_training_rows(
  rows: [List<F64>],
  measured: [Column],
  whole: svd.Decomposition,
  directions: [List<F64>],
) -> Typical {
  // The rows lose just what lies along the directions that were dropped, and adding those up is
  // much quicker than rebuilding the rows.
  dropped = whole.singulars[directions.size..]
  varying = varying_positions(measured)
  losses = losses_along(dropped, rows.size, varying.size)

  // But where only noise was dropped, a far narrower column's losses may be missing from it.
  drops_only_noise = dropped.is_empty() and directions.size < varying.size
  distance = if drops_only_noise and are_uneven(varying.map(at => measured[at].width())) {
    distance_row_by_row(rows, measured, directions)
  } else {
    distance_along(dropped, whole.noise, rows.size)
  }

  Typical { distance, losses }
}

// Returns the larger of each of the two's numbers.
pub fn Typical.at_least(self, other: Typical) -> Typical {
  Typical {
    distance: max(@distance, other.distance),
    losses: List.filled_by(@losses.size, at => max(@losses[at], other.losses[at])),
  }
}

fn are_uneven(widths: [F64]) -> Bool {
  widest = vectors.largest_magnitude(widths)
  widths.any(width => width < uneven_ratio * widest)
}

fn distance_along(dropped: [svd.Singular], noise: F64, row_count: Size) -> F64 {
  vectors.length(dropped.map(singular => singular.value)).hypot(noise) / F64(row_count).sqrt()
}

// Measures each row as a score does.
fn distance_row_by_row(rows: [List<F64>], measured: [Column], directions: [List<F64>]) -> F64 {
  varying = varying_positions(measured)
  distances = rows.map(row => {
    vectors.length(subspace.lost_from(directions, points.of_row(row, measured, varying)))
  })

  vectors.root_mean_square(distances, F64(rows.size))
}

fn losses_along(dropped: [svd.Singular], row_count: Size, width: Size) -> List<F64> {
  claim result.size == width

  // Measuring in the largest value keeps the squares in range.
  unit = vectors.largest_magnitude(dropped.map(singular => singular.value))
  var squares = List.filled(width, 0.0)
  for singular in dropped {
    vectors.add_squares(edit squares, singular.direction, singular.value / unit)
  }

  squares.map(square => unit * (square / F64(row_count)).sqrt())
}
