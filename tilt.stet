// How the training rows' last digits tilt the components, and so move a rebuilt row.

import ./linear/vectors

// The most that rounding is taken to tilt a component. One that's nothing but last digits may point
// anywhere, and would otherwise excuse any loss.
const max_tilt = 1e-3

// A column tilts a component by its last digit over the component's standard deviation, up to
// `max_tilt`. The components get narrower, so those that reach that limit all come last.
pub type Tilts {
  growths: List<F64>,  // How many times as far as the first each would be tilted, with no limit.
  columns: List<ColumnTilt>,
}

type ColumnTilt {
  first: F64,       // How far it would tilt the first component, with no limit.
  under_max: Size,  // How many of the leading components it tilts by less than the limit.
}

// `deviations` are the components', largest first, and `digits` are what a last digit of each
// column's mean is worth. If there's a column, there has to be a component.
pub fn Tilts.new(deviations: [F64], digits: [F64]) -> Tilts {
  Tilts {
    growths: deviations.map(deviation => deviations[0] / deviation),
    columns: digits.map(digit => ColumnTilt {
      first: digit / deviations[0],
      under_max: deviations.partition_point(deviation => digit / deviation < max_tilt),
    }),
  }
}

// Returns how far the tilts could move each value of the point that's rebuilt from these
// coordinates. That's the length of the coordinates, each times its component's tilt.
pub fn Tilts.at(self, coordinates: [F64]) -> List<F64> {
  // Measuring in the largest value keeps the squares in range.
  unit = vectors.largest_magnitude(coordinates)
  if unit == 0.0 { return List.filled(@columns.size, 0.0) }

  // Adding up the squares from both ends saves a pass over the coordinates for each column.
  var sums = List.filled(coordinates.size + 1, Sums { before: 0.0, after: 0.0 })
  for at, coordinate in coordinates {
    sums[at + 1].before = sums[at].before + (coordinate / unit * @growths[at]).powi(2)
  }

  for at, coordinate in reverse coordinates {
    sums[at].after = sums[at + 1].after + (coordinate / unit * max_tilt).powi(2)
  }

  @columns.map(column => {
    Sums { before, after } = sums[column.under_max]
    unit * (column.first * column.first * before + after).sqrt()
  })
}

// The squares on each side of the place where a column's tilts reach the limit.
type Sums { before: F64, after: F64 }
