// The part of a singular value decomposition that principal components need: the singular values
// and the right singular vectors.

import ./householder
import ./jacobi
import ./vectors

// A direction with less than this fraction of the first one's spread is taken for rounding noise.
// The decomposition is far more exact, but data that was itself computed, such as a temperature
// in kelvins beside the same one in degrees, carries larger errors.
pub const noise_ratio = 1e-10

// `direction` is a unit vector, and `value` is the length of the matrix times it.
pub data Singular { value: F64, direction: List<F64> } where value >= 0.0

pub data Decomposition {
  singulars: List<Singular>,  // Those that aren't noise, largest first.
  noise: F64,                 // The root of the sum of the other values' squares.
}

pub spec fn is_descending(singulars: [Singular]) -> Bool {
  every at, singular in singulars {
    every earlier in 0..at { singulars[earlier].value >= singular.value }
  }
}

// The rows have to be equally long, and their numbers finite. A value that's too large for an F64
// is infinite.
pub fn decompose(take rows: List<List<F64>>) -> Decomposition {
  claim is_descending(result.singulars)

  largest = vectors.largest_magnitude(rows.map(row => vectors.largest_magnitude(row)))
  if largest == 0.0 { return Decomposition { singulars: [], noise: 0.0 } }

  // Scaling by a power of two is exact, and keeps the squares in range.
  (_, exponent) = largest.frexp()
  for edit row in rows {
    for edit number in row { number = number.ldexp(-exponent) }
  }

  is_wide = rows.size < rows[0].size
  scaled = if is_wide { by_rows(rows) } else { by_columns(transposed(rows)) }
  var singulars = take scaled.singulars
  for edit singular in singulars { singular.value = singular.value.ldexp(exponent) }
  singulars.sort_by(singular => -singular.value)
  Decomposition { singulars, noise: scaled.noise.ldexp(exponent) }
}

fn transposed(take rows: List<List<F64>>) -> List<List<F64>> {
  var columns = List.filled_by(rows[0].size, _ => List.filled(rows.size, 0.0))
  for i, row in rows {
    for j, number in row { columns[j][i] = number }
  }

  columns
}

// If the matrix is Q times R, then R has the same singular values and right singular vectors.
fn by_columns(take columns: List<List<F64>>) -> Decomposition {
  by_rotations(householder.factor(columns).reduced)
}

// If the matrix's transpose is Q times R, then R's transpose has the same singular values, and Q
// turns its right singular vectors into the matrix's.
fn by_rows(take rows: List<List<F64>>) -> Decomposition {
  factors = householder.factor(rows)
  var found = by_columns(factors.reduced)
  for edit singular in found.singulars { singular.direction = factors.expand(singular.direction) }
  found
}

fn by_rotations(take rows: List<List<F64>>) -> Decomposition {
  jacobi.make_perpendicular(edit rows)

  lengths = rows.map(row => vectors.length(row))
  threshold = noise_ratio * vectors.largest_magnitude(lengths)
  var singulars = List<Singular>()
  for i, value in lengths {
    if value > threshold {
      singulars.push(Singular { value, direction: rows[i].map(x => x / value) })
    }
  }

  Decomposition { singulars, noise: vectors.length(lengths.filter(value => value <= threshold)) }
}
