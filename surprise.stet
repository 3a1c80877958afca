// How surprising a loss is in each column, and which columns are the most surprising.

import ./linear/svd
import ./linear/vectors

// A column with no more freedom than this is rebuilt whole.
const whole_freedom = 1e-9

// A surprise that's within this fraction of another ties with it.
const tie_ratio = 1e-6

// What rebuilding usually does to one varying column.
pub data Usual {
  freedom: F64,  // How much of a change in this column alone is lost there, from 0 to 1.
  loss: F64,
}

// Returns what's usual in each column, given the root mean square of the rows' losses there.
// `noise` is the distance that's taken for rounding in a row of the usual length.
pub fn usual_of(directions: [List<F64>], losses: [F64], noise: F64) -> List<Usual> {
  claim result.size == losses.size

  var squares = List.filled(losses.size, 0.0)
  for direction in directions { vectors.add_squares(edit squares, direction, 1.0) }
  List.filled_by(losses.size, at => {
    // Rounding can take the squares just over 1.
    freedom = max(1.0 - squares[at], 0.0)
    Usual { freedom, loss: max(losses[at], noise * freedom.sqrt()) }
  })
}

// Returns the root mean square of the training rows' losses in each column. They lose just what
// lies along the directions that were dropped, so it's much quicker than rebuilding them.
pub fn training_losses(dropped: [svd.Singular], row_count: Size, width: Size) -> List<F64> {
  claim result.size == width

  // Measuring in the largest value keeps the squares in range.
  unit = vectors.largest_magnitude(dropped.map(singular => singular.value))
  var squares = List.filled(width, 0.0)
  for singular in dropped {
    vectors.add_squares(edit squares, singular.direction, singular.value / unit)
  }

  squares.map(square => unit * (square / F64(row_count)).sqrt())
}

pub fn Usual.is_whole(self) -> Bool { @freedom <= whole_freedom }

// Returns the positions of the `count` largest surprises that are above 0, largest first.
pub fn rank(surprises: [F64], count: Size) -> List<Int> {
  var left = copy surprises, ranked = List<Int>()
  while ranked.size < count {
    largest = vectors.largest_magnitude(left)
    if largest == 0.0 { break }
    at = left.find_where(surprise => surprise >= (1.0 - tie_ratio) * largest)
      else panic("no surprise is negative or a NaN")
    ranked.push(at)
    left[at] = 0.0
  }

  ranked
}

test rank {
  [1.0, 0.0, 3.0, 2.0], 9        => [2, 3, 0]
  [1.0, 0.0, 3.0, 2.0], 2        => [2, 3]
  [1.0], 0                       => []
  [1e9 - 990.0, 1e9], 2          => [0, 1]
  [1e9 - 1010.0, 1e9], 2         => [1, 0]
  [1e-9, 2e-9], 2                => [1, 0]
  [0.9999984, 0.9999992, 1.0], 3 => [1, 2, 0]  // The first only ties with the second.
}
