// How surprising a loss is in each column, and which columns are the most surprising.

import ./linear/svd
import ./linear/vectors

// A column with no more freedom than this is rebuilt whole.
const whole_freedom = 1e-9

// A surprise that's within this fraction of another ties with it.
const tie_ratio = 1e-6

// What rebuilding usually does to one varying column.
pub data Usual {
  freedom: F64,  // How much of a change in this column alone is lost there, from 0 to 1.
  loss: F64,
}

// Returns what's usual in each column, given the root mean square of the rows' losses there.
// `noise` is the distance that's taken for rounding in a row of the usual length.
pub fn usual_of(directions: [List<F64>], losses: [F64], noise: F64) -> List<Usual> {
  claim result.size == losses.size

  var squares = List.filled(losses.size, 0.0)
  for direction in directions { vectors.add_squares(edit squares, direction, 1.0) }
  List.filled_by(losses.size, at => {
    // Rounding can take the squares just over 1.
    freedom = max(1.0 - squares[at], 0.0)
    Usual { freedom, loss: max(losses[at], noise * freedom.sqrt()) }
  })
}

// Returns the root mean square of the training rows' losses in each column. They lose just what
// lies along the directions that were dropped, so it's much quicker than rebuilding them.
pub fn training_losses(dropped: [svd.Singular], row_count: Size, width: Size) -> List<F64> {
  claim result.size == width

  // Measuring in the largest value keeps the squares in range.
  unit = vectors.largest_magnitude(dropped.map(singular => singular.value))
  var squares = List.filled(width, 0.0)
  for singular in dropped {
    vectors.add_squares(edit squares, singular.direction, singular.value / unit)
  }

  squares.map(square => unit * (square / F64(row_count)).sqrt())
}

pub fn Usual.is_whole(self) -> Bool { @freedom <= whole_freedom }

// Whether `at` comes next after the positions in `ranked`: of those that are left, it's the first
// whose surprise is above 0 and within a millionth of the largest.
pub spec fn is_next(surprises: [F64], ranked: [Int], at: Int) -> Bool {
  0 <= at < surprises.size
    and not ranked.has(at)
    and surprises[at] > 0.0
    and (every other in 0..surprises.size {
      ranked.has(other) or not beats(surprises[other], surprises[at])
    })
    and every earlier in 0..at {
      ranked.has(earlier) or surprises[earlier] == 0.0 or any other in 0..surprises.size {
        not ranked.has(other) and beats(surprises[other], surprises[earlier])
      }
    }
}

spec fn beats(surprise: F64, other: F64) -> Bool { (1.0 - 1e-6) * surprise > other }

// Whether `ranked` is the positions of the `count` largest surprises, or of all that are above 0.
pub spec fn is_ranking(ranked: [Int], surprises: [F64], count: Int) -> Bool {
  ranked.size <= count
    and (every place, at in ranked { is_next(surprises, ranked[..place], at) })
    and (ranked.size == count
      or every at, surprise in surprises { ranked.has(at) or surprise == 0.0 })
}

// Returns the positions of the `count` largest surprises that are above 0, largest first.
pub fn rank(surprises: [F64], count: Size) -> List<Int> {
  require surprises.all(surprise => surprise >= 0.0)

  claim is_ranking(result, surprises, count)

  var left = copy surprises, ranked = List<Int>()
  while ranked.size < count {
    invariant every at, surprise in surprises {
      identical(left[at], if ranked.has(at) { 0.0 } else { surprise })
    }

    largest = vectors.largest_magnitude(left)
    if largest == 0.0 { break }
    at = left.find_where(surprise => surprise > 0.0 and surprise >= (1.0 - tie_ratio) * largest)
      else panic("the largest ties with itself")
    prove every other in 0..left.size { not beats(left[other], left[at]) } by {
      tie_grows(left[other], largest)
    }

    prove any other in 0..left.size { not ranked.has(other) and surprises[other] == largest }
    prove every earlier in 0..at { left[earlier] == 0.0 or beats(largest, left[earlier]) }
    prove is_next(surprises, ranked, at)
    ranked.push(at)
    left[at] = 0.0
  }

  ranked
}

proof fn tie_grows(small: F64, large: F64) {
  require 0.0 <= small <= large
  claim (1.0 - tie_ratio) * small <= (1.0 - tie_ratio) * large
}

test rank {
  [1.0, 0.0, 3.0, 2.0], 9        => [2, 3, 0]
  [1.0, 0.0, 3.0, 2.0], 2        => [2, 3]
  [1.0], 0                       => []
  [1e9 - 990.0, 1e9], 2          => [0, 1]
  [1e9 - 1010.0, 1e9], 2         => [1, 0]
  [1e-9, 2e-9], 2                => [1, 0]
  [0.9999984, 0.9999992, 1.0], 3 => [1, 2, 0]  // The first only ties with the second.
}
