// How surprising a loss is in each column.

import ./linear/vectors

// A column with no more freedom than this is rebuilt whole.
const whole_freedom = 1e-9

// What rebuilding usually does to one varying column.
pub data Usual {
  freedom: F64,  // How much of a change in this column alone is lost there, from 0 to 1.
  loss: F64,
}

// Returns what's usual in each column, given the root mean square of the rows' losses there.
// `noise` is the distance that's taken for rounding in a row of the usual length.
pub fn usual_of(directions: [List<F64>], losses: [F64], noise: F64) -> List<Usual> {
  claim result.size == losses.size

  var squares = List.filled(losses.size, 0.0)
  for direction in directions { vectors.add_squares(edit squares, direction, 1.0) }
  List.filled_by(losses.size, at => {
    // Rounding can take the squares just over 1.
    freedom = max(1.0 - squares[at], 0.0)
    Usual { freedom, loss: max(losses[at], noise * freedom.sqrt()) }
  })
}

pub fn Usual.is_whole(self) -> Bool { @freedom <= whole_freedom }

// The most that the column loses when the others change by a length of 1. The freedom's last digit
// is added, since it rounds to 1 where the weights are small.
pub fn Usual.coupling(self) -> F64 { (@freedom * (1.0 - @freedom + F64.epsilon())).sqrt() }
