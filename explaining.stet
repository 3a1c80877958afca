// Explains a row: how far out it is, and which columns are to blame.

part of pca

// A column in which a row is further from its rebuilt self than rounding could explain.
pub data Suspect {
  column: Text,
  surprise: F64,  // How many times its usual loss the column loses.
  expected: F64,  // The value, in its own units, that makes the distance least, given the others.
}

// What's unusual about one row.
pub data Explanation {
  distance: F64,  // As in a score.
  changed_constants: List<Text>,  // As in a score.
  reach: F64,  // How far out the row is along the components, in their standard deviations.
  suspects: List<Suspect>,  // Largest surprise first. Ties go in the table's order.
}

// All that's measured of one row.
type Examined {
  projection: Projection,
  score: Score,           // That of the same projection.
  losses: List<F64>,      // The projection's `lost`, made exact enough to judge each column by.
  allowances: List<F64>,  // What rounding could add to each loss.
  surprises: List<F64>,   // One for each varying column. It's infinite if it overflows.
  reach: F64,
}

// Says how a row departs from the training rows, and names up to `count` suspects.
pub fn Model.explain(self, row: [F64], count: Size) -> Explanation fails RowProblem {
  claim if input.is_row(row, @columns.size) { succeeds or fails :too_large } else { fails }
  claim if succeeds {
    @score(row) returns score
      and result.distance == score.distance
      and result.changed_constants == score.changed_constants
  }

  claim if succeeds {
    result.reach.is_finite() and every suspect in result.suspects {
      suspect.surprise.is_finite() and suspect.expected.is_finite()
    }
  }

  // The suspects are the varying columns that the ranking picks, each with its own surprise.
  claim if succeeds and @examine(row) returns examined {
    spec ranked = ranking.largest_above_zero(examined.surprises, count)
    result.suspects.size == ranked.size and every place, suspect in result.suspects {
      suspect.column == @columns[@varying[ranked[place]]].name
        and suspect.surprise == examined.surprises[ranked[place]]
    }
  }

  Examined { projection, score, reach, surprises, .. } = @examine(row)

  // The distance is least where a column loses nothing, which is where the others rebuild just the
  // part of its value that it doesn't rebuild itself.
  from_others = subspace.rebuilt_from_others(@directions, projection.point)
  suspects = ranking.largest_above_zero(surprises, count).map(index => Suspect {
    column: @columns[@varying[index]].name,
    surprise: surprises[index],
    expected: @columns[@varying[index]].restore(from_others[index] / @usual[index].freedom),
  })

  if not suspects.all(suspect => suspect.surprise.is_finite() and suspect.expected.is_finite()) {
    fail :too_large
  }

  Explanation {
    distance: score.distance,
    changed_constants: score.changed_constants,
    reach,
    suspects,
  }
}

fn Model.examine(self, row: [F64]) -> Examined fails RowProblem {
  claim if input.is_row(row, @columns.size) { succeeds or fails :too_large } else { fails }
  claim if succeeds { @score(row) returns score and identical(result.score, score) }
  claim if succeeds {
    result.reach.is_finite() and result.surprises.size == @varying.size
  }

  projection = @projection_of(row)
  score = @score_of(row, projection, default_tolerance)
  reach = @reach_of(projection.coordinates)
  if not reach.is_finite() { fail :too_large }

  // Rounding leaves a trace of the components in what's lost, which could outweigh the loss in a
  // column with little freedom. So they're taken out again.
  losses = refuse_overflow(@lost_from(projection.lost))
  allowances = projection.rounding.loss_allowances(@rounding, @directions, @usual)
  surprises = List.filled_by(@varying.size, index => {
    (usual, loss) = (@usual[index], losses[index].abs())
    if not usual.is_whole() and loss > allowances[index] { loss / usual.loss } else { 0.0 }
  })

  Examined { projection, score, losses, allowances, surprises, reach }
}

fn Model.reach_of(self, coordinates: [F64]) -> F64 {
  vectors.length(
    List.filled_by(@components.size, at => coordinates[at] / @components[at].variance.sqrt())
  )
}
