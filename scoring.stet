// Scores how well a model describes a row.

part of pca

// How well a model describes one row. Distances cover the columns that varied in training, and
// are in standard deviations if those were scaled, or else in their own units.
pub data Score {
  distance: F64,  // How far the row is from what projecting and rebuilding it gives.
  limit: F64,  // The largest distance that counts as well described.
  changed_constants: List<Text>,  // The constant columns that the row changes, beyond rounding.
}

// How many times the baseline distance a well-described row may be from its rebuilt self.
pub type Tolerance = F64 where it.is_finite() and it >= 0.0

pub const default_tolerance = 3.0

// Measures what projecting and rebuilding a row loses.
pub fn Model.score(self, row: [F64], tolerance: Tolerance = default_tolerance) -> Score
    fails RowProblem {
  claim if succeeds { result.distance.is_finite() and result.limit.is_finite() }
  claim if input.is_row(row, @columns.size) { succeeds or fails :too_large } else { fails }

  // A good row is refused only if its own distance overflows, whatever the tolerance is.
  claim if input.is_row(row, @columns.size) {
    succeeds
      == (input.is_row(@lost_from(@point_of(row)), @varying.size)
        and vectors.length(@lost_from(@point_of(row))).is_finite())
  }

  // Just the constant columns that changed are listed, in the table's order.
  claim if succeeds {
    result.changed_constants
      == range_list(0, @columns.size)
        .filter(at => @columns[at].is_changed_by(row[at]))
        .map(at => @columns[at].name)
  }

  // A row that's within the caller's tolerance and keeps the constants is never flagged.
  spec keeps_constants = every at, column in @columns { not column.is_changed_by(row[at]) }

  claim if succeeds and keeps_constants and result.distance <= tolerance * @baseline_distance {
    not result.is_poor()
  }

  // So holding rows out never flags one that the training rows' own distances would pass.
  claim if succeeds and keeps_constants and result.distance <= tolerance * @typical_distance {
    not result.is_poor()
  }

  // One that changes a constant is always flagged, and so is one that's beyond the tolerance,
  // unless rounding could explain that.
  claim if succeeds {
    result.is_poor() == (result.distance > result.limit or not keeps_constants)
  }

  claim if succeeds {
    spec point = @point_of(row)
    spec coordinates = subspace.coordinates_of(@directions, point)
    spec rounding = @rounding.of_row(row, @columns, @varying, point, coordinates)
    result.limit == min(
      max(
        tolerance * @baseline_distance,
        rounding.distance_allowance(@directions, @lost_from(point)),
      ),
      F64.max_value(),
    )
  }

  // The distance is what projecting the row and rebuilding it loses, before it's scaled back.
  claim if succeeds {
    identical(result.distance, vectors.length(@lost_from(@point_of(row))))
  }

  score = @score_of(row, @projection_of(row), tolerance)

  // A larger baseline never gives a lower limit.
  prove if score.distance <= tolerance * @typical_distance { score.distance <= score.limit } by {
    prove not (tolerance * @baseline_distance < tolerance * @typical_distance)
  }

  score
}

fn Model.score_of(self, row: [F64], projection: Projection, tolerance: Tolerance) -> Score {
  // No distance is over the largest float, so stopping there changes no verdict.
  allowance = projection.rounding.distance_allowance(@directions, projection.lost)
  limit = min(max(tolerance * @baseline_distance, allowance), F64.max_value())
  if not limit.is_finite() {
    panic("the baseline distance and rounding's allowance are numbers")
  }

  Score { distance: projection.distance, limit, changed_constants: @changed_constants(row) }
}

fn Model.changed_constants(self, row: [F64]) -> List<Text> {
  require row.size == @columns.size

  claim result
    == range_list(0, @columns.size)
      .filter(at => @columns[at].is_changed_by(row[at]))
      .map(at => @columns[at].name)
  claim result.is_empty() == every at, column in @columns { not column.is_changed_by(row[at]) }

  var names = List<Text>()
  for at, column in @columns {
    if column.is_changed_by(row[at]) { names.push(column.name) }
  }

  names
}

// Whether the model describes the row poorly.
pub fn Score.is_poor(self) -> Bool { @distance > @limit or not @changed_constants.is_empty() }

// Returns the positions of the rows that the model describes poorly, in order. It only fails with
// `:bad_row`.
pub fn Model.poor_rows(
  self,
  rows: [List<F64>],
  tolerance: Tolerance = default_tolerance,
) -> List<Int> fails TableProblem {
  claim succeeds == every row in rows { @score(row, tolerance) returns _ }
  claim if succeeds {
    flagging.lists_flagged(result, rows, row => @score(row, tolerance).is_poor())
  }

  claim if fails problem {
    flagging.names_refused(problem, rows, row => @score(row, tolerance).is_poor())
  }

  flagging.flagged_rows(rows, row => @score(row, tolerance).is_poor())
}
