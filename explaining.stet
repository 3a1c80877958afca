// Explains a row: how far out it is, and which columns are to blame.

part of pca

// What's unusual about one row.
pub data Explanation {
  distance: F64,  // As in a score.
  changed_constants: List<Text>,  // As in a score.
  reach: F64,  // How far out the row is along the components, in their standard deviations.
}

// Says how a row departs from the training rows.
pub fn Model.explain(self, row: [F64]) -> Explanation fails RowProblem {
  score = @score(row)
  Explanation {
    distance: score.distance,
    changed_constants: score.changed_constants,
    reach: @reach_of(subspace.coordinates_of(@directions, @standardize(row))),
  }
}

fn Model.reach_of(self, coordinates: [F64]) -> F64 fails RowProblem {
  reach = vectors.length(
    List.filled_by(@components.size, at => coordinates[at] / @components[at].variance.sqrt())
  )
  if not reach.is_finite() { fail :too_large }
  reach
}
