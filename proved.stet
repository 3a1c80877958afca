// Rules that take several calls to state.

import ./pca

// Whatever a model was trained on and is asked to rebuild, a column that never varied in training
// comes back with its value.
pub fn rebuild_after_fit(
  rows: [List<F64>],
  names: [Text],
  share: F64,
  scaling: pca.Scaling,
  coordinates: [F64],
) -> List<F64> {
  claim if succeeds {
    every at in 0..names.size {
      if rows.all(row => row[at] == rows[0][at]) { result[at] == rows[0][at] }
    }
  }

  pca.fit(rows, names, share, scaling).rebuild(coordinates)
}

// No training row counts as changing a constant column.
pub fn score_training_row(
  rows: [List<F64>],
  names: [Text],
  share: F64,
  scaling: pca.Scaling,
  index: Size,
) -> pca.Score {
  require index < rows.size

  claim if succeeds { result.changed_constants.is_empty() }

  pca.fit(rows, names, share, scaling).score(rows[index])
}

// Nor does one that stays when others are left out.
pub proof fn remaining_rows_keep_constants(
  rows: [List<F64>],
  names: [Text],
  share: F64,
  scaling: pca.Scaling,
  leave_out: Size,
) {
  claim if pca.fit(rows, names, share, scaling, leave_out) returns model {
    every at, row in rows {
      if not model.left_out.has(at) and model.score(row) returns score {
        score.changed_constants.is_empty()
      }
    }
  }
}

// A new row's constant columns have no effect on its coordinates.
pub proof fn constants_are_not_projected(model: pca.Model, a: [F64], b: [F64]) {
  require a.size == model.columns.size, b.size == a.size
  require every at, column in model.columns { column.is_constant or identical(a[at], b[at]) }

  claim if model.project(a) returns from_a and model.project(b) returns from_b { from_a == from_b }
}
