// Watches rows at a chosen rate of false alarms, by limits that come from good rows.

part of pca

// A row's three measures, or a watch's limits for them.
pub data Measures {
  distance: F64,
  reach: F64,
  surprise: F64,  // The largest of any column, or 0 if there's none.
}

// A model, and the limits that good rows seldom go over. It never changes afterward.
pub type Watch { model: Model, pub readonly limits: Measures }

// Makes a watch that raises about one false alarm in `one_in` good rows, or fewer. That holds if
// `good_rows` weren't used in training, and are like those to come.
pub fn Model.watch(self, good_rows: [List<F64>], one_in: Int) -> Watch fails WatchProblem {
  place = rate.place_of_limit(good_rows.size, one_in)
  var measured = List<Measures>()
  for at, row in good_rows {
    examined = @examine_to_watch(row) catch problem { fail :bad_row(at, problem) }
    changed = examined.score.changed_constants
    if not changed.is_empty() { fail :changed_constants(at, changed) }
    measured.push(examined.measures())
  }

  limits = Measures {
    distance: rate.largest_at(measured.map(measures => measures.distance), place),
    reach: rate.largest_at(measured.map(measures => measures.reach), place),
    surprise: rate.largest_at(measured.map(measures => measures.surprise), place),
  }

  Watch { model: self, limits }
}

// Examines a row whose largest surprise is needed, and so mustn't overflow.
fn Model.examine_to_watch(self, row: [F64]) -> Examined fails RowProblem {
  examined = @examine(row)
  if not examined.measures().surprise.is_finite() { fail :too_large }
  examined
}

fn Examined.measures(self) -> Measures {
  Measures {
    distance: @score.distance,
    reach: @reach,
    surprise: vectors.largest_magnitude(@surprises),
  }
}
