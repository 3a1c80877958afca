// Watches rows at a chosen rate of false alarms, by limits that come from good rows.

part of pca

pub type Measure = distance | reach | surprise

// A row's three measures, or a watch's limits for them.
pub data Measures {
  distance: F64,
  reach: F64,
  surprise: F64,  // The largest of any column, or 0 if there's none.
}

// What a watch makes of one row.
pub data Verdict {
  measures: Measures,
  over: List<Measure>,  // Those that are over their limits by more than rounding could explain.
  changed_constants: List<Text>,  // As in a score.
}

// A model, and the limits that good rows seldom go over. It never changes afterward.
pub type Watch { model: Model, pub readonly limits: Measures }

// Makes a watch that raises about one false alarm in `one_in` good rows, or fewer. That holds if
// `good_rows` weren't used in training, and are like those to come.
pub fn Model.watch(self, good_rows: [List<F64>], one_in: Int) -> Watch fails WatchProblem {
  spec has_enough = one_in >= 2 and good_rows.size >= 3 * one_in - 1
  claim succeeds == (has_enough and @measure_good_rows(good_rows) returns _)
  claim if one_in < 2 { fails :rate_out_of_range(_) }
  claim if one_in >= 2 and not has_enough {
    fails :too_few_rows(needed, _) and needed == 3 * one_in - 1
  }

  claim if succeeds { identical(result.model, self) }

  // Each limit is the k-th largest of the good rows' values.
  spec k = (good_rows.size + 1) / (3 * max(one_in, 2))
  claim if succeeds and @measure_good_rows(good_rows) returns measured {
    rate.is_largest_at(result.limits.distance, measured.map(measures => measures.distance), k)
      and rate.is_largest_at(result.limits.reach, measured.map(measures => measures.reach), k)
      and rate.is_largest_at(result.limits.surprise, measured.map(measures => measures.surprise), k)
  }

  place = rate.place_of_limit(good_rows.size, one_in)
  measured = @measure_good_rows(good_rows)
  limits = Measures {
    distance: rate.largest_at(measured.map(measures => measures.distance), place),
    reach: rate.largest_at(measured.map(measures => measures.reach), place),
    surprise: rate.largest_at(measured.map(measures => measures.surprise), place),
  }

  Watch { model: self, limits }
}

fn Model.measure_good_rows(self, rows: [List<F64>]) -> List<Measures> fails WatchProblem {
  claim succeeds == every row in rows {
    @examine_to_watch(row) returns examined and examined.score.changed_constants.is_empty()
  }

  claim if succeeds {
    result.size == rows.size and every at, row in rows {
      @examine_to_watch(row) returns examined and identical(result[at], examined.measures())
    }
  }

  claim if succeeds {
    every measures in result { measures.are_finite() }
  }

  var measured = List<Measures>()
  for at, row in rows {
    examined = @examine_to_watch(row) catch problem { fail :bad_row(at, problem) }
    changed = examined.score.changed_constants
    if not changed.is_empty() { fail :changed_constants(at, changed) }
    measured.push(examined.measures())
  }

  measured
}

// Measures a row, and compares it with the limits.
pub fn Watch.check(self, row: [F64]) -> Verdict fails RowProblem {
  claim if input.is_row(row, @model.columns.size) { succeeds or fails :too_large } else { fails }
  claim succeeds == (@model.examine_to_watch(row) returns _)
  claim if succeeds { result.measures.are_finite() }
  claim if succeeds {
    @model.score(row) returns score
      and result.measures.distance == score.distance
      and result.changed_constants == score.changed_constants
  }

  // A row is measured just as the good rows were.
  claim if succeeds and @model.examine_to_watch(row) returns examined {
    identical(result.measures, examined.measures())
  }

  // A measure that's within its limit is never over.
  claim if succeeds {
    every measure in result.over { result.measures.of(measure) > @limits.of(measure) }
  }

  claim if succeeds and @model.examine_to_watch(row) returns examined {
    result.is_alarm()
      == (not examined.score.changed_constants.is_empty()
        or @model.is_over(examined, :distance, @limits.distance)
        or @model.is_over(examined, :reach, @limits.reach)
        or @model.is_over(examined, :surprise, @limits.surprise))
  }

  examined = @model.examine_to_watch(row)
  Verdict {
    measures: examined.measures(),
    over: Measure.all.filter(measure => @model.is_over(examined, measure, @limits.of(measure))),
    changed_constants: examined.score.changed_constants,
  }
}

// Whether the row raises an alarm.
pub fn Verdict.is_alarm(self) -> Bool { not @over.is_empty() or not @changed_constants.is_empty() }

// Returns the positions of the rows that raise an alarm, in order. It only fails with `:bad_row`.
pub fn Watch.alarming_rows(self, rows: [List<F64>]) -> List<Int> fails TableProblem {
  claim succeeds == every row in rows { @check(row) returns _ }
  claim if succeeds {
    flagging.lists_flagged(result, rows, row => @check(row).is_alarm())
  }

  claim if fails problem {
    flagging.names_refused(problem, rows, row => @check(row).is_alarm())
  }

  flagging.flagged_rows(rows, row => @check(row).is_alarm())
}

pub fn Measures.of(self, measure: Measure) -> F64 {
  match measure {
    :distance => @distance
    :reach => @reach
    :surprise => @surprise
  }
}

spec fn Measures.are_finite(self) -> Bool {
  @distance.is_finite() and @reach.is_finite() and @surprise.is_finite()
}

// Whether a measure is over a limit by more than rounding could explain. The allowances come from
// the row alone, so that a far good row can't blind the watch.
fn Model.is_over(self, examined: Examined, measure: Measure, limit: F64) -> Bool {
  examined.measures().of(measure) > limit and match measure {
    :distance => @least_distance(examined) > limit
    :reach => @least_reach(examined) > limit
    :surprise => @least_surprises(examined).any(least => least > limit)
  }
}

fn Model.least_distance(self, examined: Examined) -> F64 {
  Projection { distance, rounding, .. } = examined.projection
  distance - rounding.distance_allowance(@directions, examined.losses)
}

fn Model.least_reach(self, examined: Examined) -> F64 {
  Projection { coordinates, rounding, .. } = examined.projection
  @reach_of(List.filled_by(@components.size, at => {
    rounding.least_coordinate(coordinates[at], @directions[at], @components[at].variance)
  }))
}

fn Model.least_surprises(self, examined: Examined) -> List<F64> {
  List.filled_by(@usual.size, at => {
    least_surprise(examined.surprises[at], examined.allowances[at], @usual[at])
  })
}

// Examines a row whose largest surprise is needed, and so mustn't overflow.
fn Model.examine_to_watch(self, row: [F64]) -> Examined fails RowProblem {
  claim if input.is_row(row, @columns.size) { succeeds or fails :too_large } else { fails }
  claim if succeeds { @score(row) returns score and identical(result.score, score) }
  claim if succeeds { result.measures().are_finite() }

  examined = @examine(row)
  if not examined.measures().surprise.is_finite() { fail :too_large }
  examined
}

fn Examined.measures(self) -> Measures {
  Measures {
    distance: @score.distance,
    reach: @reach,
    surprise: vectors.largest_magnitude(@surprises),
  }
}
