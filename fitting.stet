// Fits a model to a table.

part of pca

// Finds the fewest components that preserve `share` of the table's variance, such as 0.95. Each
// row has a value for each name. The `leave_out` wildest rows are left out, and the rest are the
// training rows.
pub fn fit(
  rows: [List<F64>],
  names: [Text],
  share: F64,
  scaling: Scaling = :center_only,
  leave_out: Size = 0,
) -> Model fails TableProblem {
  // A bad table or share is refused, with a reason that's true, and so is too large a count.
  // Anything else is only refused if its numbers don't fit.
  spec is_table = input.is_table(rows, names)
  spec remaining = max(rows.size - leave_out, 0)
  spec is_valid = is_table and remaining >= 2 and 0.0 < share <= 1.0
  claim if is_valid { succeeds or fails :spread_out_of_range } else { fails }
  claim if not is_valid and fails problem {
    if not is_table {
      input.is_fault_of_table(problem, rows, names)
        or (problem is :share_out_of_range and not (0.0 < share <= 1.0))
    } else if remaining < 2 {
      problem is :too_few_rows(count) and count == remaining
    } else {
      problem is :share_out_of_range
    }
  }

  // With a count of 0, every row is a training row.
  claim if leave_out == 0 {
    if fit_whole(rows, names, share, scaling) returns whole {
      succeeds and identical(result, whole)
    } else {
      fails
    }
  }

  // Otherwise the wildest rows go. That takes the whole table's standard deviations, and nothing
  // more of it has to fit.
  claim if is_valid and leave_out > 0 {
    if columns.measure_all(rows, names, :unit_variance, scaling) returns scaled {
      spec wildest = wildness.wildest(rows, scaled, leave_out)
      succeeds == (fit_whole(without(rows, wildest), names, share, scaling) returns _)
        and if succeeds {
          result.left_out == wildest
            and wildness.are_wildest(result.left_out, wildness.of_rows(rows, scaled), leave_out)
            and wildness.ties_keep_order(result.left_out, wildness.of_rows(rows, scaled))
        }
    } else {
      fails
    }
  }

  // Only the rows that aren't listed have a say in the model.
  claim if succeeds { result.left_out.size == leave_out }
  claim if succeeds and leave_out > 0 {
    fit_whole(without(rows, result.left_out), names, share, scaling) returns by_hand
      and identical(result, Model { ..by_hand, left_out: result.left_out })
  }

  if leave_out == 0 { return fit_whole(rows, names, share, scaling) }

  input.check_table(rows, names)
  input.check_remaining(rows.size, leave_out)
  input.check_share(share)

  // Wildness is in standard deviations, whatever the model's scaling is.
  scaled = columns.measure_all(rows, names, :unit_variance, scaling)
  left_out = wildness.wildest(rows, scaled, leave_out)
  Model { ..fit_whole(without(rows, left_out), names, share, scaling), left_out }
}

// Returns the rows that aren't at any of `positions`, in their order.
fn without(rows: [List<F64>], positions: [Int]) -> List<List<F64>> {
  spec staying = range_list(0, rows.size).filter(at => not positions.has(at))
  claim result.size == staying.size
    and every index, at in staying { identical(result[index], rows[at]) }
  claim result.size >= rows.size - positions.size

  proof few_go(rows.size, positions)
  gone = Set.of(positions)
  kept = List.filled_by(rows.size, at => at).filter(at => not gone.has(at))
  prove kept == staying
  kept.map(at => copy rows[at])
}

// Each position takes at most one row away.
proof fn few_go(row_count: Size, positions: [Int]) {
  claim range_list(0, row_count).count(at => not positions.has(at)) >= row_count - positions.size

  if positions.last() is some(last) {
    before = positions[..positions.size - 1]
    few_go(row_count, before)
  }
}

// Fits a model with every row as a training row.
fn fit_whole(rows: [List<F64>], names: [Text], share: F64, scaling: Scaling) -> Model
    fails TableProblem {
  // A bad table is refused, and a good one only if its numbers don't fit.
  spec is_valid = input.is_table(rows, names) and 0.0 < share <= 1.0
  claim if is_valid { succeeds or fails :spread_out_of_range } else { fails }

  // The reason that's given for a bad one is true.
  claim if not is_valid and fails problem {
    input.is_fault_of_table(problem, rows, names)
      or (problem is :share_out_of_range and not (0.0 < share <= 1.0))
  }

  // Refusing a good one takes a column's deviation, or a kept variance, that a float can't hold.
  claim if is_valid {
    if columns.measure_all(rows, names, scaling, scaling) returns measured {
      spec kept = kept_variances(decompose_varying(rows, measured).singulars, rows.size, share)
      succeeds == kept.all(variance => spread.is_normal(variance))
    } else {
      fails
        and not (columns.all_fit(rows, names.size, scaling)
          and columns.is_wide_enough(rows, names.size, scaling))
    }
  }

  claim if succeeds { result.left_out.is_empty() }

  // A column is set aside exactly when only rounding moves it, and then it has no weight.
  claim if succeeds { columns.describe(result.columns, rows, names) }
  claim if succeeds {
    every component in result.components {
      every at, column in result.columns {
        if column.is_constant { component.weights[at] == 0.0 }
      }
    }
  }

  // No direction has a larger share than one before it, so none that's dropped beats a kept one.
  claim if succeeds {
    every at, later in result.all_shares {
      every earlier in 0..at { not (later > result.all_shares[earlier]) }
    }
  }

  // The fewest leading components that reach the share are kept.
  claim if succeeds {
    selection.is_fewest(result.components.size, result.all_shares, share)
  }

  claim if succeeds {
    every at, component in result.components { identical(component.share, result.all_shares[at]) }
  }

  // Only a short table's limit comes from rows that were held out, and that never lowers it.
  claim if succeeds {
    identical(
      result.baseline_distance,
      if 3 <= rows.size < 10 * result.columns.count(column => not column.is_constant) {
        max(
          result.typical_distance,
          holdout.measure(points.sorted(rows, result.columns), result.components.size).distance,
        )
      } else {
        result.typical_distance
      },
    )
  }

  input.check_table(rows, names)
  input.check_share(share)

  measured = columns.measure_all(rows, names, scaling, scaling)
  whole = decompose_varying(rows, measured)
  components = choose_components(whole.singulars, measured, rows.size, share)
  varying = varying_positions(measured)
  directions = components.map(component => varying.map(at => component.weights[at]))

  training = typical.of_training_rows(rows, measured, whole, directions)
  baseline = baseline_of(training, rows, measured, components.size)
  variances = components.map(component => component.variance)
  rounding = ModelRounding.new(measured, whole.singulars, rows.size, variances, directions)
  usual = surprise.usual_of(directions, baseline.losses, rounding.noise)

  Model {
    left_out: [],
    columns: measured,
    components,
    all_shares: spread.shares_of(whole.singulars),
    typical_distance: training.distance,
    baseline_distance: baseline.distance,
    varying,
    directions,
    usual,
    rounding,
  }
}

// Decomposes the centered and scaled table, without its constant columns.
fn decompose_varying(rows: [List<F64>], measured: [Column]) -> svd.Decomposition {
  claim svd.is_descending(result.singulars)

  svd.decompose(points.sorted(rows, measured))
}

// Makes components of the fewest leading directions that reach `share`.
fn choose_components(
  singulars: [svd.Singular],
  measured: [Column],
  row_count: Size,
  share: F64,
) -> List<Component> fails TableProblem {
  proved require svd.is_descending(singulars)

  variances = kept_variances(singulars, row_count, share)
  if not variances.all(variance => spread.is_in_range(variance)) { fail :spread_out_of_range }

  shares = spread.shares_of(singulars)
  List.filled_by(variances.size, at => Component {
    variance: variances[at],
    share: shares[at],
    weights: weights_by_column(singulars[at].direction, measured),
  })
}

// Returns the variances of the fewest leading directions that reach `share`.
fn kept_variances(singulars: [svd.Singular], row_count: Size, share: F64) -> List<F64> {
  proved require svd.is_descending(singulars)

  claim selection.is_fewest(result.size, spread.shares_of(singulars), share)

  kept = selection.count_to_keep(spread.shares_of(singulars), share)
  spread.variances_of(singulars[..kept], row_count)
}

// Puts the constant columns back into a direction among the varying ones, and fixes its sign.
fn weights_by_column(direction: [F64], measured: [Column]) -> List<F64> {
  claim weights.is_oriented(result) and result.size == measured.size
  claim every weight in result { -1.0 <= weight <= 1.0 }
  claim every at, column in measured {
    if column.is_constant { result[at] == 0.0 }
  }

  // Rounding can take a unit vector's weight just over 1.
  var by_column = List.filled(measured.size, 0.0)
  for index, at in varying_positions(measured) { by_column[at] = direction[index].clamp(-1.0, 1.0) }
  prove every weight in by_column { not (weight.abs() > 1.0) }
  weights.oriented(by_column)
}

// Returns what a new row is compared with. That's what the training rows lose, or in a short table
// what they lose when they're held out of a model with `kept` components, if that's more.
fn baseline_of(training: Typical, rows: [List<F64>], measured: [Column], kept: Size) -> Typical {
  if not holdout.is_short(rows.size, varying_positions(measured).size) { return training }
  training.at_least(holdout.measure(points.sorted(rows, measured), kept))
}
