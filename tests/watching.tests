// A watch's limits, refusals and alarms.

import pca
import random
import ./helpers {
  Height, Percent, Source, Width, expect_near, line, line_model, names_for, random_table, slab,
  slab_good_rows, slab_model,
}

fn listed(measures: pca.Measures) -> List<F64> {
  [measures.distance, measures.reach, measures.surprise]
}

fn with_fives(rows: [List<F64>]) -> List<List<F64>> { rows.map(row => row + [5.0]) }

fn fixed_model() -> pca.Model { pca.fit(with_fives(slab()), ["x", "y", "z", "fixed"], 0.95) }

fn refusal(model: pca.Model, rows: [List<F64>], one_in: Int) -> Text {
  _ = model.watch(rows, one_in) catch problem { return "{problem}" }
  "none"
}

test "each limit is one of the good rows' largest values" {
  expect_near(listed(slab_model().watch(slab_good_rows(), 2).limits), [2.5020, 1.4886, 2.5], 5e-5)
  expect_near(listed(slab_model().watch(slab_good_rows(), 4).limits), [2.7518, 1.6375, 2.75], 5e-5)
  expect_near(listed(slab_model(1.0).watch(slab_good_rows(), 2).limits), [0.0, 2.6753, 0.0], 5e-5)
}

test "a constant column changes no limit" {
  expect fixed_model().watch(with_fives(slab_good_rows()), 2).limits
    == slab_model().watch(slab_good_rows(), 2).limits
}

test "a watch takes a rate of one in 2 or more, and enough good rows for it" {
  (model, rows) = (slab_model(), slab_good_rows())
  expect model.watch(rows, each(1, 0, Int.min_value())) fails :rate_out_of_range(_)
  expect model.watch(rows, 5) fails :too_few_rows(14, 11)
  expect model.watch(rows[1..], 4) fails :too_few_rows(11, 10)
  expect model.watch([], 2) fails :too_few_rows(5, 0)
  expect refusal(model, rows, 1)
    == "the rate of false alarms has to be one in 2 or more, but it's one in 1"
  expect refusal(model, rows, 5)
    == "that rate of false alarms takes at least 14 good rows, but the table has 11"
  expect refusal(model, rows, Int.max_value()).contains("at least 27670116110564327420 good rows")
}

test "the first good row that changes a constant or can't be measured is named" {
  var rows = with_fives(slab_good_rows())
  rows[7][3] = F64.nan()
  expect fixed_model().watch(rows, 2) fails :bad_row(7, :not_finite(3))
  expect refusal(fixed_model(), rows, 2) == "row 7: value 3 isn't a finite number"

  rows[3][3] = 6.0
  expect fixed_model().watch(rows, 2) fails :changed_constants(3, _)
  expect refusal(fixed_model(), rows, 2) == "row 3: changes what was constant in \"fixed\""

  rows[1] = [1.0]
  expect fixed_model().watch(rows, 2) fails :bad_row(1, :wrong_size(4, 1))
  expect line_model().watch(line() + [[3.0, 1e300, -3.0]], 2) fails :bad_row(6, :too_large)
}

fn over_on_the_slab(row: [F64]) -> List<pca.Measure> {
  slab_model().watch(slab_good_rows(), 2).check(row).over
}

test over_on_the_slab {
  [-20.0, -2.5, 0.0] => []  // Its reach and its surprise are exactly at their limits.
  [20.001, 0.0, 0.0] => [:reach]
  [0.0, 0.0, 0.26]   => [:surprise]
  [0.0, 2.5, 0.2]    => [:distance]
  [30.0, 9.0, 0.0]   => [:distance, :reach, :surprise]
}

test "a verdict has the row's measures, and is an alarm if one is over" {
  watch = slab_model().watch(slab_good_rows(), 2)
  expect_near(listed(watch.check([40.0, 2.0, 1.0]).measures), [2.2361, 2.9772, 10.0], 5e-5)
  expect watch.check([0.0, 0.0, 0.26]).is_alarm() and not watch.check([-20.0, -2.5, 0.0]).is_alarm()
}

test "the alarming rows are listed in order" {
  expect slab_model().watch(slab_good_rows(), 2).alarming_rows(slab_good_rows()) == [0, 10]
  expect slab_model().watch(slab_good_rows(), 4).alarming_rows(slab_good_rows()).is_empty()
}

test "a row that's rebuilt whole can raise an alarm by its reach" {
  model = slab_model(1.0)
  watch = model.watch(slab_good_rows(), 2)
  verdict = watch.check([0.0, 0.0, 1.0])
  expect not model.score([0.0, 0.0, 1.0]).is_poor()
  expect verdict.is_alarm() and verdict.over == [:reach]
  expect verdict.measures.reach.is_near(9.8742, 5e-5)
  expect not watch.check([0.0, 1.0, 0.1]).is_alarm()
}

test "a changed constant raises an alarm by itself" {
  verdict = fixed_model().watch(with_fives(slab_good_rows()), 2).check([0.0, 0.0, 0.0, 6.0])
  expect verdict.is_alarm() and verdict.changed_constants == ["fixed"] and verdict.over.is_empty()
  expect fixed_model().explain([0.0, 0.0, 0.0, 6.0], 4).suspects.is_empty()
}

test "a model with no components is watched by its constants alone" {
  rows = List.filled(5, List.filled(2, 1.0))
  watch = pca.fit(rows, ["a", "b"], 0.9).watch(rows, 2)
  expect listed(watch.limits) == [0.0, 0.0, 0.0]
  expect watch.alarming_rows([[1.0, 1.0], [1.0, 3.0]]) == [1]
}

fn over_on_the_line(row: [F64]) -> List<pca.Measure> {
  line_model().watch(line()[..5], 2).check(row).over
}

test over_on_the_line {
  [2.7, 5.4, -2.7]    => []
  [3.0, 6.001, -3.0]  => [:distance, :surprise]
  [1e12, 2e12, -1e12] => [:reach]
}

test "a row that can't be measured is refused, and not passed as good" {
  watch = line_model().watch(line(), 2)
  expect watch.check([1.0]) fails :wrong_size(3, 1)
  expect watch.check([3.0, 1e300, -3.0]) fails :too_large
  expect watch.alarming_rows([[1.0, 2.0, -1.0], [1.0, F64.infinity(), 0.0], [1.0]]) fails :bad_row(
    1,
    :not_finite(1),
  )
}

test "a glitch among the good rows blinds the watch" {
  row = [0.0, 5000.0, 0.0]
  expect slab_model().watch(slab(), 10).check(row).over == [:distance, :surprise]

  blind = slab_model().watch(slab() + [[0.0, 9999.0, 0.0]], 10)
  expect_near([blind.limits.distance, blind.limits.surprise], [9999.0, 9999.0], 1e-9)
  expect not blind.check(row).is_alarm()
}

test "with a component for every column, only a watch catches a fault" {
  model = pca.fit(slab(), ["x", "y", "z"], 0.95, :unit_variance)
  row = [9999.0, 9999.0, 9999.0]
  explanation = model.explain(row, 3)
  expect model.components.size == 3 and not model.score(row).is_poor()
  expect explanation.suspects.is_empty() and explanation.reach.is_near(99_227.0, 0.5)
  expect model.watch(slab(), 10).check(row).over == [:reach]
}

test "one far good row doesn't blind the watch" {
  rows = List.filled_by(6, at => [1.0, 2.0].map(slope => slope * F64(at)))
  watch = pca.fit(rows, ["x", "y"], 0.9).watch(rows + [[1e12, 2e12]], 2)
  expect watch.check([3.0, 6.01]).over == [:distance, :surprise]
}

// The rules that every watch has to keep, on drawn tables.

test "among 200 sensors, a watch keeps its rate, and finds a broken one or a far row" {
  set_time_limit(120s)

  seed: u32 = each(1, 2)
  var source = Source.new(seed, 200), rng = random.new(seed)
  model = pca.fit(source.draw(each(500, 60), 0.2), names_for(200), 0.9, each(pca.Scaling.all))
  watch = model.watch(source.draw(599, 0.2), 100)
  expect watch.alarming_rows(source.draw(1000, 0.2)).size <= 30

  var found = 0
  for row in source.draw(200, 0.2) {
    at = rng.below(200)
    var broken = copy row
    broken[at] += 2.0
    first = model.explain(broken, 1).suspects[0]
    is_blamed = first.column == "c{at}" and first.expected.is_near(row[at], 1.0)
    if is_blamed and watch.check(broken).is_alarm() { found += 1 }
  }

  expect found >= 196
  expect source.draw(200, 0.2, first: 8.0).count(row => watch.check(row).over.has(:reach)) >= 196
}

// Some good rows are repeated, so that values tie.
test "limits are the k-th largest values, few good rows alarm, and a larger N adds no alarm" (
  seed: u32,
  height: Height,
  width: Width,
  percent: Percent,
  scaling: pca.Scaling,
) {
  var rng = random.new(seed)
  rows = random_table(seed, height + 40, width)
  model = pca.fit(rows[..height], names_for(width), F64(percent) / 100.0, scaling)
  good = List.filled_by(rng.between(5, 40), _ => copy rows[height + rng.below(30)])
  var before = List.filled_by(rows.size, at => at)
  for one_in in 2..=(good.size + 1) / 3 {
    watch = model.watch(good, one_in)
    k = (good.size + 1) / (3 * one_in)
    measured = good.map(row => watch.check(row).measures)
    for measure in pca.Measure.all {
      limit = watch.limits.of(measure)
      expect measured.count(measures => measures.of(measure) > limit) < k
      expect measured.count(measures => measures.of(measure) >= limit) >= k
    }

    expect one_in * watch.alarming_rows(good).size <= good.size
    alarming = watch.alarming_rows(rows)
    expect alarming.all(at => before.has(at))
    before = alarming
  }
}

test "a row that's clearly over a limit is over, and one that's within it isn't" (
  seed: u32,
  height: Height,
  width: Width,
  percent: Percent,
  scaling: pca.Scaling,
) {
  rows = random_table(seed, height + 30, width)
  model = pca.fit(rows[..height], names_for(width), F64(percent) / 100.0, scaling)
  watch = model.watch(rows[height..height + 11], 2)
  for row in rows {
    verdict = watch.check(row)
    for measure in pca.Measure.all {
      (value, limit) = (verdict.measures.of(measure), watch.limits.of(measure))
      if value <= limit { expect not verdict.over.has(measure) }
      if value > 1.001 * limit + 1e-3 { expect verdict.over.has(measure) }
    }
  }
}

test "no order of the rows, and no constant column, changes a verdict or an explanation" (
  seed: u32,
  height: Height,
  scaling: pca.Scaling,
) {
  var rng = random.new(seed)
  (width, share) = (rng.between(1, 40), each(0.8, 1.0))
  rows = random_table(seed, height + 20, width)
  model = pca.fit(rows[..height], names_for(width), share, scaling)
  watch = model.watch(rows[height..], 2)

  at = rng.below(width + 1)
  wider = rows.map(row => row[..at] + [1e20 * (1.0 + 4e-15 * rng.float())] + row[at..])
  var training = copy wider[..height], good = copy wider[height..], names = names_for(width)
  names.insert(at, "fixed")
  rng.shuffle(edit training)
  rng.shuffle(edit good)
  other_model = pca.fit(training, names, share, scaling)
  other = other_model.watch(good, 2)
  expect other.limits == watch.limits
  for index, row in rows {
    expect other.check(wider[index]) == watch.check(row)
    expect other_model.explain(wider[index], width + 1) == model.explain(row, width)
  }
}
