// Tables of large, close values, whose last digits are a real part of their spread.

import pca
import random
import ./helpers { Height, Source, Width, dot, names_for, random_table, with_offsets }

const epoch = 1.7e9

fn clocks_at(time: F64, rates: [F64]) -> List<F64> { rates.map(rate => epoch + rate * time) }

test "a later row on two clocks' line isn't poor, and one that's off it is" {
  rates = [1.0, 1.1]
  model = pca.fit(List.filled_by(30, at => clocks_at(F64(at) / 10.0, rates)), ["a", "b"], 0.95)
  expect not model.score([epoch + 600.0, epoch + 660.0]).is_poor()
  expect not model.score([epoch + 100_000.0, epoch + 110_000.0]).is_poor()

  far = model.score([epoch + 600.0, epoch + 660.01])
  expect far.is_poor() and far.distance.is_near(0.0067, 5e-5)
  near = model.score([epoch + 1.5, epoch + 1.65001])
  expect near.is_poor() and near.distance.is_near(6.8e-6, 5e-8)
}

test "nor is a row that's 100 standard deviations along three clocks' line" {
  var rng = random.new(1)
  rates = [1.0, 0.3, -0.7]
  for _ in 0..100 {
    rows = List.filled_by(30, _ => clocks_at(10.0 * rng.normal(), rates))
    expect not pca.fit(rows, names_for(3), 0.95).score(clocks_at(1000.0, rates)).is_poor()
  }
}

// Each column is an offset plus a mix of up to three factors, so the rows lie on a line, a plane or
// a space but for rounding. With a tolerance of 0, the limit is just the allowance for that.
test "a score flags no row that follows the training rows' true relation, and one well off it" (
  seed: u32,
  height: Height,
  width: Width,
  scaling: pca.Scaling,
) {
  var rng = random.new(seed)
  rank = rng.between(1, 3)
  offsets = List.filled_by(width + rank, _ => F64(10.0).powi(rng.below(12)))
  mixes = List.filled_by(width + rank, at => List.filled_by(rank, factor => {
    if at % rank == factor { 1.0 + rng.float() } else { 0.1 * rng.float() }
  }))

  far = each(1.0, 100.0, 1e9)
  var rows = (List.filled(height + 20, 1.0) + [far]).map(size => {
    factors = List.filled_by(rank, _ => size * rng.normal())
    List.filled_by(mixes.size, at => offsets[at] + dot(mixes[at], factors))
  })

  var row = rows.remove(rows.size - 1)
  model = pca.fit(rows, names_for(row.size), 0.999999, scaling)
  expect model.components.size == rank and not model.score(row, 0.0).is_poor()

  row[0] += 0.1 * far
  expect model.score(row).is_poor()
}

// The good rows are all at the mean, so the watch's limit is about 0. The rows leave the components
// in small steps, from well within the allowance to well beyond it.
test "a score and a watch allow for the same rounding in distance" (
  seed: u32,
  height: Height,
  width: Width,
  scaling: pca.Scaling,
) {
  var rng = random.new(seed)
  rows = with_offsets(random_table(seed, height, width), 16, edit rng)
  model = pca.fit(rows, names_for(width), 0.8, scaling)
  watch = model.watch(List.filled(5, model.columns.map(column => column.mean())), 2)

  far = each(1.0, 1e3, 1e9)
  var row = model.rebuild(model.components.map(kept => far * kept.variance.sqrt() * rng.normal()))
  at = rng.below(width)
  for step in 0..60 {
    row[at] += F64(1e-12).ldexp(step) * far
    (score, is_over) = (model.score(row, 0.0), watch.check(row).over.has(:distance))
    margin = (score.distance - watch.limits.distance) / score.limit
    if margin < 0.999 { expect not is_over }
    if margin > 1.001 { expect is_over }
  }
}

type Wide = Int where 10 <= it <= 150

// Each value is moved by a last digit or two, in whichever direction adds to one column's loss.
test "in a wide table, the worst of last digits make no suspect and raise no alarm" (
  seed: u32,
  height: Height,
  width: Wide,
  scaling: pca.Scaling,
) {
  var rng = random.new(seed), source = Source.new(seed, width)
  powers = each(1, 4, 13)
  offsets = List.filled_by(width, _ => 1e12 * F64(0.1).powi(rng.below(powers)))
  rows = source.draw(height).map(row => List.filled_by(width, at => offsets[at] + row[at]))
  model = pca.fit(rows, names_for(width), each(0.5, 1.0), scaling)
  rebuilt = model.rebuild(model.components.map(_ => rng.normal()))

  target = rng.below(width)
  worst = List.filled_by(width, at => {
    pull = model.components.sum(kept => kept.weights[at] * kept.weights[target])
    rebuilt[at] + (F64.epsilon() * rebuilt[at]).copysign(if at == target { -1.0 } else { pull })
  })

  expect model.explain(worst, 1).suspects.is_empty()
  expect not model.watch(List.filled(5, rebuilt), 2).check(worst).is_alarm()
}

// The components mix the fine columns with the coarse ones, whose last digits are 0.125. But the
// model rebuilds each kind from its own, so those digits move no fine column's loss.
test "in a wide table, a coarse column hides no fault in the others, and nor do a few" (
  seed: u32,
  width: Wide,
  scaling: pca.Scaling,
) {
  var rng = random.new(seed)
  coarse = rng.sample(List.filled_by(width, at => at), each(1, 2, 5))
  rows = List.filled_by(46, at => List.filled_by(width, column => {
    if coarse.has(column) { 1e15 + F64(at + 9 * (at % 3)) } else { F64(at * (1 + column % 3)) }
  }))

  model = pca.fit(rows[..40], names_for(width), 1.0, scaling)
  fine = List.filled_by(width, at => at).filter(at => not coarse.has(at))
  at = fine[rng.below(fine.size)]
  var broken = copy rows[45]
  broken[at] += 1e-5
  expect model.explain(broken, 1).suspects.map(suspect => suspect.column) == ["c{at}"]
  expect model.watch(rows[40..45], 2).check(broken).over.has(:surprise)
}

test "a far wider column hides a fault in the others, unless the table is scaled" {
  rows = List.filled_by(100, at => copy [1.7e18 + 1e12 * F64(at), 21.0 - 2.0 * F64(at % 2)][..])
  (names, row) = (names_for(2), [1.7e18 + 5e13, 2000.0])
  model = pca.fit(rows, names, 0.95)
  score = model.score(row)
  expect score.distance.is_near(1980.0, 0.5) and score.limit.is_near(2937.0, 0.5)
  expect not score.is_poor() and model.explain(row, 2).suspects.is_empty()
  expect not model.watch(rows, 10).check(row).is_alarm()

  scaled = pca.fit(rows, names, 0.95, :unit_variance).watch(rows, 10).check(row)
  expect scaled.measures.reach.is_near(1970.0, 0.5) and scaled.over == [:reach]
}
