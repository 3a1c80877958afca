// What the benchmarks share: their made-up tables, their timing and their way to fail.

import math
import pca
import random

pub data Wrong { what: Text }

pub Wrong is Shown {
  fn text(self) -> Text { @what }
}

// Fails with `complaint` unless an answer or a time is right.
pub fn ensure(is_right: Bool, complaint: Str) fails Wrong {
  if not is_right { fail Wrong { what: complaint } }
}

// Makes a call, prints how long it took, and returns its answer and that time.
pub fn timed<T: Owned>(
  what: Str,
  call: fn() -> T fails pca.RowProblem | pca.TableProblem | pca.WatchProblem,
) -> (T, Duration) {
  start = Clock.monotonic()
  answer = call()
  time = Clock.monotonic() - start
  Console.print("  {what} in {time}")
  (answer, time)
}

pub fn names_for(width: Int) -> List<Text> { List.filled_by(width, at => "c{at}") }

// Each column is `unit` times a fixed mix of the hidden factors, plus its own noise.
pub fn hidden_factors(
  height: Int,
  width: Int,
  factor_count: Int,
  noise: F64,
  unit: F64 = 1.0,
  offset: F64 = 0.0,
) -> List<List<F64>> {
  var rng = random.new(1)
  mixes = List.filled_by(width, _ => List.filled_by(factor_count, _ => rng.normal()))
  List.filled_by(height, _ => {
    factors = List.filled_by(factor_count, _ => rng.normal())
    mixes.map(mix => offset + unit * math.dot(mix, factors) + noise * rng.normal())
  })
}
