// Tables of large, close values, whose last digits are a real part of their spread.

import pca
import random
import ./helpers { names_for }

const epoch = 1.7e9

fn clocks_at(time: F64, rates: [F64]) -> List<F64> { rates.map(rate => epoch + rate * time) }

test "a later row on two clocks' line isn't poor, and one that's off it is" {
  rates = [1.0, 1.1]
  model = pca.fit(List.filled_by(30, at => clocks_at(F64(at) / 10.0, rates)), ["a", "b"], 0.95)
  expect not model.score([epoch + 600.0, epoch + 660.0]).is_poor()
  expect not model.score([epoch + 100_000.0, epoch + 110_000.0]).is_poor()

  far = model.score([epoch + 600.0, epoch + 660.01])
  expect far.is_poor() and far.distance.is_near(0.0067, 5e-5)
  near = model.score([epoch + 1.5, epoch + 1.65001])
  expect near.is_poor() and near.distance.is_near(6.8e-6, 5e-8)
}

test "nor is a row that's 100 standard deviations along three clocks' line" {
  var rng = random.new(1)
  rates = [1.0, 0.3, -0.7]
  for _ in 0..100 {
    rows = List.filled_by(30, _ => clocks_at(10.0 * rng.normal(), rates))
    expect not pca.fit(rows, names_for(3), 0.95).score(clocks_at(1000.0, rates)).is_poor()
  }
}
