import system { FakeLog, FakeStdout }

test "the demo sets the altitude aside, and flags only the broken thermometer" {
  var stdout = FakeStdout.new()
  code = with Console = edit stdout, Log = FakeLog.new() { main() }
  printed = stdout.out.utf8_lossy()
  lines = printed.lines()
  expect code == 0
  expect lines[0] == "Set aside: altitude"
  expect lines[1] == "Component 0 explains 60.3%: ground 0.57, humidity -0.57, air 0.57"
  expect lines[7] == "Distance:   0.01 of 0.61 allowed, so described well"
  expect lines[12] == "Distance:   1.43 of 0.61 allowed, so described poorly"
  expect lines[13..] == ["The first suspect is air, which should have read 20.45"]
}

test "the broken thermometer is the first suspect, in a model that's scaled and short" {
  model = pca.fit(readings, names, 0.95, :unit_variance)
  explanation = model.explain([10.0, 19.4, 59.0, 5.0, 8.6, 420.0], 3)
  expect explanation.reach.to_fixed(4) == "0.3305"
  expect explanation.suspects.map(
    suspect => "{suspect.column} {suspect.surprise.to_fixed(2)} {suspect.expected.to_fixed(2)}"
  ) == ["air 17.59 20.45", "ground 7.02 14.19", "humidity 4.51 73.01"]
}
