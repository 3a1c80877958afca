import system { FakeLog, FakeStdout }

test "the demo sets the altitude aside, and flags only the broken thermometer" {
  var stdout = FakeStdout.new()
  code = with Console = edit stdout, Log = FakeLog.new() { main() }
  printed = stdout.out.utf8_lossy()
  lines = printed.lines()
  expect code == 0
  expect lines[0] == "Set aside: altitude"
  expect lines[1] == "Component 0 explains 60.3%: ground 0.57, humidity -0.57, air 0.57"
  expect lines[7] == "Distance:   0.01 of 0.61 allowed, so described well"
  expect lines[12] == "Distance:   1.43 of 0.61 allowed, so described poorly"
}
