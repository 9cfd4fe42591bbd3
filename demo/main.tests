import system { FakeLog, FakeStdout }

test "the demo's machines ride out the storm on a sixteenth of the slots" {
  var stdout = FakeStdout.new()
  code = with Console = edit stdout, Log = FakeLog.new() { main() }
  expect code == 0
  expect stdout.out.utf8_lossy().lines() == [
    "           updates a second",
    "            calm   storm   after   at risk   worst error",
    "pendulum     2.7     3.2     2.7         0           69%",
    "cart         1.2     7.2     1.2        19          100%",
    "tank         0.5     0.8     0.6         0           85%",
    "oven         0.4     0.3     0.4         0           50%",
    "The loops used 357 of the link's 6000 slots.",
  ]
}
