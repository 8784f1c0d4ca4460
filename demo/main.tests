import system { FakeLog, FakeStdout }

// The normal equations give a gain of 2 for two sensors, and of 47.9 / 24 for three.
test "both fits find the least-squares answer" {
  var stdout = FakeStdout.new()
  code = with Console = edit stdout, Log = FakeLog.new() { main() }
  expect code == 0
  expect stdout.out.utf8_lossy().lines() == [
    "Solving for sensors[0].gain, sensors[1].bias",
    "  sensors[0].gain = 2.00",
    "  sensors[0].bias = 0.00",
    "  sensors[1].gain = 2.00",
    "  sensors[1].bias = 0.50",
    "A third sensor starts with a gain of 2.00",
    "Solving for sensors[0].gain, sensors[1].bias, sensors[2].bias",
    "  sensors[0].gain = 2.00",
    "  sensors[0].bias = 0.00",
    "  sensors[1].gain = 2.00",
    "  sensors[1].bias = 0.51",
    "  sensors[2].gain = 2.00",
    "  sensors[2].bias = -0.99",
  ]
}
