import system { FakeLog, FakeStdout }

// The normal equations give a gain of 2 for two sensors, and of 47.9 / 24 for three. With the third
// bias held at -0.75, they give 64.4 / 33.
test "each fit finds the least-squares answer" {
  var stdout = FakeStdout.new()
  code = with Console = edit stdout, Log = FakeLog.new() { main() }
  expect code == 0
  expect stdout.out.utf8_lossy().lines() == [
    "Solving for sensors[0].gain, sensors[1].bias",
    "  sensors[0].gain = 2.00",
    "  sensors[0].bias = 0.00",
    "  sensors[1].gain = 2.00",
    "  sensors[1].bias = 0.50",
    "A third sensor starts with a gain of 2.00",
    "Solving for sensors[0].gain, sensors[1].bias, sensors[2].bias",
    "  sensors[0].gain = 2.00",
    "  sensors[0].bias = 0.00",
    "  sensors[1].gain = 2.00",
    "  sensors[1].bias = 0.51",
    "  sensors[2].gain = 2.00",
    "  sensors[2].bias = -0.99",
    "With the data sheet's bounds, sensors[2].bias is now out of bounds",
    "Solving for sensors[0].gain, sensors[1].bias, sensors[2].bias",
    "Don't trust this fit: sensors[2].bias is at an end of its bounds, from -0.75 to 0.75",
    "  sensors[0].gain = 1.95",
    "  sensors[0].bias = 0.00",
    "  sensors[1].gain = 1.95",
    "  sensors[1].bias = 0.57",
    "  sensors[2].gain = 1.95",
    "  sensors[2].bias = -0.75",
  ]
}
