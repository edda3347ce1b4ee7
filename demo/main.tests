import system { FakeLog, FakeStdout }

test "the demo prints its three examples" {
  var stdout = FakeStdout.new()
  code = with Console = edit stdout, Log = FakeLog.new() { main() }
  expect code == 0
  expect stdout.out.utf8_lossy().lines() == [
    "Volts: 9.000, 4.632, 4.765, 0.000",
    "The meter reads -2.647 mA",
    "The battery sees 104.615 ohms",
    "Refused: nodes [2, 3] have no fixed value, and a net injection of 2.5",
    "Ada: tea (1.00)",
    "Ben: tea (0.86)",
    "Cy: tea (0.71)",
    "Di: coffee (0.71)",
    "Ed: coffee (0.86)",
    "Flo: coffee (1.00)",
    "Gus: unknown",
  ]
}
