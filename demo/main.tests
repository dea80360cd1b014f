import system { FakeLog, FakeStdout }

test "the demo prints what can be worked out by hand" {
  var stdout = FakeStdout.new()
  code = with Console = edit stdout, Log = FakeLog.new() { main() }
  expect code == 0
  expect stdout.out.utf8_lossy().lines() == [
    "The motor is 1/(s^3 + 3s^2 + 2s)",
    "A gain of 0.5 is stable",
    "A gain of 5.999 is stable",
    "A gain of 6 is not stable",
    "With the controller (s + 2)/4, the loop is 1/(4s^2 + 4s + 1), where s^3 + 3s^2 + 2s != 0",
    "At s = 1: 1/9",
    "At s = -2: a hole with limit 1/9",
    "At s = -1/2: a pole of order 2",
    "Its step response is 1/s - 2/(2s + 1)^2 - 2/(2s + 1)",
    "That settles at 1",
  ]
}
