import system { FakeLog, FakeStdout }

test "only the loop that's underdamped surely rings" {
  var stdout = FakeStdout.new()
  code = with Console = edit stdout, Log = FakeLog.new() { main() }
  expect code == 0
  expect stdout.out.utf8_lossy().lines() == [
    "[1, 0.6, 0.0901] surely rings",
    "[1, 0.6, 0.09] can't be shown to ring",
    "[1, 0.6, 0.0899] can't be shown to ring",
  ]
}
