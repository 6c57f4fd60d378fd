import system { FakeLog, FakeStdout }

test "the loop stops being stable at a gain of 6" {
  var stdout = FakeStdout.new()
  code = with Console = edit stdout, Log = FakeLog.new() { main() }
  expect code == 0
  expect stdout.out.utf8_lossy().lines() == [
    "The filter is stable.",
    "  1 pole at a distance of 0.250000 from 0",
    "  2 poles at a distance of 0.500000 from 0",
    "With a gain of 1, the loop is stable.",
    "With a gain of 5.999999, the loop is stable.",
    "With a gain of 6, the loop is too close to call.",
    "With a gain of 6.000001, the loop is not stable.",
  ]
}
