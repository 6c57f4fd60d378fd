import system { FakeLog, FakeStdout }

test "the filter needs 5 bits after the point" {
  var stdout = FakeStdout.new()
  code = with Console = edit stdout, Log = FakeLog.new() { main() }
  expect code == 0
  expect stdout.out.utf8_lossy().lines() == [
    "Stable with 12 bits: yes",
    "  1 within 0.005 of (0.524, -0.146)",
    "  1 within 0.005 of (0.524, 0.146)",
    "  1 within 0.002 of (0.660, -0.443)",
    "  1 within 0.002 of (0.660, 0.443)",
    "The headroom is 139, so 5 bits are enough.",
    "Stable as [1, -2.375, 2.3125, -1.0625, 0.1875]: yes",
  ]
}
