import system { FakeLog, FakeStdout }
import ../tests/readme { is_output_in_readme }

test "the first example finds a simple root and a double one, which are stable" {
  var stdout = FakeStdout.new()
  code = with Console = edit stdout, Log = FakeLog.new() { main() }
  expect code == 0 and is_output_in_readme(stdout.out)
  expect stdout.out.utf8_lossy().lines() == [
    "1 within 1.848892746602865e-31 of -0.25 + 0i",
    "2 within 1.5458484216855125e-11 of 0.500000000001805 + 8.754279862154035e-13i",
    "As a digital filter, it's stable.",
    "Is -1 - 2i in the left half-plane? yes",
  ]
}
