import system { FakeLog, FakeStdout }
import ../tests/readme { is_output_in_readme }

test "the filter has one real pole and two pairs" {
  var stdout = FakeStdout.new()
  code = with Console = edit stdout, Log = FakeLog.new() { main() }
  expect code == 0 and is_output_in_readme(stdout.out)
  expect stdout.out.utf8_lossy().lines() == [
    "1 real, with the section 1.0000 -0.5096",
    "1 pair, with the section 1.0000 -1.0965 0.3554",
    "1 pair, with the section 1.0000 -1.3693 0.6926",
  ]
}
