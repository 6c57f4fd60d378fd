import random
import system { FakeLog, FakeStdout }
import ../tests/readme { is_output_in_readme }

test "only the loop that's underdamped surely rings" {
  var stdout = FakeStdout.new()
  code = with Console = edit stdout, Log = FakeLog.new() { main() }
  expect code == 0 and is_output_in_readme(stdout.out)
  expect stdout.out.utf8_lossy().lines() == [
    "[1, 0.6, 0.0901] surely rings",
    "[1, 0.6, 0.09] can't be shown to ring",
    "[1, 0.6, 0.0899] can't be shown to ring",
  ]
}

test "no typed loop whose poles are all real is said to ring, however they repeat" (seed: u32) {
  var rng = random.new(seed)
  var whole: List<Int> = [1], hundredths = 1
  for _ in 0..rng.between(1, 6) {
    if whole.size == 1 or rng.chance(0.3) { hundredths = rng.between(1, 300) }
    whole.push(0)
    for k in reverse 1..whole.size { whole[k] += whole[k - 1] * hundredths }
  }

  // Both numbers are exact, so their quotient is rounded just as its decimal would be.
  expect not surely_rings(List.filled_by(whole.size, k => F64(whole[k]) / F64(Int(100).pow(k))))
}
