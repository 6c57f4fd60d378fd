// Runs the calls with errors at degree 1,000, on inputs that take them longest.

import polyroots { Errors }
import random

// Each call takes at most a few seconds. This leaves room for a slow and busy machine.
const time_limit = 30s

data Failure { what: Text }

fn check(is_true: Bool, what: Str) {
  if not is_true { fail Failure { what } }
}

fn timed<T: Owned>(name: Str, call: fn() -> T fails polyroots.Problem) -> T {
  start = Clock.monotonic()
  result = call()
  took = Clock.monotonic() - start
  Console.print("{name}: {took}")
  check(took < time_limit, "{name} was too slow")
  result
}

fn main() {
  comb = [1.0] + List.filled(999, 0.0) + [-0.5]
  for share in [1e-9, 0.1, 0.93] {
    errors = Errors.fraction(share)
    roots = timed("comb, {share}", () => polyroots.solve(comb, 1e-9, errors))
    check(share > 0.1 or roots.clusters.size == 1000, "the comb's roots are separated")
    check((roots.inside_unit_circle() == :yes) == (share <= 0.1), "the comb's verdict is right")

    // On the circle the comb is at least 0.5, and its errors add up to 1.5 times the share.
    found = timed("its headroom", () => polyroots.headroom(comb, errors, :unit_circle))
    check(0.9 < found * 3.0 * share < 1.0, "the comb's headroom is just under its limit")
  }

  // The bound along the circle is just under 1 here, so the disks have to be widened as well.
  narrow = [1.0] + List.filled(999, 0.0) + [-0.001]
  close =
    timed("a headroom near 1", () => polyroots.headroom(narrow, :fraction(0.99), :unit_circle))
  check(0.9 < close < 1.009, "the narrow comb's headroom is just under its limit")

  // This is (z^50 - 0.5)^20, which only its disks with errors show to be stable.
  var combs = List.filled(1001, 0.0), term = 1.0
  for k in 0..=20 {
    combs[50 * k] = term
    term = term * F64(k - 20) / F64(2 * k + 2)
  }

  room =
    timed("20 combs' headroom", () => polyroots.headroom(combs, :fraction(1e-15), :unit_circle))
  check(1.0 <= room < 286_800.0, "the combs' headroom is from 1 to its limit")

  var rng = random.new(1)
  taps = List.filled_by(1001, _ => rng.normal())
  roots = timed("random, 0.01", () => polyroots.solve(taps, 1e-9, :fraction(0.01)))
  check(roots.clusters.size > 800, "most random roots are separated")
  check(roots.inside_unit_circle() == :no, "a random polynomial isn't stable")
}
