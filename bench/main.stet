// Times the solver on random real polynomials of several degrees.

import polyroots
import random

fn main() {
  var rng = random.new(1)
  for (degree, runs) in [(4, 20_000), (10, 10_000), (100, 200), (1000, 4), (10_000, 1)] {
    inputs = List.filled_by(runs, _ => List.filled_by(degree + 1, _ => rng.normal()))
    start = Clock.monotonic()
    met = inputs.count(input => polyroots.solve(input, tolerance: 1e-10).meets_tolerance)
    each_took = (Clock.monotonic() - start) / runs
    Console.print("degree {degree}: {each_took} each, and {met} of {runs} met the tolerance")
  }
}
