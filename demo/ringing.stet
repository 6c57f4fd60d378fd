// Asks whether a loop that was typed in decimals surely rings.

import polyroots

// The errors cover the rounding of each decimal, so a no is true of the loop that was meant.
fn surely_rings(typed: [F64]) -> Bool {
  poles = polyroots.solve(typed, tolerance: 1e-9, errors: :fraction(F64.epsilon()))
  poles.clusters.any(cluster => cluster.on_real_axis == :no)
}

fn main() {
  for typed in [[1.0, 0.6, 0.0901], [1.0, 0.6, 0.09], [1.0, 0.6, 0.0899]] {
    answer = if surely_rings(typed) { "surely rings" } else { "can't be shown to ring" }
    Console.print("{typed} {answer}")
  }
}
