// Finds a polynomial's roots, and asks whether they're stable.

import polyroots { Complex }

fn main() {
  // z^3 - 0.75 z^2 + 0.0625, which is (z + 0.25) (z - 0.5)^2. The highest power comes first.
  roots = polyroots.solve([1.0, -0.75, 0.0, 0.0625], tolerance: 1e-9)
  for cluster in roots.clusters {
    Console.print("{cluster.count} within {cluster.radius} of {cluster.center}")
  }

  match roots.inside_unit_circle() {
    :yes => Console.print("As a digital filter, it's stable.")
    :no => Console.print("As a digital filter, it isn't stable.")
    :undecided => Console.print("As a digital filter, it's too close to call.")
  }

  // z + (1 + 2i)
  line = polyroots.solve_complex([Complex { re: 1.0 }, Complex { re: 1.0, im: 2.0 }], 1e-9)
  Console.print("Is {line.clusters[0].center} in the left half-plane? {line.in_left_half_plane()}")
}
