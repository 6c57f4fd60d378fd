// A program that uses the package. It checks a digital filter, and then a control loop as its gain
// is turned up.

import polyroots { Verdict }

fn describe(verdict: Verdict) -> Str {
  match verdict {
    :yes => "stable"
    :no => "not stable"
    :undecided => "too close to call"
  }
}

fn main() {
  // The filter's denominator is (1 - 0.5/z)^2 (1 + 0.25/z), so it has a double pole.
  poles = polyroots.solve([1.0, -0.75, 0.0, 0.0625], tolerance: 1e-9)
  Console.print("The filter is {describe(poles.inside_unit_circle())}.")
  for cluster in poles.clusters {
    count = cluster.count.with_noun("pole", "poles")
    Console.print("  {count} at a distance of {cluster.center.abs().to_fixed(6)} from 0")
  }

  // With feedback around 1 / (s (s + 1) (s + 2)), the poles are the roots of this polynomial.
  for gain in [1.0, 5.999999, 6.0, 6.000001] {
    roots = polyroots.solve([1.0, 3.0, 2.0, gain], tolerance: 1e-9)
    Console.print("With a gain of {gain}, the loop is {describe(roots.in_left_half_plane())}.")
  }
}
