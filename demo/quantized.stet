// Works out how many bits a filter's coefficients need.

import polyroots { Errors }

// The denominator of a lowpass filter, as it was designed.
const designed = [1.0, -2.369513, 2.313988, -1.054665, 0.187379]

// Rounding moves a coefficient by at most half a step, and leaves the first at exactly 1.
fn rounding_errors(bits: Int) -> Errors {
  :absolute([0.0] + List.filled(4, F64(1).ldexp(-bits - 1)))
}

fn main() { quantize(designed) }

fn quantize(design: [F64]) {
  poles = polyroots.solve(design, tolerance: 1e-9, errors: rounding_errors(12))
  Console.print("Stable with 12 bits: {poles.inside_unit_circle()}")
  for pole in poles.clusters {
    (re, im) = (pole.center.re.to_fixed(3), pole.center.im.to_fixed(3))
    Console.print("  {pole.count} within {pole.radius.to_fixed(3)} of ({re}, {im})")
  }

  // Each bit that's dropped doubles the errors.
  headroom = polyroots.headroom(design, rounding_errors(12), :unit_circle)
  bits = 12 - Int(headroom.log2().floor())
  Console.print("The headroom is {headroom.floor()}, so {bits} bits are enough.")

  stored = design.map(number => number.ldexp(bits).round().ldexp(-bits))
  Console.print("Stable as {stored}: {polyroots.solve(stored, 1e-9).inside_unit_circle()}")
}
