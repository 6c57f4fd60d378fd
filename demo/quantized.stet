// Works out how many bits a filter's coefficients need.

import polyroots { Errors }

// The denominator of a lowpass filter, as it was designed.
const designed = [1.0, -2.369513, 2.313988, -1.054665, 0.187379]

fn main() { quantize(designed) }

fn quantize(design: [F64]) {
  // Rounding to 12 bits moves a coefficient by at most half a step. The first, which is usually 1,
  // is kept as it is.
  errors = Errors.absolute([0.0] + design[1..].map(_ => F64(1).ldexp(-13)))
  headroom = polyroots.headroom(design, errors, :unit_circle)
  if headroom == 0.0 {
    Console.print("The design can't be shown to be stable.")
    return
  }

  poles = polyroots.solve(design, tolerance: 1e-9, errors: errors)
  Console.print("Stable with 12 bits: {poles.inside_unit_circle()}")
  for pole in poles.clusters {
    (re, im) = (pole.center.re.to_fixed(3), pole.center.im.to_fixed(3))
    Console.print("  {pole.count} within {pole.radius.to_fixed(3)} of ({re}, {im})")
  }

  // Each bit that's dropped doubles the errors, and the headroom is at least 2^(exponent - 1).
  (_, exponent) = headroom.frexp()
  bits = max(12 - (exponent - 1), 0)
  shown = if headroom < 1.0 { headroom } else { headroom.floor() }
  Console.print("The headroom is {shown}, so {bits} bits are enough.")

  stored = [design[0]] + design[1..].map(number => number.ldexp(bits).round().ldexp(-bits))
  Console.print("Stable as {stored}: {polyroots.solve(stored, 1e-9).inside_unit_circle()}")
}
