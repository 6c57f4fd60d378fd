// Polynomials and numbers that several tests use.

import math { tau }
import random { Rng }
import ../src/complex { Complex }
import ../src/disk { Disk }
import ../src/family { Family, family_around }
import ../src/scaled { Scaled }

pub fn reals(numbers: [F64]) -> List<Complex> { numbers.map(re => Complex { re }) }

// Multiplies out (z - root) for each root. The coefficients are rounded if they need over 53 bits.
pub fn with_roots(roots: [Complex]) -> List<Complex> {
  var coefficients = reals([1.0])
  for root in roots {
    coefficients.push(Complex { re: 0.0 })
    for k in reverse 1..coefficients.size { coefficients[k] -= coefficients[k - 1] * root }
  }

  coefficients
}

// Each part has a size of its own, from about 2^-spread to 2^spread.
pub fn random_complex(edit rng: Rng, spread: Int) -> Complex {
  re = (2.0 * rng.float() - 1.0).ldexp(rng.between(-spread, spread))
  im = (2.0 * rng.float() - 1.0).ldexp(rng.between(-spread, spread))
  Complex { re, im }
}

pub fn random_tolerance(edit rng: Rng) -> F64 {
  [0.0, 1e-14, 1e-9, 1e-8, 1e-2, 1.0, 10.0][rng.below(7)]
}

// On a grid, roots often repeat, or lie at 0 or on a boundary. These go up to `reach` steps to the
// left. With a step that's a power of two, a few of them multiply out with no rounding.
pub fn grid_roots(edit rng: Rng, count: Int, reach: Int, step: F64) -> List<Complex> {
  var roots = List<Complex>()
  for _ in 0..count {
    fresh = Complex { re: F64(rng.between(-reach, 1)), im: F64(rng.between(1 - reach, reach - 1)) }
    roots.push(if rng.chance(0.4) and roots.last() is some(last) { last } else { fresh * step })
  }

  roots
}

pub fn disk_at(re: F64, im: F64, radius: F64) -> Disk {
  Disk { center: Complex { re, im }, radius }
}

pub fn family_of(coefficients: [Complex], errors: [F64]) -> Family {
  family_around(coefficients, reals(errors).map(error => Scaled(error)))
}

// Multiplies out (z^delay - gain)^count, which is that many comb filters in a row.
pub fn combs(delay: Int, gain: Complex, count: Int) -> List<Complex> {
  var coefficients = List.filled(delay * count + 1, Complex { re: 0.0 })
  for k, number in with_roots(List.filled(count, gain)) { coefficients[k * delay] = number }
  coefficients
}

pub fn on_circle(turns: F64) -> Complex {
  Complex { re: (tau * turns).cos(), im: (tau * turns).sin() }
}
