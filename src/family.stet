// Bounds how far a whole family of polynomials stays from having a root in some place.
//
// Let p be the given polynomial, with leading coefficient a, and let E(r) be the polynomial whose
// coefficients are the errors. A member q of the family has |q(z) - p(z)| <= E(|z|).
//
// Let g(z) be a times the product of z - z_j, for a guess z_j at each root of p. By Lagrange's
// formula, as in inclusion.stet, p(z) = g(z) (1 + the sum of W_j / (z - z_j)). Define
//
//     margin(z) = |g(z)| (1 - the sum of |W_j| / |z - z_j|) / E(|z|)
//
// If the errors are multiplied by a factor that's less than this, |q(z) - g(z)| < |g(z)| for every
// member. So by Rouché's theorem, if that holds all around the edge of a region, every member has
// as many roots in the region as there are guesses in it. With good guesses the margin is nearly
// |p(z)| / E(|z|), which is the very factor at which z becomes a root of some member.

import ./aberth { refine }
import ./complex { Complex }
import ./disk { rounded_down, rounded_up }
import ./guesses { starting_guesses }
import ./inclusion { corrections_at, slack }
import ./scaled { Scaled, scale_factor, shifted }

pub type Family {
  // The guesses, rounded to F64s. That only moves those that underflow.
  pub readonly centers: List<Complex>,
  // No member has a root that's further than this from 0.
  pub readonly root_bound: F64,
  // A bound on each |W_j|.
  corrections: List<F64>,
  leading: Scaled,
  // These are real, and the first isn't 0.
  errors: List<Scaled>,
} where corrections.size == centers.size

// The first coefficient isn't 0, and nor is some error.
pub fn family_around(coefficients: [Complex], errors: [Scaled]) -> Family {
  require errors.size == coefficients.size
  proved require coefficients.any(number => not number.is_zero())

  claim result.centers.size == coefficients.size - 1

  last = coefficients.find_last_where(number => not number.is_zero()) else never
  reduced = coefficients[..=last].map(number => Scaled(number))
  var guesses = starting_guesses(reduced)
  refine(reduced, edit guesses, small_step: 0.0)
  Family(reduced, guesses, coefficients.size - 1 - last, errors)
}

// The polynomial is `coefficients` times z^zero_count, and there's a guess for each of its other
// roots.
fn Family.new(
  coefficients: [Scaled],
  guesses: [Scaled],
  zero_count: Size,
  errors: [Scaled],
) -> Family {
  require coefficients.size == guesses.size + 1, errors.size == coefficients.size + zero_count

  claim result.centers.size == guesses.size + zero_count

  // A factor of z in both p and g changes no correction, and needs none of its own.
  var centers = guesses.map(guess => guess.rounded())
  var corrections = corrections_at(coefficients, guesses)
  centers.grow_by(zero_count, Complex { re: 0.0 })
  corrections.grow_by(zero_count, 0.0)

  first = errors.find_where(error => not error.mantissa.is_zero()) else errors.size
  Family {
    centers,
    root_bound: root_bound(coefficients, errors),
    corrections,
    leading: coefficients[0],
    errors: errors[first..],
  }
}

// Fujiwara's bound. If the coefficient that's k places after the first is at most size^k times as
// large, for every k, then the first term outweighs all of the others wherever |z| >= 2 size.
fn root_bound(coefficients: [Scaled], errors: [Scaled]) -> F64 {
  require 1 <= coefficients.size <= errors.size

  (leading, error) = (coefficients[0], errors[0])
  least = rounded_down(leading.mantissa.abs())
    - rounded_up(error.mantissa.re * scale_factor(error.exponent - leading.exponent))
  if not least > 0.0 { return F64.infinity() }

  var log2_size = -F64.infinity()
  for k in 1..errors.size {
    // A coefficient and its error add up to at most twice the larger.
    larger = max(errors[k].log2_abs(), coefficients.get(k)?.log2_abs() else -F64.infinity())
    log2_size = max(log2_size, (1.0 + larger - (least.log2() + leading.exponent)) / F64(k))
  }

  // The extra thousandth is far more than the logarithms can lose.
  rounded_up((log2_size + 1.001).exp2())
}

// Returns a number that's less than the margin at every point that's at least `gaps[j]` from each
// guess and at most `reach` from 0, or else 0. It's always finite.
pub fn Family.margin(self, gaps: [F64], reach: F64) -> F64 {
  require gaps.size == @centers.size

  claim 0.0 <= result < F64.infinity()

  var product = @leading.mantissa.abs(), exponent = @leading.exponent
  for gap in gaps {
    if not is_gap(gap) { return 0.0 }

    if 1e-200 < product * gap < 1e200 {
      product *= gap
    } else {
      (left, right) = (product.frexp(), gap.frexp())
      product = left.0 * right.0
      exponent += F64(left.1 + right.1)
    }
  }

  // Each coefficient adds under 2 epsilons of rounding error to a sum, a product or their quotient.
  (error, error_exponent) = error_at(@errors, reach)
  quotient = product * @trust(gaps) / (slack(gaps.size) * error)
  bound = shifted(quotient, exponent - error_exponent)

  // A result that underflows may have been rounded up.
  if reach.is_finite() and bound >= F64.smallest_normal() {
    min(bound, F64.max_value())
  } else {
    0.0
  }
}

// A distance that has overflowed isn't known to be as large as it looks.
pub inline fn is_gap(distance: F64) -> Bool { 0.0 < distance < F64.infinity() }

// Returns at most 1 - the sum of |W_j| / gaps[j], apart from one rounding. The gaps are positive.
pub fn Family.trust(self, gaps: [F64]) -> F64 {
  require gaps.size == @centers.size

  var pull = 0.0
  for at, gap in gaps { pull += @corrections[at] / gap }
  1.0 - slack(gaps.size) * pull
}

// Returns at least E(reach), apart from rounding, as a number and a power of two to multiply it by.
fn error_at(errors: [Scaled], reach: F64) -> (F64, F64) {
  point = Scaled(Complex { re: rounded_up(reach) })
  growth = point.log2_abs()

  // As in horner.stet, the sum is kept in units of the largest term so far. Where `scale_factor`
  // stops at its floor, that only makes the sum larger.
  var sum = 0.0, largest_term = -F64.infinity(), exponent = 0.0
  for error in errors {
    largest_term = max(largest_term + growth, error.exponent)
    factor = scale_factor(exponent + point.exponent - largest_term.floor())
    exponent = largest_term.floor()
    term = error.mantissa.re * scale_factor(error.exponent - exponent)
    sum = sum * (point.mantissa.re * factor) + term
  }

  (sum, exponent)
}
