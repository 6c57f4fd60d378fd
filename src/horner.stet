// Evaluates a polynomial and its derivative by Horner's rule, in about twice the precision of an
// F64, with a bound on the error that's left.

import ./complex { Complex }
import ./scaled { Scaled, scale_factor }

// The largest relative error of one rounding.
const roundoff = F64.epsilon() / 2.0

// Covers what one step can lose to underflow or to the floor of `scale_factor`. Those losses are
// about 2^-400 of the sum, and the sum is at most a few times the number of terms.
const underflow_allowance = 1e-60

// A polynomial p at a point z.
pub data Evaluation {
  // p(z) is `value * 2^exponent`.
  value: Complex,
  // p'(z) is about `slope * 2^(exponent - z.exponent)`.
  slope: Complex,
  // The true `value` is within `error + roundoff * value.abs()` of this one.
  error: F64,
  exponent: F64,
}

// Several times faster than a call of `evaluate` for each, since the points share vectors.
pub fn evaluate_all(coefficients: [Scaled], points: [Scaled]) -> List<Evaluation> {
  points.map(point => evaluate(coefficients, point))
}

// The coefficients start at the highest power, and the first isn't 0. Nor is the point.
pub fn evaluate(coefficients: [Scaled], point: Scaled) -> Evaluation {
  growth = point.log2_abs()
  point_size = point.mantissa.abs_squared().sqrt()

  var value = Compensated {}, slope = Compensated {}, magnitude = 0.0
  var largest_term = -F64.infinity(), exponent = 0.0
  for coefficient in coefficients {
    // The sums are kept in units of the largest term so far, so they stay near 1.
    largest_term = max(largest_term + growth, coefficient.exponent)
    factor = scale_factor(exponent + point.exponent - largest_term.floor())
    exponent = largest_term.floor()
    multiplier = point.mantissa * factor
    term = coefficient.mantissa * scale_factor(coefficient.exponent - exponent)

    slope = slope.times_plus(multiplier, value.high * factor)
    slope.low += value.low * factor
    value = value.times_plus(multiplier, term)
    magnitude = magnitude * (point_size * factor) + value.rounding_size()
  }

  Evaluation {
    value: value.high + value.low,
    slope: slope.high + slope.low,
    error: 10.0 * roundoff * magnitude,
    exponent,
  }
}

// The number `high + low`, where `low` collects what rounding has dropped from `high`.
data Compensated { high: Complex = Complex { re: 0.0 }, low: Complex = Complex { re: 0.0 } }

// Returns `self * by + plus`.
inline fn Compensated.times_plus(self, by: Complex, plus: Complex) -> Compensated {
  (re, re_error) = two_products_plus(@high.re, by.re, -@high.im, by.im, plus.re)
  (im, im_error) = two_products_plus(@high.re, by.im, @high.im, by.re, plus.im)
  Compensated { high: Complex { re, im }, low: @low * by + Complex { re: re_error, im: im_error } }
}

// This number's share of the error bound, which `evaluate` multiplies by 10 roundoffs.
//
// With u for the roundoff, the only inexact part of `times_plus` is `low`, which is off by at most
//
//     (7.1 u^2 |high| + 2.9 u |low|) |by| + u^2 |new high| + u |new low|
//
// Each number is the result of one step and the input of the next, so it causes at most
// 8.1 u (u |high| + |low|) in all. The rest of the 10 covers the rounding of the bound itself.
inline fn Compensated.rounding_size(self) -> F64 {
  roundoff * (@high.re.abs() + @high.im.abs())
    + (@low.re.abs() + @low.im.abs())
    + underflow_allowance
}

// Returns `a * b + c * d + e` as it's usually rounded, and the sum of what each rounding dropped.
inline fn two_products_plus(a: F64, b: F64, c: F64, d: F64, e: F64) -> (F64, F64) {
  (first, first_error) = exact_product(a, b)
  (second, second_error) = exact_product(c, d)
  (both, both_error) = exact_sum(first, second)
  (total, total_error) = exact_sum(both, e)
  (total, first_error + second_error + both_error + total_error)
}

// Returns the rounded product, and exactly what the rounding dropped.
inline fn exact_product(a: F64, b: F64) -> (F64, F64) {
  product = a * b
  (product, a.mul_add(b, -product))
}

// Returns the rounded sum, and exactly what the rounding dropped (Knuth's TwoSum).
inline fn exact_sum(a: F64, b: F64) -> (F64, F64) {
  sum = a + b
  b_part = sum - a
  (sum, (a - (sum - b_part)) + (b - b_part))
}
