import random
import ../tests/exact { Exact, value_at }
import ../tests/samples { random_complex, reals, with_roots }

fn evaluate_at(coefficients: [Complex], point: Complex) -> Evaluation {
  evaluate(coefficients.map(coefficient => Scaled(coefficient)), Scaled(point))
}

fn is_error_bound_true(coefficients: [Complex], point: Complex) -> Bool {
  found = evaluate_at(coefficients, point)
  exponent = found.exponent.to_int() else panic("the exponent isn't finite")
  truth = value_at(coefficients.map(coefficient => Exact(coefficient)), Exact(point))
  bound = Exact.real(found.error + roundoff * found.value.abs())
  truth.shifted(-exponent).minus(Exact(found.value)).compare_abs(bound) <= 0
}

test "the value and slope of 2z^2 - 3z + 5 at 4 + i" {
  point = Complex { re: 4.0, im: 1.0 }
  found = evaluate_at(reals([2.0, -3.0, 5.0]), point)
  expect Scaled(found.value, found.exponent).rounded() == Complex { re: 23.0, im: 13.0 }
  expect Scaled(found.slope, found.exponent - Scaled(point).exponent).rounded()
    == Complex { re: 13.0, im: 4.0 }
}

test "a value and a slope that plain floats would lose are accurate" {
  // (z - 1)^5 is 1e-20 here, and its slope is 5e-16.
  point = 1.0001
  found = evaluate_at(with_roots(reals([1.0; 5])), Complex { re: point })
  expect (found.value.re * found.exponent.exp2() / (point - 1.0).powi(5)).is_near(1.0, 1e-9)
  expect (found.slope.re * (found.exponent - 1.0).exp2() / (point - 1.0).powi(4)).is_near(5.0, 1e-9)
  expect found.error < 1e-8 * found.value.re
}

test "z^5000 neither overflows nor underflows" {
  re = each(1e-300, 0.51, 0.99, 1e300)
  found = evaluate_at(reals([1.0]) + List.filled(5000, Complex { re: 0.0 }), Complex { re })
  expect Scaled(found.value, found.exponent).log2_abs().is_near(5000.0 * re.log2(), 1e-6)
}

test "the error bound holds for numbers of any size" (seed: u32) {
  var rng = random.new(seed)
  spread = [0, 30, 300, 1023][rng.below(4)]
  coefficients = List.filled_by(1 + rng.below(10), _ => random_complex(edit rng, spread))
  expect is_error_bound_true(coefficients, random_complex(edit rng, spread))
}

test "the error bound holds beside a multiple root, where the terms cancel" (seed: u32) {
  var rng = random.new(seed)
  root = Complex { re: F64(rng.between(1, 4)), im: F64(rng.between(-3, 3)) }
  point = root + random_complex(edit rng, 0) * 2e-7
  expect is_error_bound_true(with_roots(List.filled(1 + rng.below(14), root)), point)
}

// Random roundings mostly cancel, and use little of the bound. So this polynomial is built to lose
// three whole roundoffs of `low` at each step, all in one direction.
test "the error bound holds when hundreds of roundings all go the same way" {
  point = Complex { re: 1.0 - roundoff, im: F64(1).ldexp(-43) }
  leading = Complex { re: 1.0, im: -F64(1).ldexp(-10) }

  // A rounding costs the most just above a power of two.
  small = F64(1.001).ldexp(-55)

  // The second coefficient is dropped into `low`, and the third cancels `high`. Both products in
  // the real part of `low * point` then round down. The fourth is a new `high`, whose own rounding
  // error is just too small to change `low`.
  start = [
    leading,
    Complex { re: small, im: (1.001 * small).ldexp(-10) },
    -(leading * point * point),
    Complex { re: small },
  ]

  expect is_error_bound_true(start + List.filled(400, Complex { re: 0.0 }), point)
}

// No input is known to use the whole bound, so the next tests check the two halves of the argument
// at `rounding_size`: what one step can lose, and that the bound covers the sum of those.

fn most_lost(before: Compensated, by: Complex, after: Compensated) -> F64 {
  u = F64(1).ldexp(-53)
  (7.1 * u * u * before.high.abs() + 2.9 * u * before.low.abs()) * by.abs()
    + u * u * after.high.abs()
    + u * after.low.abs()
}

fn Compensated.exact(self) -> Exact { Exact(@high).plus(Exact(@low)) }

fn really_lost(before: Compensated, by: Complex, plus: Complex) -> Exact {
  before.exact().times(Exact(by)).plus(Exact(plus)).minus(before.times_plus(by, plus).exact())
}

test "one step loses no more than the argument says" (seed: u32) {
  var rng = random.new(seed)
  before = Compensated {
    high: random_complex(edit rng, 2),
    low: random_complex(edit rng, 2) * [0.0, 1e-16, 1e-8, 1.0][rng.below(4)],
  }

  by = random_complex(edit rng, 2)
  plus = if rng.chance(0.3) { -(before.high * by) } else { random_complex(edit rng, 60) }
  allowed = most_lost(before, by, before.times_plus(by, plus))
  expect really_lost(before, by, plus).compare_abs(Exact.real(allowed)) <= 0
}

// Adds up what each step could lose, without scaling anything.
fn does_bound_cover_every_step(coefficients: [Complex], point: Complex) -> Bool {
  var sum = Compensated {}, could_lose = 0.0
  for coefficient in coefficients {
    next = sum.times_plus(point, coefficient)
    could_lose = could_lose * point.abs() + most_lost(sum, point, next)
    sum = next
  }

  found = evaluate_at(coefficients, point)
  found.error.ldexp(Int(found.exponent)) >= could_lose
}

test "the error bound covers all that its steps could lose" (seed: u32) {
  var rng = random.new(seed)
  coefficients = List.filled_by(rng.between(1, 300), _ => random_complex(edit rng, 3))
  expect does_bound_cover_every_step(coefficients, random_complex(edit rng, 0))
}

test "the error bound covers its steps along each axis, where it has the least to spare" {
  direction = each(Complex { re: 1.0 }, Complex { re: 0.0, im: 1.0 })
  coefficients = List.filled(300, direction * each(1.0, 0.1))
  expect does_bound_cover_every_step(coefficients, Complex { re: 1.0 })
}

// In a whole evaluation, the largest term's share of the bound would hide a missing allowance.
test "a step's own share of the bound covers what it loses to underflow" (seed: u32) {
  var rng = random.new(seed)
  before = Compensated { high: random_complex(edit rng, 2) * [1e-300, 1e-320][rng.below(2)] }
  (by, zero) = (random_complex(edit rng, 0), Complex { re: 0.0 })
  share = roundoff * before.times_plus(by, zero).rounding_size()
  expect really_lost(before, by, zero).compare_abs(Exact.real(share)) <= 0
}

test "a step's own share of the bound covers the floor on scale factors, at any degree" {
  // A sum that should have been scaled to nearly nothing keeps this much.
  kept = 4.0 * F64(Size.max_items()) * scale_factor(-F64.infinity())
  expect kept <= roundoff * Compensated {}.rounding_size()
}
