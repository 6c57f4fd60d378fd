import random
import ../tests/exact { Exact, value_at }
import ../tests/samples { random_complex, reals, with_roots }

fn evaluate_at(coefficients: [Complex], point: Complex) -> Evaluation {
  evaluate(coefficients.map(coefficient => Scaled(coefficient)), Scaled(point))
}

fn is_error_bound_true(coefficients: [Complex], point: Complex) -> Bool {
  found = evaluate_at(coefficients, point)
  exponent = found.exponent.to_int() else panic("the exponent isn't finite")
  truth = value_at(coefficients.map(coefficient => Exact(coefficient)), Exact(point))
  bound = Exact.real(found.error + roundoff * found.value.abs())
  truth.shifted(-exponent).minus(Exact(found.value)).compare_abs(bound) <= 0
}

test "the value and slope of 2z^2 - 3z + 5 at 4 + i" {
  point = Complex { re: 4.0, im: 1.0 }
  found = evaluate_at(reals([2.0, -3.0, 5.0]), point)
  expect Scaled(found.value, found.exponent).rounded() == Complex { re: 23.0, im: 13.0 }
  expect Scaled(found.slope, found.exponent - Scaled(point).exponent).rounded()
    == Complex { re: 13.0, im: 4.0 }
}

test "a value and a slope that plain floats would lose are accurate" {
  // (z - 1)^5 is 1e-20 here, and its slope is 5e-16.
  point = 1.0001
  found = evaluate_at(with_roots(reals([1.0; 5])), Complex { re: point })
  expect (found.value.re * found.exponent.exp2() / (point - 1.0).powi(5)).is_near(1.0, 1e-9)
  expect (found.slope.re * (found.exponent - 1.0).exp2() / (point - 1.0).powi(4)).is_near(5.0, 1e-9)
  expect found.error < 1e-8 * found.value.re
}

test "z^5000 neither overflows nor underflows" {
  re = each(1e-300, 0.51, 0.99, 1e300)
  found = evaluate_at(reals([1.0]) + List.filled(5000, Complex { re: 0.0 }), Complex { re })
  expect Scaled(found.value, found.exponent).log2_abs().is_near(5000.0 * re.log2(), 1e-6)
}

test "the error bound holds for numbers of any size" (seed: u32) {
  var rng = random.new(seed)
  spread = [0, 30, 300, 1023][rng.below(4)]
  coefficients = List.filled_by(1 + rng.below(10), _ => random_complex(edit rng, spread))
  expect is_error_bound_true(coefficients, random_complex(edit rng, spread))
}

test "the error bound holds beside a multiple root, where the terms cancel" (seed: u32) {
  var rng = random.new(seed)
  root = Complex { re: F64(rng.between(1, 4)), im: F64(rng.between(-3, 3)) }
  point = root + random_complex(edit rng, 0) * 2e-7
  expect is_error_bound_true(with_roots(List.filled(1 + rng.below(14), root)), point)
}
