test "scaling a real number loses nothing" (x: F64) {
  if not x.is_finite() { return }
  expect Scaled(Complex { re: x }).rounded() == Complex { re: x }
}

test "the larger part sets the exponent" {
  expect Scaled(Complex { re: 1.0, im: -6.0 }, 10.0)
    == Scaled { mantissa: Complex { re: 0.125, im: -0.75 }, exponent: 13.0 }
  expect Scaled(Complex { re: 5e-324 }).exponent == -1073.0
  expect Scaled(Complex { re: 0.0 }).exponent == -F64.infinity()
}

test "a number can be beyond the range of an F64" {
  one = Complex { re: 1.0 }
  expect Scaled(one, 5000.0).log2_abs() == 5000.0
  expect Scaled(one, 5000.0).rounded() == Complex { re: F64.infinity() }
  expect Scaled(one, -5000.0).rounded().is_zero()
}

test "scale factors are exact powers of two, within their limits" {
  for exponent in -400..=400 { expect scale_factor(F64(exponent)) == F64(1).ldexp(exponent) }

  expect scale_factor(1e9) == scale_factor(400.0)
  expect scale_factor(-F64.infinity()) == scale_factor(-400.0)
}
