test "arithmetic" {
  a = Complex { re: 3.0, im: 4.0 }
  b = Complex { re: 1.0, im: -1.0 }
  expect a * b == Complex { re: 7.0, im: 1.0 }
  expect b.reciprocal() == Complex { re: 0.5, im: 0.5 }
  expect a.abs() == 5.0 and a.abs_squared() == 25.0
}

test "a number prints with the sign of its imaginary part" {
  expect "{Complex { re: 1.5, im: -2.0 }}" == "1.5 - 2i"
  expect "{Complex { re: -3.0 }}" == "-3 + 0i"
}

test "the quick size is as good as the usual one, for numbers of any size" (number: Complex) {
  (quick, usual) = (number.quick_abs(), number.abs())
  expect quick == usual
    or (quick - usual).abs() <= 2.0 * F64.epsilon() * usual + 5e-324
    or not number.is_finite()
}

test "the quick size is exact for a 3-4-5 triangle at every scale" {
  for exponent in -1074..=1021 {
    unit = F64(1).ldexp(exponent)
    expect (Complex { re: 3.0, im: -4.0 } * unit).quick_abs() == 5.0 * unit
  }
}
