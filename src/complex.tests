test "arithmetic" {
  a = Complex { re: 3.0, im: 4.0 }
  b = Complex { re: 1.0, im: -1.0 }
  expect a * b == Complex { re: 7.0, im: 1.0 }
  expect b.reciprocal() == Complex { re: 0.5, im: 0.5 }
  expect a.abs() == 5.0 and a.abs_squared() == 25.0
}

test "a number prints with the sign of its imaginary part" {
  expect "{Complex { re: 1.5, im: -2.0 }}" == "1.5 - 2i"
  expect "{Complex { re: -3.0 }}" == "-3 + 0i"
}
