// The proofs take `units` as the meaning of an F64, so these compare it with another library's.

fn as_float(count: Integer) -> F64? { count.divide_to_float(Integer.from_int(1).shl(1074)) }

test "a number's units are 2^1074 times the number" (number: F64) {
  if not number.is_finite() { return }

  (fraction, exponent) = number.frexp()
  digits = Integer.from_float(fraction.ldexp(53)) else panic("the number is finite")
  expect whole_units(number).shl(53) == digits.shl(exponent + 1074)
}

test "units at the ends of the range, and where the numbers lose their leading bit" {
  normal = F64.smallest_normal()
  size = each(0.0, 5e-324, normal.nextafter(0.0), normal, 2.0 * normal, 0.1, 1.0, F64.max_value())
  number = size * each(1.0, -1.0)
  expect as_float(whole_units(number)) == number
}
