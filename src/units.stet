// The exact values of F64s.
//
// Every finite F64 is a whole number of units, where a unit is 2^-1074. So lengths that are counted
// in units can be added, squared and compared with no rounding, both in code and in claims.

import big { Integer, power }

// Exactly `number * 2^1074`, as IEEE 754 defines it from the bits of a finite number.
pub spec fn units(number: F64) -> Int {
  size = magnitude(exponent_field(number), fraction_field(number))
  if number.bits() >> 63 == 1 { -size } else { size }
}

spec fn exponent_field(number: F64) -> Int { Int((number.bits() >> 52) & 0x7ff) }

spec fn fraction_field(number: F64) -> Int { Int(number.bits() & 0xf_ffff_ffff_ffff) }

spec fn magnitude(exponent: Int, fraction: Int) -> Int {
  if exponent == 0 { fraction } else { ((1 << 52) + fraction) * power(2, exponent - 1) }
}

pub fn whole_units(number: F64) -> Integer {
  claim result.value() == units(number)

  (digits, shift) = split(number)
  Integer.from_int(digits).shl(shift)
}

// A number's last digit is worth 2^level units.
pub inline fn level_of(number: F64) -> Int { split(number).1 }

// Returns the number in steps of 2^level units, rounded down.
pub inline fn coarse_units(number: F64, level: Int) -> Int {
  require level_of(number) <= level

  claim result * power(2, level) <= units(number) < (result + 1) * power(2, level)
  claim -(1 << 53) <= result <= 1 << 53

  (digits, shift) = split(number)
  dropped = min(level - shift, 53)
  proof big.exponents_add(2, shift, level - shift)
  proof big.power_of_two_is_shift(dropped)
  proof big.power_of_two_is_monotonic(dropped, level - shift)
  digits >> dropped
}

// Returns a number's digits, and the power of two that turns them into units.
inline fn split(number: F64) -> (Int, Int) {
  claim result.0 * power(2, result.1) == units(number)
  claim -(1 << 53) < result.0 < 1 << 53 and 0 <= result.1 <= 2046

  bits = number.bits()
  exponent = Int((bits >> 52) & 0x7ff)
  size = Int(bits & 0xf_ffff_ffff_ffff) + if exponent == 0 { 0 } else { 1 << 52 }
  (if bits >> 63 == 1 { -size } else { size }, max(exponent - 1, 0))
}

// Comparing two F64s never rounds.
pub proof fn order_is_exact(a: F64, b: F64) {
  require a.is_finite(), b.is_finite()

  claim (a < b) == (units(a) < units(b))

  magnitude_grows(exponent_field(a), fraction_field(a), exponent_field(b), fraction_field(b))
  magnitude_grows(exponent_field(b), fraction_field(b), exponent_field(a), fraction_field(a))
}

proof fn magnitude_grows(exponent: Int, fraction: Int, new_exponent: Int, new_fraction: Int) {
  require exponent >= 0, 0 <= fraction < 1 << 52, new_fraction >= 0

  claim if exponent < new_exponent or (exponent == new_exponent and fraction < new_fraction) {
    magnitude(exponent, fraction) < magnitude(new_exponent, new_fraction)
  }
}

pub proof fn negation_is_exact(number: F64) {
  require number.is_finite()

  claim units(-number) == -units(number)
}
