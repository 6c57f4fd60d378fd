// Complex numbers with an exponent of their own.
//
// A polynomial's terms overflow an F64 long before its roots do, and its roots can be further apart
// in size than any two F64s. So the solver works with these, and goes back to F64s at the very end.

import ./complex { Complex }

// The number `mantissa * 2^exponent`. The larger part of the mantissa is at least 0.5 and less than
// 1 in size, unless the number is 0, whose exponent is minus infinity. Any other exponent is a
// whole number. It's kept as an F64 so that the hot loops have only floats in them.
pub data Scaled { mantissa: Complex, exponent: F64 }

// Returns `value * 2^exponent`. A part that's under 2^-1021 of the other part may be rounded.
pub fn Scaled.new(value: Complex, exponent: F64 = 0.0) -> Scaled {
  if value.is_zero() { return Scaled { mantissa: value, exponent: -F64.infinity() } }

  (_, shift) = max(value.re.abs(), value.im.abs()).frexp()
  mantissa = Complex { re: value.re.ldexp(-shift), im: value.im.ldexp(-shift) }
  Scaled { mantissa, exponent: exponent + F64(shift) }
}

// Rounds each part to the nearest F64, which may be 0 or infinite.
pub fn Scaled.rounded(self) -> Complex {
  Complex { re: shifted(@mantissa.re, @exponent), im: shifted(@mantissa.im, @exponent) }
}

pub fn Scaled.log2_abs(self) -> F64 { @exponent + @mantissa.abs_squared().log2() / 2.0 }

// Returns `self - other` in units of 2^unit, which should be near the exponent of one of them.
pub inline fn Scaled.minus(self, other: Scaled, unit: F64) -> Complex {
  @mantissa * scale_factor(@exponent - unit) - other.mantissa * scale_factor(other.exponent - unit)
}

// Returns `x * 2^exponent`, rounded once.
pub fn shifted(x: F64, exponent: F64) -> F64 {
  // Any shift past these takes every F64 to 0 or infinity, just as they do.
  x.ldexp(exponent.to_int_clamped(-2200, 2200))
}

// Returns 2^exponent for a whole number, but stays between 2^-400 and 2^400. It's for bringing two
// numbers to one scale. If they're further apart than that, the smaller is lost in the rounding
// either way, and stopping there keeps their squares and products in range.
pub inline fn scale_factor(exponent: F64) -> F64 {
  above_floor = if exponent > -400.0 { exponent } else { -400.0 }
  limited = if above_floor < 400.0 { above_floor } else { 400.0 }

  // Adding 2^52 leaves the biased exponent in the lowest bits, from where it's shifted into place.
  F64.from_bits((limited + (4503599627370496.0 + 1023.0)).bits() <<% 52)
}
