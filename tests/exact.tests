// Complex arithmetic for the tests to compare the package with. It only rounds where it says so.

import big { Integer }
import ../src/complex { Complex }
import ../src/disk { Disk }
import ../src/scaled { Scaled }

// The number `(re + im i) * 2^exponent`.
pub data Exact { re: Integer, im: Integer, exponent: Int }

pub fn Exact.new(number: Complex) -> Exact {
  im = Exact.real(number.im)
  Exact.real(number.re).plus(Exact { re: im.im, im: im.re, exponent: im.exponent })
}

pub fn Exact.real(number: F64) -> Exact {
  (fraction, exponent) = number.frexp()
  digits = Integer.from_float(fraction.ldexp(53)) else panic("{number} isn't finite")
  zeros = digits.magnitude.trailing_zeros() else 0
  Exact { re: digits.shr(zeros), im: Integer.from_int(0), exponent: exponent - 53 + zeros }
}

pub fn Exact.of_scaled(number: Scaled) -> Exact {
  if number.mantissa.is_zero() { return Exact.real(0.0) }
  Exact(number.mantissa).shifted(Int(number.exponent))
}

pub fn Exact.is_zero(self) -> Bool { @re.is_zero() and @im.is_zero() }

// Multiplies by 2^bits.
pub fn Exact.shifted(self, bits: Int) -> Exact { Exact { ..self, exponent: @exponent + bits } }

pub fn Exact.conjugate(self) -> Exact { Exact { ..self, im: @im.neg() } }

pub fn Exact.plus(self, other: Exact) -> Exact {
  if @is_zero() { return other }
  if other.is_zero() { return self }

  exponent = min(@exponent, other.exponent)
  (mine, theirs) = (@exponent - exponent, other.exponent - exponent)
  Exact {
    re: @re.shl(mine).add(other.re.shl(theirs)),
    im: @im.shl(mine).add(other.im.shl(theirs)),
    exponent,
  }
}

pub fn Exact.minus(self, other: Exact) -> Exact {
  @plus(Exact { ..other, re: other.re.neg(), im: other.im.neg() })
}

pub fn Exact.times(self, other: Exact) -> Exact {
  Exact {
    re: @re.mul(other.re).sub(@im.mul(other.im)),
    im: @re.mul(other.im).add(@im.mul(other.re)),
    exponent: @exponent + other.exponent,
  }
}

// Returns -1, 0 or 1 as this number is nearer to 0 than the other, as near or further.
pub fn Exact.compare_abs(self, other: Exact) -> Int {
  @abs_squared().minus(other.abs_squared()).re.sign()
}

pub fn Exact.abs_squared(self) -> Exact { @times(@conjugate()) }

// Returns |self / divisor|, rounded up to about 128 bits.
pub fn Exact.abs_ratio(self, divisor: Exact) -> Exact {
  if @is_zero() { return self }

  (top, bottom) = (@abs_squared(), divisor.abs_squared())
  bits = 128 + max(bottom.re.magnitude.bit_length() - top.re.magnitude.bit_length(), 0) / 2
  square = top.re.magnitude.shl(2 * bits).div_rem(bottom.re.magnitude) else panic("divided by 0")
  Exact {
    re: square.quotient.sqrt().to_integer().add_int(1),
    im: Integer.from_int(0),
    exponent: @exponent - divisor.exponent - bits,
  }
}

// Rounds each part down, to this many bits after the point.
pub fn Exact.truncated(self, bits: Int) -> Exact {
  dropped = max(-bits - @exponent, 0)
  Exact { re: @re.shr(dropped), im: @im.shr(dropped), exponent: @exponent + dropped }
}

// Rounds in the same way.
pub fn Exact.divided_by(self, divisor: Exact, bits: Int) -> Exact {
  (top, bottom) = (@times(divisor.conjugate()), divisor.abs_squared())
  shift = max(top.exponent - bottom.exponent + bits, 0)
  re = top.re.shl(shift).div_rem_floor(bottom.re) else panic("divided by 0")
  im = top.im.shl(shift).div_rem_floor(bottom.re) else panic("divided by 0")
  exponent = top.exponent - bottom.exponent - shift
  Exact { re: re.quotient, im: im.quotient, exponent }.truncated(bits)
}

// Rounds each part to an F64.
pub fn Exact.rounded(self) -> Complex {
  re = @re.to_float() else panic("the number is too long")
  im = @im.to_float() else panic("the number is too long")
  Complex { re: re.ldexp(@exponent), im: im.ldexp(@exponent) }
}

// Like the package, these take a polynomial's coefficients from the highest power down.
pub fn value_at(coefficients: [Exact], point: Exact) -> Exact {
  var value = Exact.real(0.0)
  for coefficient in coefficients { value = value.times(point).plus(coefficient) }
  value
}

pub fn product(a: [Exact], b: [Exact]) -> List<Exact> {
  var terms = List.filled(a.size + b.size - 1, Exact.real(0.0))
  for i, x in a {
    for j, y in b { terms[i + j] = terms[i + j].plus(x.times(y)) }
  }

  terms
}

// Returns -1, 0 or 1 as the distance from a to b is less than the length, equal to it or more.
pub fn compare_distance(a: Complex, b: Complex, length: Exact) -> Int {
  if length.re.negative { 1 } else { Exact(a).minus(Exact(b)).compare_abs(length) }
}

pub fn share_a_point(a: Disk, b: Disk) -> Bool {
  if a.radius == F64.infinity() or b.radius == F64.infinity() { return true }
  compare_distance(a.center, b.center, Exact.real(a.radius).plus(Exact.real(b.radius))) <= 0
}

pub fn contains(outer: Disk, inner: Disk) -> Bool {
  if outer.radius == F64.infinity() { return true }
  room = Exact.real(outer.radius).minus(Exact.real(inner.radius))
  compare_distance(outer.center, inner.center, room) <= 0
}

test "a ratio is rounded up, and only just" {
  ratio = Exact(Complex { re: 3.0, im: -4.0 }).abs_ratio(Exact.real(-0.25))
  excess = ratio.minus(Exact.real(20.0))
  expect not excess.re.negative and excess.compare_abs(Exact.real(1e-36)) < 0
}
