// Complex numbers, with the usual operators.

// A power of two that brings any number's square into range.
const huge = F64(1).ldexp(600)

pub data Complex { re: F64, im: F64 = 0.0 }

pub Complex is vector (re as real)

pub Complex is Shown {
  fn text(self) -> Text { "{@re} {if @im < 0.0 { "-" } else { "+" }} {@im.abs()}i" }
}

pub fn Complex.times(self, other: Complex) -> Complex {
  Complex { re: @re * other.re - @im * other.im, im: @re * other.im + @im * other.re }
}

// The distance from 0.
pub fn Complex.abs(self) -> F64 { @re.hypot(@im) }

pub fn Complex.is_zero(self) -> Bool { @re == 0.0 and @im == 0.0 }

pub fn Complex.is_finite(self) -> Bool { @re.is_finite() and @im.is_finite() }

// The square of the distance from 0, which overflows or underflows long before `abs` does.
internal fn Complex.abs_squared(self) -> F64 { @re * @re + @im * @im }

// Within 2 epsilons of `abs`, and several times faster in a loop, since it has no branches.
internal inline fn Complex.quick_abs(self) -> F64 {
  size = @re.abs() + @im.abs()
  unit = if size > 1e150 { huge } else if size < 1e-150 { 1.0 / huge } else { 1.0 }
  inverse = if size > 1e150 { 1.0 / huge } else if size < 1e-150 { huge } else { 1.0 }
  (self * inverse).abs_squared().sqrt() * unit
}

// Only for a number whose square is in range.
internal fn Complex.reciprocal(self) -> Complex {
  Complex { re: @re, im: -@im } * (1.0 / @abs_squared())
}
