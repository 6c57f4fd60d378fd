// How far a polynomial's coefficients may be from the ones that were given.

import ./complex { Complex }
import ./disk { Disk }
import ./geometry { size_squared, square }
import ./scaled { Scaled }
import ./units { units }

// An error is a distance in the complex plane, and its end is included.
pub type Errors =
  // One error for each coefficient, in the same order.
  | absolute(List<F64>)
  // Each error is this share of its coefficient's size.
  | fraction(F64)

pub fn fits(errors: Errors, coefficients: [Complex]) -> Bool {
  match errors {
    :absolute(sizes) => sizes.size == coefficients.size
    :fraction(_) => true
  }
}

// This takes it that some coefficient isn't 0.
pub fn are_all_zero(errors: Errors) -> Bool {
  match errors {
    :absolute(sizes) => sizes.all(size => size == 0.0)
    :fraction(share) => share == 0.0
  }
}

// Returns the positions of the first and the last coefficient that aren't 0 in every member.
pub fn span_of_terms(errors: Errors, coefficients: [Complex]) -> (Size, Size)? {
  require fits(errors, coefficients)

  var first = coefficients.find_where(number => not number.is_zero()) else coefficients.size
  var last = coefficients.find_last_where(number => not number.is_zero()) else -1
  if errors is :absolute(sizes) {
    first = min(first, sizes.find_where(size => size != 0.0) else first)
    last = max(last, sizes.find_last_where(size => size != 0.0) else last)
  }

  if first <= last { (first, last) } else { none }
}

// Whether a coefficient is 0 in some member. Nothing is rounded.
pub fn can_cancel(errors: Errors, coefficients: [Complex], index: Size) -> Bool {
  require fits(errors, coefficients), index < coefficients.size

  claim if errors is :absolute(sizes)
      and coefficients[index].is_finite()
      and sizes[index].is_finite() {
    result == (size_squared(coefficients[index]) <= square(units(sizes[index])))
  }

  number = coefficients[index]
  zero = Disk { center: Complex { re: 0.0 }, radius: 0.0 }
  match errors {
    :absolute(sizes) => zero.overlaps(Disk { center: number, radius: sizes[index] })
    :fraction(share) => share >= 1.0 or number.is_zero()
  }
}

// Returns each coefficient's error, to within 2 epsilons even if it's out of an F64's range.
pub fn error_sizes(errors: Errors, coefficients: [Complex]) -> List<Scaled> {
  require fits(errors, coefficients)

  claim result.size == coefficients.size

  match errors {
    :absolute(sizes) => sizes.map(re => Scaled(Complex { re }))
    :fraction(share) => coefficients.map(number => {
      (whole, part) = (Scaled(number), Scaled(Complex { re: share }))
      Scaled(part.mantissa * whole.mantissa.abs(), part.exponent + whole.exponent)
    })
  }
}
