// Refuses bad coefficients and errors, and takes the zeros off the ends of good ones.

import ./complex { Complex }
import ./errors { Errors, are_all_zero, can_cancel, error_sizes, fits, span_of_terms }
import ./family { Family, family_around }
import ./geometry { size_squared, square }
import ./problems { Problem }
import ./scaled { Scaled }
import ./units { units }

// The polynomial is `terms` times z^zero_count.
pub type Input {
  // The coefficients, from the first to the last that isn't 0 in every member of the family.
  pub readonly terms: [Complex],
  pub readonly zero_count: Size,
  // One for each term, or none if they're all 0.
  pub readonly errors: List<Scaled>?,
}
  claim not @terms.is_empty() and not @terms[0].is_zero()
  claim if @errors is some(sizes) { sizes.size == @terms.size }

pub fn checked_input(coefficients: [Complex], errors: Errors) -> Input fails Problem {
  claim if refusal(coefficients, errors) is some(problem) { fails problem } else { succeeds }
  claim if succeeds {
    has_shape(coefficients, errors, result.terms.size - 1 + result.zero_count, result.zero_count)
  }

  claim if succeeds { (result.errors is none) == is_exact(errors) }
  claim if succeeds {
    end = coefficients.size - result.zero_count
    identical(result.terms, coefficients[end - result.terms.size..end])
  }

  if coefficients.find_where(number => not number.is_finite()) is some(index) {
    fail :not_finite(index)
  }

  if not fits(errors, coefficients) { fail :wrong_error_count }
  match errors {
    :absolute(sizes) => {
      if sizes.find_where(size => not is_size(size)) is some(index) { fail :bad_error(index) }
    }
    :fraction(share) => {
      if not is_size(share) { fail :bad_fraction }
    }
  }

  (first, last) = span_of_terms(errors, coefficients) else fail :zero_polynomial
  spec degree = coefficients.size - 1 - first
  prove is_degree(coefficients, errors, degree)

  if can_cancel(errors, coefficients, first) { fail :uncertain_degree }

  Input {
    terms: coefficients[first..=last],
    // Each zero at the end is a factor of z, and dropping it divides by z with no rounding.
    zero_count: coefficients.size - 1 - last,
    errors: if are_all_zero(errors) {
      none
    } else {
      error_sizes(errors, coefficients)[first..=last]
    },
  }
}

// Returns none if all the errors are 0. This takes as long as solving without errors.
pub fn Input.family(self) -> Family? { family_around(@terms, try @errors) }

pub fn is_size(number: F64) -> Bool { number.is_finite() and number >= 0.0 }

// The claims are written in these terms, which share nothing with the checks above.

// The first reason to refuse the coefficients and their errors, if there is one.
pub spec fn refusal(coefficients: [Complex], errors: Errors) -> Problem? {
  if coefficients.find_where(each => not (each.re.is_finite() and each.im.is_finite()))
      is some(index) {
    return :not_finite(index)
  }

  if errors is :absolute(sizes) {
    if sizes.size != coefficients.size { return :wrong_error_count }
    if sizes.find_where(size => not 0.0 <= size < F64.infinity()) is some(index) {
      return :bad_error(index)
    }
  }

  if errors is :fraction(share) and not 0.0 <= share < F64.infinity() { return :bad_fraction }

  if not any power in 0..coefficients.size { has_term(coefficients, errors, power) } {
    return :zero_polynomial
  }

  is_uncertain = any power in 0..coefficients.size {
    is_degree(coefficients, errors, power) and could_vanish(coefficients, errors, power)
  }

  if is_uncertain { :uncertain_degree } else { none }
}

spec fn is_degree(coefficients: [Complex], errors: Errors, power: Int) -> Bool {
  has_term(coefficients, errors, power)
    and every higher in power + 1..coefficients.size { not has_term(coefficients, errors, higher) }
}

pub spec fn is_exact(errors: Errors) -> Bool {
  match errors {
    :absolute(sizes) => every size in sizes { size == 0.0 }
    :fraction(share) => share == 0.0
  }
}

// Whether a term's error is as large as its coefficient, with no rounding.
spec fn could_vanish(coefficients: [Complex], errors: Errors, power: Int) -> Bool {
  index = coefficients.size - 1 - power
  match errors {
    :absolute(sizes) => coefficients.get(index) is some(number)
      and sizes.get(index) is some(size)
      and size_squared(number) <= square(units(size))
    :fraction(share) => share >= 1.0
  }
}

// The degree is the highest power that has a term, and the count of zero roots is the lowest.
pub spec fn has_shape(
  coefficients: [Complex],
  errors: Errors,
  degree: Int,
  zero_count: Int,
) -> Bool {
  has_term(coefficients, errors, degree)
    and has_term(coefficients, errors, zero_count)
    and every power in 0..coefficients.size {
      if has_term(coefficients, errors, power) { zero_count <= power <= degree }
    }
}

// Whether some member of the family has a term of this power.
spec fn has_term(coefficients: [Complex], errors: Errors, power: Int) -> Bool {
  index = coefficients.size - 1 - power
  (coefficients.get(index) is some(number) and (number.re != 0.0 or number.im != 0.0))
    or (errors is :absolute(sizes) and sizes.get(index) is some(size) and size != 0.0)
}
