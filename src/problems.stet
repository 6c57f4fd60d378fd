// Why a call has no answer.

// A call fails with the first of these that applies.
pub type Problem =
  | bad_tolerance
  // It holds the position of the first such coefficient.
  | not_finite(Int)
  | wrong_error_count
  // It holds the position of the first error that's negative or not finite.
  | bad_error(Int)
  | bad_fraction
  | zero_polynomial
  | uncertain_degree
  | root_too_large

pub Problem is Shown {
  fn text(self) -> Text {
    match self {
      :bad_tolerance => "the tolerance has to be a finite number that's 0 or more"
      :not_finite(index) => "the coefficient at index {index} isn't finite"
      :wrong_error_count => "there has to be one error for each coefficient"
      :bad_error(index) => "the error at index {index} has to be a finite number that's 0 or more"
      :bad_fraction => "the fraction has to be a finite number that's 0 or more"
      :zero_polynomial => "the polynomial is 0, so every number is a root"
      :uncertain_degree => "the first coefficient could be 0, so the degree is uncertain"
      :root_too_large => "a root is too large for an F64"
    }
  }
}
