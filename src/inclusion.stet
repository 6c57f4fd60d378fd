// Puts a disk around each guess, so that the disks hold all of the roots.
//
// For distinct guesses z_1 to z_n and a leading coefficient a, define the Weierstrass corrections
//
//     W_i = p(z_i) / (a * the product of z_i - z_j for each other j)
//
// By Lagrange's formula, any root z that isn't a guess has 1 + the sum of W_i / (z - z_i) = 0. Take
// any positive shares t_i that add up to at most 1. Then |W_i| / |z - z_i| >= t_i for some i, so z
// is in the disk of radius |W_i| / t_i around z_i. Now shrink every W_i to 0. The roots slide to
// the guesses without leaving the disks, so any k disks that touch none of the others hold exactly
// k roots. That stays true if the disks are made larger.

import ./disk { Disk, rounded_up }
import ./horner { Evaluation, evaluate_all }
import ./scaled { Scaled, shifted }

// There's one guess for each root, and none is 0. They don't have to be good ones.
pub fn disks_around(coefficients: [Scaled], guesses: [Scaled]) -> List<Disk> {
  require coefficients.size == guesses.size + 1

  claim result.size == guesses.size

  corrections = corrections_at(coefficients, guesses)
  var total = 0.0
  for correction in corrections { total += correction }

  List.filled_by(guesses.size, i => {
    // The usual share is 1/n for each, which blows up the disks at a multiple root by the whole
    // degree. Dealing out half by need shrinks those, and at most doubles the ones that are tiny.
    need = if total.is_finite() { corrections[i] / total } else { 0.0 }
    share = (1.0 / F64(guesses.size) + need) / 2.0

    // Rounding up also covers the center's move, if it's too small for an F64 to hold exactly.
    Disk { center: guesses[i].rounded(), radius: rounded_up(corrections[i] / share) }
  })
}

// Returns a bound on each |W_i|.
pub fn corrections_at(coefficients: [Scaled], guesses: [Scaled]) -> List<F64> {
  require coefficients.size == guesses.size + 1

  claim result.size == guesses.size

  evaluations = evaluate_all(coefficients, guesses)
  List.filled_by(guesses.size, i => {
    (size, exponent) = correction_bound(coefficients[0], guesses, i, evaluations[i])
    rounded_up(shifted(size, exponent))
  })
}

// Returns a bound on |W_index|, as a number and a power of two to multiply it by.
pub fn correction_bound(
  leading: Scaled,
  guesses: [Scaled],
  index: Size,
  here: Evaluation,
) -> (F64, F64) {
  require index < guesses.size

  (distances, exponent) = distance_product(guesses, index)

  // Each guess adds under 2 epsilons of rounding error, here and in the sum of the shares.
  size =
    slack(guesses.size) * (here.value.abs() + here.error) / (leading.mantissa.abs() * distances)
  (size, here.exponent - leading.exponent - exponent)
}

// A factor that makes up for under 2 epsilons of rounding error from each root or coefficient.
pub inline fn slack(degree: Size) -> F64 { 1.0 + 4.0 * F64(degree + 4) * F64.epsilon() }

// Returns the product of the distances from one guess to the others, as a number and a power of two
// to multiply it by. It's 0 if two guesses are too close to measure, so the disk is infinite.
fn distance_product(guesses: [Scaled], index: Size) -> (F64, F64) {
  require index < guesses.size

  guess = guesses[index]
  var squares = 1.0, squares_exponent = 0.0
  for at, other in guesses {
    if at == index { continue }

    unit = max(guess.exponent, other.exponent)
    square = guess.minus(other, unit).abs_squared()
    if square < 1e-100 { return (0.0, 0.0) }

    squares *= square
    squares_exponent += 2.0 * unit
    if not 1e-100 < squares < 1e100 {
      // An even power has an exact square root.
      shift = 2.0 * (squares.log2() / 2.0).round()
      squares = shifted(squares, -shift)
      squares_exponent += shift
    }
  }

  (squares.sqrt(), squares_exponent / 2.0)
}
