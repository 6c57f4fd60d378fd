// Aberth's iteration. Each guess takes a Newton step in which the other guesses repel it, so that
// they don't all head for the same root.
//
// Nothing here has to succeed for an answer to be true. Poor guesses only lead to large disks.

import ./complex { Complex }
import ./horner { Evaluation, evaluate }
import ./scaled { Scaled }

// A guess stops once the polynomial's value there is within this many times its error bound. Going
// on would crowd the guesses at a multiple root, which makes their disks larger and not smaller.
const noise_margin = 16.0

// The disks need distinct guesses, so none may come this close to another, relative to its size.
const closest_approach = 1e-20

// Moves the guesses until each takes a step of at most `small_step` times its size, or can't be
// improved.
pub fn refine(coefficients: [Scaled], edit guesses: [Scaled], small_step: F64) {
  var moving = List.filled_by(guesses.size, index => index)
  for _ in 0..max_sweeps(guesses.size) {
    if moving.is_empty() { return }

    evaluations = moving.map(index => evaluate(coefficients, guesses[index]))
    var still_moving = List<Int>()
    for at, index in moving {
      is_settled = advance(edit guesses, index, evaluations[at], max(small_step, F64.epsilon()))
      if not is_settled { still_moving.push(index) }
    }

    moving = still_moving
  }
}

// The iteration isn't known to converge from every start, so it has to be cut off somewhere.
// Simple roots take about 10 sweeps and multiple ones about 50, but guesses that start far from a
// crowd of roots take a number that grows with the degree.
fn max_sweeps(degree: Size) -> Int { 200 + 2 * degree }

// Takes one step with one guess, and returns whether it should be the last.
fn advance(edit guesses: [Scaled], index: Int, here: Evaluation, small_step: F64) -> Bool {
  if here.value.abs() <= noise_margin * here.error { return true }

  guess = guesses[index]
  pull = repulsion(guess, guesses[..index]) + repulsion(guess, guesses[index + 1..])
  step = here.value * (here.slope - here.value * pull).reciprocal()
  for share in [1.0, 0.5] {
    next = Scaled(guess.mantissa - step * share, guess.exponent)
    if is_usable(next, guesses[..index]) and is_usable(next, guesses[index + 1..]) {
      guesses[index] = next
      break
    }
  }

  // A close neighbor also makes the step small, so Newton's own step has to be small too.
  limit = small_step * guess.mantissa.abs()
  step.abs() <= limit and here.value.abs() <= limit * here.slope.abs()
}

// Returns the sum of 1 / (guess - other), with lengths in units of 2^guess.exponent.
fn repulsion(guess: Scaled, others: [Scaled]) -> Complex {
  var sum = Complex { re: 0.0 }
  for other in others { sum += guess.minus(other, guess.exponent).reciprocal() }
  sum
}

fn is_usable(guess: Scaled, others: [Scaled]) -> Bool {
  guess.mantissa.is_finite() and not guess.mantissa.is_zero() and others.all(other => {
    guess.minus(other, guess.exponent).abs_squared() > closest_approach * closest_approach
  })
}
