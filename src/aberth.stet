// Aberth's iteration. Each guess takes a Newton step in which the other guesses repel it, so that
// they don't all head for the same root.
//
// Nothing here has to succeed for an answer to be true. Poor guesses only lead to large disks.

import ./clusters { Cluster, clusters_of }
import ./complex { Complex }
import ./horner { Evaluation, evaluate, evaluate_all }
import ./inclusion { correction_bound, disks_around }
import ./scaled { Scaled, scale_factor }

// A guess stops once the polynomial's value there is within this many times its error bound. Going
// on would crowd the guesses at a multiple root, which makes their disks larger and not smaller.
const noise_factor = 16.0

// The disks need distinct guesses, so none may come this close to another, relative to its size.
const closest_approach = 1e-20

// Nearly every stray is dealt with in the first round, and one that keeps coming back is left.
const max_rescues = 4

// How many F64s fit in a vector.
const lanes = 4

// Moves the guesses until each takes a step of at most `small_step` times its size, or can't be
// improved.
pub fn refine(coefficients: [Scaled], edit guesses: [Scaled], small_step: F64) {
  require coefficients.size == guesses.size + 1

  stalled = iterate(coefficients, edit guesses, small_step)
  if not stalled.is_empty() { rescue(coefficients, edit guesses, stalled, small_step) }
}

// Throws out the stalled guesses that seem to be at the wrong root, and lets them settle again.
//
// They may settle deep in the noise, and their disks are then larger than ever. So this works on a
// copy, and keeps the best round. It goes on from a bad one, since the next may mend it.
fn rescue(coefficients: [Scaled], edit guesses: [Scaled], suspects: [Int], small_step: F64) {
  require coefficients.size == guesses.size + 1
  proved require every index in suspects { 0 <= index < guesses.size }

  claim clusters_at(coefficients, guesses).size >= clusters_at(coefficients, old guesses).size

  var trial = copy guesses, stalled = copy suspects
  for _ in 0..max_rescues {
    var has_strays = false
    for index in stalled {
      if eject_if_stray(coefficients, edit trial, index) { has_strays = true }
    }

    if not has_strays { return }
    stalled = iterate(coefficients, edit trial, small_step)
    if is_sharper(clusters_at(coefficients, trial), clusters_at(coefficients, guesses)) {
      guesses.copy_from(trial)
    }
  }
}

// Whether there are more of these clusters, or as many and they're narrower in all.
fn is_sharper(these: [Cluster], those: [Cluster]) -> Bool {
  if these.size != those.size { return these.size > those.size }
  these.sum(cluster => cluster.radius) < those.sum(cluster => cluster.radius)
}

fn clusters_at(coefficients: [Scaled], guesses: [Scaled]) -> List<Cluster> {
  require coefficients.size == guesses.size + 1

  claim terminates

  clusters_of(disks_around(coefficients, guesses))
}

// Returns the indexes of the guesses that stopped because the polynomial's value was mostly noise.
fn iterate(coefficients: [Scaled], edit guesses: [Scaled], small_step: F64) -> List<Int> {
  claim every index in result { 0 <= index < guesses.size }

  var moving = List.filled_by(guesses.size, index => index), stalled = List<Int>()
  for _ in 0..max_sweeps(guesses.size) {
    if moving.is_empty() { break }

    evaluations = evaluate_all(coefficients, moving.map(index => guesses[index]))
    var still_moving = List<Int>()
    for at, index in moving {
      here = evaluations[at]
      if here.value.abs() <= noise_factor * here.error {
        stalled.push(index)
      } else if not advance(edit guesses, index, here, max(small_step, F64.epsilon())) {
        still_moving.push(index)
      }
    }

    moving = still_moving
  }

  stalled
}

// The iteration isn't known to converge from every start, so it has to be cut off somewhere.
// Simple roots take about 10 sweeps and multiple ones about 50, but guesses that start far from a
// crowd of roots take a number that grows with the degree.
fn max_sweeps(degree: Size) -> Int { 200 + 2 * degree }

// Takes one step with one guess, and returns whether it should be the last.
fn advance(edit guesses: [Scaled], index: Int, here: Evaluation, small_step: F64) -> Bool {
  require 0 <= index < guesses.size

  guess = guesses[index]
  pull = repulsion(guess, guesses[..index]) + repulsion(guess, guesses[index + 1..])
  step = here.value * (here.slope - here.value * pull).reciprocal()
  if not try_step(edit guesses, index, step) { _ = try_step(edit guesses, index, step / 2.0) }

  // A close neighbor also makes the step small, so Newton's own step has to be small too.
  limit = small_step * guess.mantissa.abs()
  step.abs() <= limit and here.value.abs() <= limit * here.slope.abs()
}

// Returns the sum of 1 / (guess - other), with lengths in units of 2^guess.exponent.
simd fn repulsion(guess: Scaled, others: [Scaled]) -> Complex {
  var re = [0.0; lanes], im = [0.0; lanes], at: Size = 0
  while at + lanes <= others.size {
    for k in 0..lanes {
      term = guess.minus(others[at + k], guess.exponent).reciprocal()
      re[k] += term.re
      im[k] += term.im
    }

    at += lanes
  }

  var sum = Complex { re: 0.0 }
  for k in 0..lanes { sum += Complex { re: re[k], im: im[k] } }
  for other in others[at..] { sum += guess.minus(other, guess.exponent).reciprocal() }
  sum
}

// A multiple root can draw in more guesses than it counts for, and they then all stall in the noise
// around it, while some other root has none. The sign is a correction that's larger than the gaps
// between the guesses. One that's thrown clear of the crowd soon finds the root that's free.
fn eject_if_stray(coefficients: [Scaled], edit guesses: [Scaled], index: Int) -> Bool {
  require not coefficients.is_empty(), 0 <= index < guesses.size

  guess = guesses[index]
  (size, exponent) =
    correction_bound(coefficients[0], guesses, index, evaluate(coefficients, guess))
  correction = size * scale_factor(exponent - guess.exponent)
  crowd = count_within(correction, guess, guesses)
  if crowd < 2 { return false }

  // The crowd's corrections add up to about the distance to that root. Any direction will do.
  try_step(edit guesses, index, Complex { re: 0.6, im: 0.8 } * (correction * F64(crowd)))
}

// Subtracts the step from a guess's mantissa, unless that takes it somewhere that it can't be.
fn try_step(edit guesses: [Scaled], index: Int, step: Complex) -> Bool {
  require 0 <= index < guesses.size

  next = Scaled(guesses[index].mantissa - step, guesses[index].exponent)
  is_usable = next.mantissa.is_finite()
    and not next.mantissa.is_zero()
    and count_within(closest_approach, next, guesses[..index]) == 0
    and count_within(closest_approach, next, guesses[index + 1..]) == 0
  if is_usable { guesses[index] = next }
  is_usable
}

// The distance is in units of 2^guess.exponent.
simd fn count_within(distance: F64, guess: Scaled, others: [Scaled]) -> Int {
  var counts = [0; lanes], at: Size = 0
  while at + lanes <= others.size {
    for k in 0..lanes { counts[k] += Int(are_close(distance, guess, others[at + k])) }
    at += lanes
  }

  counts.sum() + others[at..].count(other => are_close(distance, guess, other))
}

inline fn are_close(distance: F64, guess: Scaled, other: Scaled) -> Bool {
  guess.minus(other, guess.exponent).abs_squared() <= distance * distance
}
