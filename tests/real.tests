// Examples of asking which roots are real.

import polyroots { Complex, Errors, Roots, Verdict, solve, solve_complex }
import ./samples { reals, with_roots }

fn answers(roots: Roots) -> List<Verdict> { roots.clusters.map(cluster => cluster.on_real_axis) }

fn counts(roots: Roots) -> List<Int> { roots.clusters.map(cluster => Int(cluster.count)) }

// Expects just one cluster near a place, and this answer from it.
fn expect_at(roots: Roots, re: F64, im: F64, answer: Verdict) {
  near = roots.clusters.filter(cluster => (cluster.center - Complex { re, im }).abs() < 1e-6)
  expect near.size == 1 and near[0].on_real_axis == answer
  expect answer != :yes or near[0].center.im.bits() == 0
}

fn expect_pair_at(roots: Roots, re: F64, im: F64) {
  expect_at(roots, re, im, :no)
  expect_at(roots, re, -im, :no)
}

test "roots that are off the axis aren't real" {
  pair = solve([1.0, 2.0, 5.0], 1e-9)
  expect counts(pair) == [1, 1]
  expect_pair_at(pair, -1.0, 2.0)
  expect answers(solve_complex([Complex { re: 1.0 }, Complex { re: 1.0, im: 2.0 }], 1e-9)) == [:no]
}

test "a repeated pair isn't real" {
  roots = solve([1.0, 0.0, 2.0, 0.0, 1.0], 1e-9)
  expect counts(roots) == [2, 2] and answers(roots) == [:no, :no]
}

test "a pair that's barely off the axis isn't real" {
  expect answers(solve([1.0, -2.0, 1.0 + F64.epsilon()], 1e-9)) == [:no, :no]
  expect answers(solve([1.0, 0.0, 1e-300], 1e-9)) == [:no, :no]
}

test "zero roots are real, whatever the other coefficients and their errors are" {
  coefficients = with_roots([Complex { re: -1.0, im: each(0.0, 2.0) }] + reals([0.0, 0.0]))
  errors = each(Errors.fraction(0.0), :fraction(0.01), :absolute([0.1, 0.1, 0.0, 0.0]))
  roots = solve_complex(coefficients, 1e-9, errors)
  expect counts(roots) == [1, 2]
  expect_at(roots, 0.0, 0.0, :yes)
}

test "a cluster with both kinds of root is undecided" {
  // The roots are 0, and one that's off the axis by 1e-600.
  mixed =
    solve_complex([Complex { re: 1e300 }, Complex { re: 0.0, im: 1e-300 }] + reals([0.0]), 0.0)
  expect counts(mixed) == [2] and answers(mixed) == [:undecided]

  // The roots are 1, and a pair that's off the axis by 2e-8.
  crowded = solve([1.0, -3.0, 3.0 + 2.0 * F64.epsilon(), -1.0 - 2.0 * F64.epsilon()], 1e-3)
  expect counts(crowded) == [3] and answers(crowded) == [:undecided]
}

test "an error can move any root but a zero root off the axis" {
  errors = each(Errors.fraction(F64.epsilon()), :absolute([0.0, 0.0, 5e-324]))
  expect answers(solve([1.0, -3.0, 2.0], 1e-9, errors)) == [:undecided, :undecided]
  expect answers(solve([1.0, 0.0], 1e-9, :absolute([0.0, 0.1]))) == [:undecided]
}

test "with errors, a no means that no member has a real root there" {
  expect answers(solve([1.0, 2.0, 5.0], 1e-9, :fraction(0.01))) == [:no, :no]

  coefficients = [Complex { re: 1.0 }, Complex { re: 1.0, im: 2.0 }]
  expect answers(solve_complex(coefficients, 1e-9, :absolute([0.0, 1.5]))) == [:no]
  expect answers(solve_complex(coefficients, 1e-9, :absolute([0.0, 2.0]))) == [:undecided]
}
