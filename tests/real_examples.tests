// Examples of asking which roots are real.

import polyroots { Complex, Errors, Roots, Verdict, solve, solve_complex }
import ./checks { counts }
import ./samples { reals, with_roots }

fn answers(roots: Roots) -> List<Verdict> { roots.clusters.map(cluster => cluster.on_real_axis) }

// Expects just one cluster near a place, and this answer from it.
fn expect_at(roots: Roots, re: F64, im: F64, answer: Verdict) {
  near = roots.clusters.filter(cluster => (cluster.center - Complex { re, im }).abs() < 1e-6)
  expect near.size == 1 and near[0].on_real_axis == answer
  expect answer != :yes or near[0].center.im.bits() == 0
}

fn expect_pair_at(roots: Roots, re: F64, im: F64) {
  expect_at(roots, re, im, :no)
  expect_at(roots, re, -im, :no)
}

test "roots that are off the axis aren't real" {
  pair = solve([1.0, 2.0, 5.0], 1e-9)
  expect counts(pair) == [1, 1]
  expect_pair_at(pair, -1.0, 2.0)
  expect answers(solve_complex([Complex { re: 1.0 }, Complex { re: 1.0, im: 2.0 }], 1e-9)) == [:no]
}

test "a repeated pair isn't real" {
  roots = solve([1.0, 0.0, 2.0, 0.0, 1.0], 1e-9)
  expect counts(roots) == [2, 2] and answers(roots) == [:no, :no]
}

test "a pair that's barely off the axis isn't real" {
  expect answers(solve([1.0, -2.0, 1.0 + F64.epsilon()], 1e-9)) == [:no, :no]
  expect answers(solve([1.0, 0.0, 1e-300], 1e-9)) == [:no, :no]
}

test "zero roots are real, whatever the other coefficients and their errors are" {
  coefficients = with_roots([Complex { re: -1.0, im: each(0.0, 2.0) }] + reals([0.0, 0.0]))
  errors = each(Errors.fraction(0.0), :fraction(0.01), :absolute([0.1, 0.1, 0.0, 0.0]))
  roots = solve_complex(coefficients, 1e-9, errors)
  expect counts(roots) == [1, 2]
  expect_at(roots, 0.0, 0.0, :yes)
}

test "a cluster with both kinds of root is undecided" {
  // The roots are 0, and one that's off the axis by 1e-600.
  mixed =
    solve_complex([Complex { re: 1e300 }, Complex { re: 0.0, im: 1e-300 }] + reals([0.0]), 0.0)
  expect counts(mixed) == [2] and answers(mixed) == [:undecided]

  // The roots are 1, and a pair that's off the axis by 2e-8.
  crowded = solve([1.0, -3.0, 3.0 + 2.0 * F64.epsilon(), -1.0 - 2.0 * F64.epsilon()], 1e-3)
  expect counts(crowded) == [3] and answers(crowded) == [:undecided]
}

test "an error can move any root but a zero root off the axis" {
  errors = each(Errors.fraction(F64.epsilon()), :absolute([0.0, 0.0, 5e-324]))
  expect answers(solve([1.0, -3.0, 2.0], 1e-9, errors)) == [:undecided, :undecided]
  expect answers(solve([1.0, 0.0], 1e-9, :absolute([0.0, 0.1]))) == [:undecided]
}

test "with errors, a no means that no member has a real root there" {
  expect answers(solve([1.0, 2.0, 5.0], 1e-9, :fraction(0.01))) == [:no, :no]

  coefficients = [Complex { re: 1.0 }, Complex { re: 1.0, im: 2.0 }]
  expect answers(solve_complex(coefficients, 1e-9, :absolute([0.0, 1.5]))) == [:no]
  expect answers(solve_complex(coefficients, 1e-9, :absolute([0.0, 2.0]))) == [:undecided]
}

test "real roots are exactly on the axis" {
  roots = solve([1.0, -3.0, 2.0], 1e-9)
  expect counts(roots) == [1, 1] and roots.meets_tolerance
  expect_at(roots, 1.0, 0.0, :yes)
  expect_at(roots, 2.0, 0.0, :yes)
}

test "complex coefficients count as real if their imaginary parts are 0, and so do errors of 0" {
  (given, im) = ([1.0, -3.0, 2.0], each(0.0, -0.0))
  expect solve_complex(given.map(re => Complex { re, im }), 1e-9) == solve(given, 1e-9)
  expect solve(given, 1e-9, :absolute([0.0, im, 0.0])) == solve(given, 1e-9)
}

test "the least imaginary part in any coefficient keeps a root from being called real" {
  var coefficients = reals([1.0, -3.0, 2.0]).map(number => number * each(1.0, 1e300))
  coefficients[each(0..3)].im = each(5e-324, -1e-40)
  expect not answers(solve_complex(coefficients, 1e-9)).has(:yes)
}

test "a loop with two real poles and a pair" {
  roots = solve([1.0, 2.3, 3.1, 1.7, 0.2], 1e-9)
  expect counts(roots) == [1, 1, 1, 1]
  expect_at(roots, -0.729669, 0.0, :yes)
  expect_at(roots, -0.158388, 0.0, :yes)
  expect_pair_at(roots, -0.705972, 1.110021)
  expect roots.in_left_half_plane() == :yes and roots.inside_unit_circle() == :no
}

test "a lowpass filter with one real pole and two pairs" {
  roots = solve([1.0, -2.975422, 3.806018, -2.545253, 0.88113, -0.125431], 1e-9)
  expect counts(roots) == [1, 1, 1, 1, 1]
  expect_at(roots, 0.509557, 0.0, :yes)
  expect_pair_at(roots, 0.548273, 0.234135)
  expect_pair_at(roots, 0.68466, 0.473093)
}

test "a real root beside zero roots" {
  roots = solve([1.0, 1.0, 0.0, 0.0], 1e-9)
  expect counts(roots) == [1, 2] and roots.zero_count == 2
  expect_at(roots, -1.0, 0.0, :yes)
  expect_at(roots, 0.0, 0.0, :yes)
}

test "the roots from 1 to 10 are all real" {
  coefficients = [
    1.0, -55.0, 1320.0, -18150.0, 157773.0, -902055.0, 3416930.0, -8409500.0, 12753576.0,
    -10628640.0, 3628800.0,
  ]

  roots = solve(coefficients, 1e-9)
  expect roots.clusters.size == 10
  for root in 1..=10 { expect_at(roots, F64(root), 0.0, :yes) }
}

test "a comb filter of degree 1,000 has two real roots, or none" {
  set_time_limit(120s)
  (constant, real_roots) = each((-0.5, [-0.999307, 0.999307].list()), (0.5, List<F64>()))
  roots = solve([1.0] + List.filled(999, 0.0) + [constant], 1e-9)
  expect roots.clusters.size == 1000
  expect answers(roots).count(answer => answer == :no) == 1000 - real_roots.size
  for root in real_roots { expect_at(roots, root, 0.0, :yes) }
}

test "a repeated real root can't be told from a close pair" {
  expect answers(solve([1.0, 2.0, 1.0], each(0.0, 1e-9))) == [:undecided]
}

const typing = Errors.fraction(F64.epsilon())

test "a critically damped loop that's typed in decimals is undecided only if that's allowed for" {
  for hundredths in 1..=99 {
    typed = [1.0, F64(2 * hundredths) / 100.0, F64(hundredths * hundredths) / 10_000.0]
    roots = solve(typed, 1e-9, typing)
    expect counts(roots) == [2] and answers(roots) == [:undecided]
  }

  expect answers(solve([1.0, 0.6, 0.09], 1e-9)) == [:no, :no]
}

test "typing errors leave a ringing loop its noes, and take away an overdamped one's yeses" {
  ringing = solve([1.0, 0.6, 0.0901], 1e-9, typing)
  expect counts(ringing) == [1, 1]
  expect_pair_at(ringing, -0.3, 0.01)

  (errors, answer) = each((typing, Verdict.undecided), (Errors.fraction(0.0), Verdict.yes))
  overdamped = solve([1.0, 0.6, 0.0899], 1e-9, errors)
  expect counts(overdamped) == [1, 1]
  expect_at(overdamped, -0.31, 0.0, answer)
  expect_at(overdamped, -0.29, 0.0, answer)
}
