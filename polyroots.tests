import ./tests/checks { counts }
import ./tests/samples { disk_at, reals, with_roots }

fn Roots.centers(self) -> List<Complex> { @clusters.map(cluster => cluster.center) }

fn are_near(found: [Complex], expected: [Complex], distance: F64) -> Bool {
  found.size == expected.size
    and every i, root in expected { (found[i] - root).abs() <= distance * root.abs() }
}

test "simple roots come back from left to right, each in a cluster of its own" {
  roots = solve([2.0, -4.0, -10.0, 12.0], tolerance: 1e-14)
  expect roots.degree == 3 and counts(roots) == [1, 1, 1] and roots.meets_tolerance
  expect are_near(roots.centers(), reals([-2.0, 1.0, 3.0]), 1e-15)
}

test "complex coefficients" {
  expected = [Complex { re: -1.0, im: 2.0 }, Complex { re: 0.5, im: -3.0 }]
  roots = solve_complex(with_roots(expected), tolerance: 1e-14)
  expect are_near(roots.centers(), expected, 1e-15) and roots.meets_tolerance
}

test "a multiple root is one cluster" {
  roots = solve_complex(with_roots(reals([-1.0, -1.0, -1.0, 2.0, 5.0, 5.0])), tolerance: 1e-8)
  expect counts(roots) == [3, 1, 2] and roots.meets_tolerance
  expect are_near(roots.centers(), reals([-1.0, 2.0, 5.0]), 1e-8)
}

test "close roots are separated if the tolerance calls for it" {
  coefficients = with_roots(reals([1.0, 1.0 + F64(1).ldexp(-40)]))
  expect counts(solve_complex(coefficients, tolerance: 1e-6)) == [2]
  expect counts(solve_complex(coefficients, tolerance: 1e-14)) == [1, 1]
}

test "a tolerance that can't be met is reported, and the clusters are as good as ever" {
  coefficients = with_roots(reals([1.0; 8]))
  roots = solve_complex(coefficients, tolerance: each(0.0, 1e-12))
  expect not roots.meets_tolerance and counts(roots) == [8] and roots.clusters[0].radius < 2e-3
}

test "zero roots are exact" {
  roots = solve([1.0, -3.0, 0.0, -0.0, 0.0], tolerance: 1e-9)
  expect roots.degree == 4 and roots.zero_count == 3 and counts(roots) == [3, 1]
  expect roots.clusters[0].center.is_zero() and roots.clusters[0].radius == 0.0

  only_zeros = solve([5.0, 0.0, 0.0], tolerance: 0.0)
  expect counts(only_zeros) == [2] and only_zeros.meets_tolerance
}

test "a tiny root isn't a zero root" {
  tiny = solve([1.0, -1e-300, 0.0], tolerance: 1e-12)
  expect tiny.zero_count == 1 and counts(tiny) == [1, 1]

  // No F64 is as small as 1e-600, so that root's disk covers the zero root.
  tinier = solve([1e300, -1e-300, 0.0], tolerance: 1e-12)
  expect tinier.zero_count == 1 and counts(tinier) == [2] and not tinier.meets_tolerance
  expect 0.0 < tinier.clusters[0].radius < 1e-320
}

test "zeros at the front don't count, and a constant has no roots" {
  expect solve([0.0, 0.0, 1.0, -2.0], tolerance: 1e-9).degree == 1

  constant = solve([0.0, 7.0], tolerance: 1e-9)
  expect constant.degree == 0 and constant.clusters.is_empty() and constant.meets_tolerance
}

test "roots and coefficients can be anywhere in the range of an F64" {
  largest = F64.max_value()
  (coefficients, expected) = each(
    ([1.0, -1e300, 1.0].list(), reals([1e-300, 1e300])),
    ([5e-324, 0.0, -2e-323].list(), reals([-2.0, 2.0])),
    ([largest, 0.0, -largest].list(), reals([-1.0, 1.0])),
    ([1e-300, 0.0, -1e300].list(), reals([-1e300, 1e300])),
    ([1.0, largest].list(), reals([-largest])),
  )

  roots = solve(coefficients, tolerance: 1e-14)
  expect are_near(roots.centers(), expected, 1e-15) and roots.meets_tolerance
}

test "what's refused" {
  expect solve([], 1e-9) fails :zero_polynomial
  expect solve([0.0, -0.0], 1e-9) fails :zero_polynomial
  expect solve([1.0, F64.nan(), F64.infinity()], 1e-9) fails :not_finite(1)
  expect solve_complex([Complex { re: 1.0, im: -F64.infinity() }], 1e-9) fails :not_finite(0)
  expect solve([1.0, 1.0], each(-1e-9, F64.nan(), F64.infinity())) fails :bad_tolerance
  expect solve([1e-300, 1e300], 1e-9) fails :root_too_large
}

test "a root is too large if either of its parts is" {
  largest = F64.max_value()
  constant = each(Complex { re: largest }, Complex { re: 0.0, im: largest })
  expect solve_complex([Complex { re: 0.5 }, constant], 1e-9) fails :root_too_large
}

test "a root that fits isn't refused, though a rough guess at it may not fit" {
  // 2^-1026 (z - root)^2, whose root is just under the largest F64.
  root = F64(each(1.9375, -1.9375)).ldexp(1023)
  coefficients = [F64(1).ldexp(-1026), -root.ldexp(-1025), root.ldexp(-1026) * root]
  roots = solve(coefficients, tolerance: each(1e-9, 1.0, 10.0, 100.0))
  expect roots.meets_tolerance and counts(roots) == [2]
  expect (roots.clusters[0].center - root).abs() <= roots.clusters[0].radius
}

test "a problem says what's wrong" {
  expect "{Problem.not_finite(2)}" == "the coefficient at index 2 isn't finite"
  expect "{Problem.bad_tolerance}" == "the tolerance has to be a finite number that's 0 or more"
  expect "{Problem.wrong_error_count}" == "there has to be one error for each coefficient"
  expect "{Problem.bad_fraction}" == "the fraction has to be a finite number that's 0 or more"
  expect "{Problem.zero_polynomial}" == "the polynomial is 0, so every number is a root"
  expect "{Problem.uncertain_degree}"
    == "the first coefficient could be 0, so the degree is uncertain"
  expect "{Problem.root_too_large}" == "a root is too large for an F64"
}

fn verdicts(coefficients: [F64]) -> (Verdict, Verdict) {
  roots = solve(coefficients, tolerance: 1e-12)
  (roots.inside_unit_circle(), roots.in_left_half_plane())
}

test verdicts {
  [1.0, 1.0, 0.5]           => (:yes, :yes)              // -0.5 + 0.5i and its conjugate
  [1.0, -1.2, 0.72]         => (:yes, :no)               // 0.6 + 0.6i and its conjugate
  [1.0, 5.0, 6.0]           => (:no, :yes)               // -2 and -3
  [1.0, 0.0, 1.0]           => (:undecided, :undecided)  // i and -i
  [1.0, -2.0, 1.0, -2.0]    => (:no, :no)                // i, -i and 2
  [1.0, 2.0, 1.0]           => (:undecided, :yes)        // -1, twice
  [1.0, 0.9999999999999999] => (:yes, :yes)
  [1.0, 1e-20, 1.0]         => (:undecided, :yes)  // On the circle, 5e-21 left of the axis
  [1.0, 0.5, 0.0]           => (:yes, :no)         // -0.5 and 0
  [1e300, 1e-300]           => (:yes, :undecided)  // -1e-600
  [1e300, 1e-300, 0.0]      => (:yes, :no)         // -1e-600 and 0
  [3.0]                     => (:yes, :yes)
}

test "an infinite disk meets no tolerance" {
  [cluster] = clusters_of([disk_at(1e300, 0.0, F64.infinity())]) else panic("one disk was given")
  expect not are_within([cluster], F64.max_value())
}
