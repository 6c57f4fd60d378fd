// Examples of solving with errors in the coefficients.

import polyroots { Complex, Errors, Problem, Roots, Verdict }
import ./checks { counts, holds }
import ./samples { reals, with_roots }

fn solve(coefficients: [F64], errors: Errors) -> Roots {
  polyroots.solve(coefficients, tolerance: 1e-9, errors: errors)
}

fn verdicts(roots: Roots) -> (Verdict, Verdict) {
  (roots.inside_unit_circle(), roots.in_left_half_plane())
}

test "an integrator that's typed in decimals is undecided once its rounding counts" {
  roots = solve([1.0, -1.9, 0.9], :fraction(1e-15))
  expect counts(roots) == [1, 1] and roots.meets_tolerance
  expect roots.inside_unit_circle() == :undecided
  expect polyroots.solve([1.0, -1.9, 0.9], 1e-9).inside_unit_circle() == :yes

  for a in 1..=99 {
    typed = [1.0, -F64(100 + a) / 100.0, F64(a) / 100.0]
    expect solve(typed, :fraction(F64.epsilon() / 2.0)).inside_unit_circle() == :undecided
  }
}

test "errors of 0 change nothing" {
  coefficients = each([1.0, -1.9, 0.9], [0.0, 1.0, 0.0], [1.0, 2.0, 1.0])
  errors = each(Errors.fraction(0.0), :fraction(-0.0), :absolute([0.0, -0.0, 0.0]))
  tolerance = each(0.0, 1e-9, 1.0)
  (with_errors, without) =
    (polyroots.solve(coefficients, tolerance, errors), polyroots.solve(coefficients, tolerance))
  expect summary(with_errors) == summary(without)
}

fn summary(roots: Roots) -> Text {
  clusters = roots.clusters.map(each => "{each.center} {each.radius} {each.disks}")
  "{roots.degree} {roots.zero_count} {roots.meets_tolerance} {clusters}"
}

test "an error reaches in every direction, and includes its end" {
  roots = solve([1.0, -0.5], :absolute([0.0, 0.25]))
  [cluster] = roots.clusters else panic("there's one root")
  expect holds(cluster, Complex { re: 0.25 }) and holds(cluster, Complex { re: 0.75 })
  expect holds(cluster, Complex { re: 0.5, im: 0.25 })
  expect verdicts(roots) == (:yes, :no) and not roots.meets_tolerance
  expect solve([1.0, -0.5], :absolute([0.0, 0.5])).inside_unit_circle() == :undecided
}

test "with errors, the tolerance is only reported on" {
  (line, errors) = ([1.0, -0.5], Errors.absolute([0.0, 0.25]))
  [cluster] = solve(line, errors).clusters else panic("there's one root")
  expect cluster.center == Complex { re: 0.5 } and 0.25 <= cluster.radius <= 0.3

  (tolerance, is_met) = each((0.0, false), (0.4, false), (1.0, true))
  roots = polyroots.solve(line, tolerance, errors)
  expect roots.clusters == [cluster] and roots.meets_tolerance == is_met
}

test "a critically damped loop keeps its yes" {
  continuous = solve([1.0, 2.0, 1.0], :fraction(0.01))
  expect counts(continuous) == [2] and continuous.in_left_half_plane() == :yes

  digital = solve([1.0, -1.0, 0.25], :absolute([0.0, 1e-6, 1e-6]))
  expect counts(digital) == [2] and digital.inside_unit_circle() == :yes
  expect 0.0012 < digital.clusters[0].radius < 0.01
}

test "a repeated root's disk is little wider than its furthest move" {
  // Some member of this family has a root at -r just if (r - 1)^count <= share * (r + 1)^count.
  (count, share) = (each(1..=12), each(1e-15, 1e-9, 1e-7))
  ratio = F64(share).pow(1.0 / F64(count))
  furthest = 2.0 * ratio / (1.0 - ratio)
  roots =
    polyroots.solve_complex(with_roots(reals(List.filled(count, -1.0))), 0.0, :fraction(share))
  expect counts(roots) == [count] and roots.in_left_half_plane() == :yes
  expect 0.999 * furthest < roots.clusters[0].radius < 1.2 * furthest
}

test "a lowpass filter can be rounded to 12 bits, and maybe not to 4" {
  filter = [1.0, -2.369513, 2.313988, -1.054665, 0.187379]
  fine = solve(filter, :absolute([0.0] + List.filled(4, F64(1).ldexp(-13))))
  expect counts(fine) == [1, 1, 1, 1] and fine.inside_unit_circle() == :yes

  coarse = solve(filter, :absolute([0.0] + List.filled(4, F64(1).ldexp(-5))))
  expect coarse.inside_unit_circle() == :undecided
}

test "a zero at the end is a zero root only if its error is 0 too" {
  exact = solve([1.0, 0.5, 0.0], :fraction(0.01))
  expect exact.zero_count == 1 and verdicts(exact) == (:yes, :no)

  loose = solve([1.0, 0.5, 0.0], :absolute([0.0, 0.0, 0.001]))
  expect loose.zero_count == 0 and verdicts(loose) == (:yes, :undecided)

  // The zero root shares a cluster with the disk that covers it.
  mixed = solve([1.0, 0.5, 0.0, 0.0, 0.0], :absolute([0.0, 0.0, 0.0, 1e-6, 0.0]))
  expect mixed.zero_count == 1 and counts(mixed) == [1, 3] and verdicts(mixed) == (:yes, :no)
}

test "an error in just the first coefficient leaves zero roots exact" {
  (square, errors) = ([1.0, 0.0, 0.0], Errors.absolute([0.5, 0.0, 0.0]))
  roots = polyroots.solve(square, each(0.0, 1e-9), errors)
  expect roots.zero_count == 2 and counts(roots) == [2] and roots.meets_tolerance
  expect roots.clusters[0].radius == 0.0 and roots.clusters[0].on_real_axis == :yes
  expect verdicts(roots) == (:yes, :no)
  expect 1.9 < polyroots.headroom(square, errors, :unit_circle) < 2.0
  expect polyroots.headroom(square, errors, :left_half_plane) == 0.0
}

test "complex coefficients can have errors" {
  coefficients = [Complex { re: 1.0 }, Complex { re: 1.0, im: 2.0 }]
  roots = polyroots.solve_complex(coefficients, 1e-9, :absolute([0.0, 0.25]))
  expect verdicts(roots) == (:no, :yes)
}

test "a root on the imaginary axis is undecided for the half-plane, and has no headroom there" {
  (line, errors) = ([Complex { re: 1.0 }, Complex { re: 0.0, im: -0.5 }], Errors.fraction(0.1))
  roots = polyroots.solve_complex(line, 1e-9, errors)
  [cluster] = roots.clusters else panic("there's one root")
  expect holds(cluster, Complex { re: 0.0, im: 0.5 }) and cluster.on_real_axis == :no
  expect verdicts(roots) == (:yes, :undecided)
  expect 3.0 < polyroots.headroom_complex(line, errors, :unit_circle) < 10.0 / 3.0
  expect polyroots.headroom_complex(line, errors, :left_half_plane) == 0.0
}

test "a zero at the front is dropped only if its error is 0 too" {
  expect solve([0.0, 1.0, 2.0], :absolute([0.0, 0.0, 0.1])).degree == 1
  expect solve([0.0, 3.0], :fraction(0.5)).clusters.is_empty()
  expect solve([0.0, 1.0, 2.0], :absolute([0.1, 0.0, 0.0])) fails :uncertain_degree
  expect solve([0.0, 0.0], :absolute([0.0, 0.1])) fails :uncertain_degree
  expect solve([0.0, 0.0], each(Errors.fraction(0.1), :absolute([0.0, 0.0]))) fails :zero_polynomial
  expect solve([], :absolute([])) fails :zero_polynomial
}

test "the degree is uncertain just if the first coefficient's error reaches 0" {
  expect solve([1.0, 2.0], :absolute([1.0, 0.0])) fails :uncertain_degree
  expect solve([1.0, 2.0], :fraction(1.0)) fails :uncertain_degree
  expect solve([5e-324, 5e-324], :fraction(F64(1).nextafter(0.0))).degree == 1

  // The size of 1 + 1e-20i rounds to 1, but it's more.
  slanted = [Complex { re: 3.0, im: 4.0 }, Complex { re: 1.0, im: 1e-20 }]
  expect polyroots.solve_complex(slanted, 0.0, :absolute([5.0, 0.0])) fails :uncertain_degree
  expect polyroots.solve_complex(slanted.reversed(), 0.0, :absolute([1.0, 0.0])).degree == 1
}

test "a fraction holds where its errors would be out of an F64's range" {
  // The root is -1, and the errors can take it to -(1 + share) / (1 - share).
  (part, share) = each((5e-324, 0.25), (F64.max_value(), 0.875))
  coefficients = [Complex { re: part, im: part }; 2]
  cluster = polyroots.solve_complex(coefficients, 0.0, :fraction(share)).clusters[0]
  furthest = 2.0 * share / (1.0 - share)
  expect furthest <= cluster.radius < 1.4 * furthest
}

test "what's refused first" {
  expect polyroots.solve([F64.nan()], -1.0, :absolute([])) fails :bad_tolerance
  expect solve([1.0, F64.nan()], :absolute([-1.0])) fails :not_finite(1)
  expect solve([1.0, 2.0], :absolute([-1.0])) fails :wrong_error_count
  expect solve([1.0, 2.0], :absolute([0.0, 0.0, 0.0])) fails :wrong_error_count

  bad = each(-1.0, -0.01, F64.infinity(), F64.nan())
  expect solve([1.0, 2.0], :absolute([5.0, bad])) fails :bad_error(1)
  expect solve([0.0, 0.0], :absolute([bad, bad])) fails :bad_error(0)
  expect solve(each([1.0, 2.0], [0.0, 0.0]), :fraction(bad)) fails :bad_fraction
  expect solve([0.0], :fraction(1.0)) fails :zero_polynomial
  expect solve([1e-300, 1e300], :fraction(1.0)) fails :uncertain_degree
  expect solve([1e-300, 1e300], :fraction(0.01)) fails :root_too_large
  expect "{Problem.bad_error(2)}"
    == "the error at index 2 has to be a finite number that's 0 or more"
}
