// Polynomials that are known to give root finders trouble.

import math { pi }
import polyroots { Complex }
import ./checks { counts }
import ./samples { reals, with_roots }

test "Wilkinson's polynomial has 20 separate roots, which rounding its coefficients has moved" {
  coefficients = [
    1.0, -210.0, 20615.0, -1256850.0, 53327946.0, -1672280820.0, 40171771630.0, -756111184500.0,
    11310276995381.0, -135585182899530.0, 1307535010540395.0, -1.01422998655114500e16,
    6.3030812099294896e16, -3.11333643161390640e17, 1.206647803780373360e18,
    -3.599979517947607200e18, 8.037811822645051776e18, -1.2870931245150988800e19,
    1.3803759753640704000e19, -8.752948036761600000e18, 2.432902008176640000e18,
  ]

  roots = polyroots.solve(coefficients, tolerance: 1e-14)
  expect roots.meets_tolerance and roots.clusters.size == 20

  // This is from mpmath, working to 100 digits.
  expect (roots.clusters[13].center - 14.0005479886738005).abs() < 1e-14
}

// The denominator of a digital Butterworth low-pass filter, whose poles crowd around 1.
fn butterworth(order: Size, cutoff: F64) -> List<F64> {
  poles = List.filled_by(order, k => {
    angle = pi * F64(2 * k + order + 1) / F64(2 * order)
    s = Complex { re: angle.cos(), im: angle.sin() } * cutoff
    Complex { re: 1.0 - cutoff * cutoff, im: 2.0 * s.im } / (1.0 - 2.0 * s.re + cutoff * cutoff)
  })

  with_roots(poles).map(coefficient => coefficient.re)
}

test "rounding makes a narrow filter of high order unstable" {
  expect polyroots.solve(butterworth(8, 0.05), tolerance: 1e-12).inside_unit_circle() == :yes
  expect polyroots.solve(butterworth(20, 0.05), tolerance: 1e-12).inside_unit_circle() == :no
}

test "a root that's repeated 20 times is still known to be in the left half-plane" {
  roots = polyroots.solve_complex(with_roots(reals([-1.0; 20])), tolerance: 1e-12)
  expect roots.clusters.size == 1 and roots.clusters[0].radius < 0.25
  expect roots.in_left_half_plane() == :yes
}

test "a multiple root doesn't swallow the many simple roots around it" {
  // (z + 2)^12 (z^100 - 1)
  factor = with_roots(reals([-2.0; 12]))
  gap = List.filled(100 - factor.size, Complex { re: 0.0 })
  roots = polyroots.solve_complex(factor + gap + factor.map(number => -number), tolerance: 1e-12)
  expect roots.clusters.size == 101
  expect roots.clusters[0].count == 12 and roots.clusters[0].radius < 0.1
}

test "Mignotte's two roots are too close to separate, and the other 48 aren't" {
  // z^50 - 2 (100 z - 1)^2 has two roots within 1e-52 of 0.01.
  roots = polyroots.solve([1.0] + List.filled(47, 0.0) + [-20000.0, 400.0, -2.0], tolerance: 1e-12)
  expect roots.meets_tolerance and roots.clusters.size == 49
  expect roots.clusters.any(cluster => cluster.count == 2 and (cluster.center - 0.01).abs() < 1e-14)
}

test "the series for e^z has coefficients from 1 down to 1e-307" {
  var coefficients: List<F64> = [1.0]
  for k in 1..=170 { coefficients.insert(0, coefficients[0] / F64(k)) }

  roots = polyroots.solve(coefficients, tolerance: 1e-9)
  expect roots.meets_tolerance and roots.clusters.size == 170
}

test "a root that's repeated many times doesn't keep a guess that another root needs" {
  // The iteration by itself sends one guess too many to the first root of each.
  (crowded, many, other, few) = each(
    (Complex { re: -2.0 }, 16, Complex { re: 2.0 }, 3),
    (Complex { re: -1.0, im: 1.0 }, 11, Complex { re: 0.0, im: -1.0 }, 2),
    (Complex { re: 2.0, im: -1.0 }, 12, Complex { re: -2.0 }, 2),
  )

  coefficients = with_roots(List.filled(many, crowded) + List.filled(few, other))
  roots = polyroots.solve_complex(coefficients, tolerance: 0.0)
  expect counts(roots).sorted() == [few, many]
}

test "a root that's repeated many times doesn't swallow simple roots that are far from it" {
  // Each pair is the real and imaginary parts of a root, whose conjugate is a root too.
  (many, pairs) = each(
    (31, [(2.0, 2.0), (3.0, 3.0)].list()),
    (29, [(-2.0, 3.0), (-3.0, 1.0), (3.0, 3.0)].list()),
    (38, [(-3.0, 1.0), (-1.0, 2.0)].list()),
  )

  far = pairs.flat_map(((re, im)) => [Complex { re, im }, Complex { re, im: -im }].list())
  coefficients = with_roots(List.filled(many, Complex { re: 1.0 }) + far)
  roots = polyroots.solve_complex(coefficients, tolerance: each(0.0, 1e-9))
  expect roots.clusters.size == far.size + 1 and roots.inside_unit_circle() == :no
}

test "roots that the first rescue leaves merged are separated by a later one" {
  at = [Complex { re: -2.0 }, Complex { re: -2.0, im: 1.0 }, Complex { re: -2.0, im: 2.0 }]
  coefficients = with_roots(List.filled(4, at[0]) + List.filled(22, at[1]) + [at[2]])
  roots = polyroots.solve_complex(coefficients, tolerance: 0.0)
  expect counts(roots).sorted() == [1, 4, 22]
}
