// Checks the answers about being real against known roots and exact arithmetic.

import polyroots { Cluster, Complex }
import random { Rng }
import ./checks { bounds, expect_centered_and_decided, expect_exact_zeros, expect_true_of }
import ./counting { count_in_disk }
import ./exact { Exact, value_at }
import ./samples { random_tolerance, with_roots }

// Real roots and pairs, which often repeat or crowd. They multiply out with no rounding.
fn mirrored_roots(edit rng: Rng) -> List<Complex> {
  (most, step) = [(7, 0.25), (3, F64(1).ldexp(-11)), (2, F64(1).ldexp(-16))][rng.below(3)]
  (count, middle) = (rng.between(1, most), F64(rng.between(-1, 1)))
  scale = F64(1).ldexp([0, 0, -120, 120][rng.below(4)])
  var roots = List<Complex>()
  while roots.size < count {
    re = (middle + step * F64(rng.between(-3, 3))) * scale
    im = step * F64(max(rng.between(-2, 2), 0)) * scale
    roots.push(Complex { re, im })
    if im != 0.0 { roots.push(Complex { re, im: -im }) }
  }

  roots
}

test "no answer is wrong about known real roots and pairs, and a lone root gets one" (seed: u32) {
  var rng = random.new(seed)
  (known, tolerance) = (mirrored_roots(edit rng), random_tolerance(edit rng))
  roots = polyroots.solve_complex(with_roots(known), tolerance)

  expect with_roots(known).all(number => number.im == 0.0)
  expect_true_of(roots, known)
  expect_exact_zeros(roots, known)
  expect_centered_and_decided(roots, tolerance)
}

// Whether the polynomial is 0 at one end of a cluster's stretch of the axis, or changes sign on it.
fn crosses_zero(coefficients: [F64], cluster: Cluster) -> Bool {
  exact = coefficients.map(number => Exact.real(number))
  (center, radius) = (Exact(cluster.center), Exact.real(cluster.radius))
  value_at(exact, center.minus(radius)).re.sign() * value_at(exact, center.plus(radius)).re.sign()
    <= 0
}

test "the sign of any real polynomial changes across each yes" (seed: u32) {
  var rng = random.new(seed)
  (spread, tolerance) = ([0, 3, 60][rng.below(3)], random_tolerance(edit rng))
  coefficients =
    List.filled_by(rng.between(2, 25), _ => rng.normal().ldexp(rng.between(-spread, spread)))
  roots = polyroots.solve(coefficients, tolerance)

  expect_centered_and_decided(roots, tolerance)
  expect roots.clusters.all(each => each.on_real_axis != :yes or crosses_zero(coefficients, each))
}

test "a yes has just one root in its circle, where rounding has split a repeated root" (seed: u32) {
  var rng = random.new(seed)
  (root, tolerance) = (Complex { re: rng.normal() }, [1e-9, 1e-7, 1e-5, 1e-3][rng.below(4)])
  coefficients = with_roots(List.filled(rng.between(2, 4), root))
  roots = polyroots.solve_complex(coefficients, tolerance)

  expect_centered_and_decided(roots, tolerance)
  for cluster in roots.clusters {
    expect cluster.on_real_axis != :yes or count_in_disk(coefficients, bounds(cluster)) == 1
  }
}

test "a quadratic's answers agree with its discriminant, even at the ends of the range" (
  seed: u32,
) {
  var rng = random.new(seed)
  sizes = [5e-324, 1e-310, 1e-160, 1.0, 1e160, 5e307]
  coefficients = List.filled_by(3, _ => sizes[rng.below(6)] * [-3.0, 1.0, 2.0][rng.below(3)])
  roots = polyroots.solve(coefficients, random_tolerance(edit rng)) catch :root_too_large { return }

  exact = coefficients.map(number => Exact.real(number))
  is_pair = exact[1].times(exact[1]).minus(exact[0].times(exact[2]).shifted(2)).re.sign() < 0
  expect roots.clusters.all(cluster => cluster.on_real_axis != if is_pair { :yes } else { :no })
}
