// Checks the answers about being real against known roots and exact arithmetic.

import polyroots { Cluster, Complex, Disk, Roots }
import random { Rng }
import ./checks { bounds, expect_exact_zeros, expect_true_of }
import ./counting { count_in_disk }
import ./exact { Exact, contains, share_a_point, value_at }
import ./samples { random_tolerance, reals, with_roots }

// Whether every other cluster's disks are more than ten times its radius from its center.
fn is_far_from_others(roots: Roots, index: Int) -> Bool {
  moat = Disk { center: roots.clusters[index].center, radius: 10.0 * roots.clusters[index].radius }
  every at, other in roots.clusters {
    at == index or not other.disks.any(disk => share_a_point(moat, disk))
  }
}

fn expect_tidy_and_decided(roots: Roots, tolerance: F64) {
  for index, cluster in roots.clusters {
    expect cluster.disks.all(disk => contains(bounds(cluster), disk))
    match cluster.on_real_axis {
      :yes => expect cluster.center.im.bits() == 0
      :no => {}
      :undecided => expect cluster.count > 1 or not is_far_from_others(roots, index)
    }
  }

  expect roots.meets_tolerance
    == roots.clusters.all(cluster => cluster.radius <= tolerance * cluster.center.abs())
}

// Real roots and pairs, which often repeat or crowd. They multiply out with no rounding.
fn mirrored_roots(edit rng: Rng) -> List<Complex> {
  (most, step) = [(7, 0.25), (3, F64(1).ldexp(-11)), (2, F64(1).ldexp(-16))][rng.below(3)]
  (count, middle) = (rng.between(1, most), F64(rng.between(-1, 1)))
  scale = F64(1).ldexp([0, 0, -120, 120][rng.below(4)])
  var roots = List<Complex>()
  while roots.size < count {
    re = (middle + step * F64(rng.between(-3, 3))) * scale
    im = step * F64(max(rng.between(-2, 2), 0)) * scale
    roots.push(Complex { re, im })
    if im != 0.0 { roots.push(Complex { re, im: -im }) }
  }

  roots
}

test "no answer is wrong about known real roots and pairs, and a lone root gets one" (seed: u32) {
  var rng = random.new(seed)
  (known, tolerance) = (mirrored_roots(edit rng), random_tolerance(edit rng))
  roots = polyroots.solve_complex(with_roots(known), tolerance)

  expect with_roots(known).all(number => number.im == 0.0)
  expect_true_of(roots, known)
  expect_exact_zeros(roots, known)
  expect_tidy_and_decided(roots, tolerance)
}

// Whether the polynomial is 0 at one end of a cluster's stretch of the axis, or changes sign on it.
fn crosses_zero(coefficients: [F64], cluster: Cluster) -> Bool {
  exact = coefficients.map(number => Exact.real(number))
  (center, radius) = (Exact(cluster.center), Exact.real(cluster.radius))
  value_at(exact, center.minus(radius)).re.sign() * value_at(exact, center.plus(radius)).re.sign()
    <= 0
}

test "the sign of any real polynomial changes across each yes" (seed: u32) {
  var rng = random.new(seed)
  (spread, tolerance) = ([0, 3, 60][rng.below(3)], random_tolerance(edit rng))
  coefficients =
    List.filled_by(rng.between(2, 25), _ => rng.normal().ldexp(rng.between(-spread, spread)))
  roots = polyroots.solve(coefficients, tolerance)

  expect_tidy_and_decided(roots, tolerance)
  expect roots.clusters.all(each => each.on_real_axis != :yes or crosses_zero(coefficients, each))
}

test "a yes has just one root in its circle, where rounding has split a repeated root" (seed: u32) {
  var rng = random.new(seed)
  (root, tolerance) = (Complex { re: rng.normal() }, [1e-9, 1e-7, 1e-5, 1e-3][rng.below(4)])
  coefficients = with_roots(List.filled(rng.between(2, 4), root))
  roots = polyroots.solve_complex(coefficients, tolerance)

  expect_tidy_and_decided(roots, tolerance)
  for cluster in roots.clusters {
    expect cluster.on_real_axis != :yes or count_in_disk(coefficients, bounds(cluster)) == 1
  }
}

test "a quadratic's answers agree with its discriminant, even at the ends of the range" (
  seed: u32,
) {
  var rng = random.new(seed)
  sizes = [5e-324, 1e-310, 1e-160, 1.0, 1e160, 5e307]
  coefficients = List.filled_by(3, _ => sizes[rng.below(6)] * [-3.0, 1.0, 2.0][rng.below(3)])
  roots = polyroots.solve(coefficients, random_tolerance(edit rng)) catch :root_too_large { return }

  exact = coefficients.map(number => Exact.real(number))
  is_pair = exact[1].times(exact[1]).minus(exact[0].times(exact[2]).shifted(2)).re.sign() < 0
  expect roots.clusters.all(cluster => cluster.on_real_axis != if is_pair { :yes } else { :no })
}

test "a tolerance that only the tidied circles would miss is refined further for" {
  // The first is at the limit of the arithmetic, and the second stops while it's still very rough.
  (coefficients, tolerance, can_be_met) = each(
    (
      [1.0, -4.046859711408615, 6.140578417573579, -4.140577700921334, 1.04685899475637].list(),
      1e-15,
      false,
    ),
    ([0.24241322997770143, 0.6722470143665272, -0.4245137831298152].list(), 13.0, true),
  )

  roots = polyroots.solve(coefficients, tolerance)
  disks = roots.clusters.flat_map(cluster => cluster.disks)
  expect disks.all(disk => disk.radius <= tolerance * disk.center.abs())
  expect roots.meets_tolerance == can_be_met
  expect_tidy_and_decided(roots, tolerance)
}

test "refining further for a tidied circle doesn't turn an answer into a failure" {
  // One root is 1% past the largest F64, and a rough guess at it fits.
  coefficients = [F64(1).ldexp(-1030), F64(0.852).ldexp(-6), F64(-0.15958).ldexp(1018)]
  expect polyroots.solve(coefficients, 0.0) fails :root_too_large

  roots = polyroots.solve(coefficients, 13.0)
  expect roots.clusters.size == 2 and not roots.meets_tolerance
  expect roots.clusters.all(cluster => count_in_disk(reals(coefficients), bounds(cluster)) == 1)
}
