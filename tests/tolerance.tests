// Checks `meets_tolerance` as a caller would, from the clusters that come with it, and that the
// roots are refined further before it's missed. It has both examples and drawn inputs.

import polyroots { Cluster, Complex, Roots }
import random
import ./checks { bounds, counts, expect_centered_and_decided }
import ./counting { count_in_disk }
import ./samples { random_complex, reals, with_roots }

fn width(cluster: Cluster) -> F64 { cluster.radius / cluster.center.abs() }

fn widest(roots: Roots) -> F64 {
  roots.clusters.map(width).max() else panic("there are no roots")
}

test "one cluster that's too wide misses the tolerance, wherever it comes" {
  crowded = each(-3.0, 1.0, 3.0)
  roots = polyroots.solve_complex(with_roots(reals([crowded; 6]) + reals([-2.0, 2.0])), 1e-9)
  expect roots.clusters.count(cluster => width(cluster) <= 1e-9) == 2
  expect not roots.meets_tolerance
}

test "a tolerance is met if it's just above the best width, and missed if it's just below" {
  coefficients = with_roots(List.filled(each(3..7), Complex { re: 3.0, im: -4.0 }))
  best = widest(polyroots.solve_complex(coefficients, 0.0))
  expect polyroots.solve_complex(coefficients, 1.0001 * best).meets_tolerance
  expect not polyroots.solve_complex(coefficients, 0.9999 * best).meets_tolerance
}

test "the flag agrees with the documented test to the last digit" (seed: u32) {
  var rng = random.new(seed)
  scale = [1.0, 1e300, 1e-300, 1e-310][rng.below(4)]
  coefficients = [random_complex(edit rng, 1), random_complex(edit rng, 1) * scale]
  best = widest(polyroots.solve_complex(coefficients, 0.0))
  for tolerance in [0.95 * best, best.nextafter(0.0), best, best.nextafter(1.0), 1.05 * best] {
    roots = polyroots.solve_complex(coefficients, tolerance)
    cluster = roots.clusters[0]
    expect roots.meets_tolerance == (cluster.radius <= tolerance * cluster.center.abs())
  }
}

test "a cluster that's exactly as wide as the tolerance meets it" {
  // Scaling this center before taking its size would round the other way.
  coefficients = [Complex { re: 3.0 }, Complex { re: 1.0, im: 3.0 }]
  best = widest(polyroots.solve_complex(coefficients, 0.0))
  expect polyroots.solve_complex(coefficients, best).meets_tolerance
}

test "a root whose distance from 0 overflows can still miss the tolerance" {
  coefficients = [Complex { re: 0.7 }, Complex { re: 1.2e308, im: 1.1e308 }]
  roots = polyroots.solve_complex(coefficients, 0.0)
  cluster = roots.clusters[0]
  expect cluster.center.abs() == F64.infinity() and not roots.meets_tolerance

  best = (cluster.radius / 2.0) / (cluster.center / 2.0).abs()
  expect polyroots.solve_complex(coefficients, 1.0001 * best).meets_tolerance
  expect not polyroots.solve_complex(coefficients, 0.9999 * best).meets_tolerance
}

test "a tolerance is only missed if refining all the way would miss it too" (seed: u32) {
  var rng = random.new(seed)
  crowded = Complex { re: F64(rng.between(1, 3)), im: F64(rng.between(-2, 2)) }
  coefficients = with_roots(List.filled(rng.between(2, 20), crowded) + reals([-1.0]))
  best = widest(polyroots.solve_complex(coefficients, 0.0))
  for tolerance in [1.0001 * best, 1e-12, 1e-9, 1e-6, 1e-3, 0.1, 1.0, 10.0] {
    if tolerance > best {
      expect polyroots.solve_complex(coefficients, tolerance).meets_tolerance
    }
  }
}

test "every real quadratic on a grid meets every loose tolerance" {
  tolerance = each(0.1, 1.0, 10.0, 13.0, 20.0, 100.0)
  for b in -30..=30 {
    for c in -30..=30 {
      expect polyroots.solve([1.0, F64(b) / 10.0, F64(c) / 10.0], tolerance).meets_tolerance
    }
  }
}

test "a loose tolerance is met even if the first round of refining stops too soon" {
  expect polyroots.solve(List.filled(each(9..14), 1.0), 10.0).meets_tolerance
}

test "a loose tolerance is met even if centering a rough root on the axis would miss it" {
  (coefficients, expected) = each(
    ([1.0, 2.7, -2.0], [-3.305121, 0.605121]),
    ([1.0, 2.2, -1.3], [-2.684298, 0.484298]),
    ([1.0, 0.6, -0.1], [-0.73589, 0.13589]),
  )

  roots = polyroots.solve(coefficients, each(20.0, 10.0, 1e-9))
  expect roots.meets_tolerance
  for root in reals(expected) {
    expect roots.clusters.any(cluster => (cluster.center - root).abs() <= cluster.radius + 1e-6)
  }
}

test "a tolerance that only the circles centered on the axis would miss is refined further for" {
  // The first is at the limit of the arithmetic, and the second stops while it's still very rough.
  (coefficients, tolerance, can_be_met) = each(
    (
      [1.0, -4.046859711408615, 6.140578417573579, -4.140577700921334, 1.04685899475637].list(),
      1e-15,
      false,
    ),
    ([0.24241322997770143, 0.6722470143665272, -0.4245137831298152].list(), 13.0, true),
  )

  roots = polyroots.solve(coefficients, tolerance)
  disks = roots.clusters.flat_map(cluster => cluster.disks)
  expect disks.all(disk => disk.radius <= tolerance * disk.center.abs())
  expect roots.meets_tolerance == can_be_met
  expect_centered_and_decided(roots, tolerance)
}

test "refining further for a centered circle doesn't turn an answer into a failure" {
  // One root is 1% past the largest F64, and a rough guess at it fits.
  coefficients = [F64(1).ldexp(-1030), F64(0.852).ldexp(-6), F64(-0.15958).ldexp(1018)]
  expect polyroots.solve(coefficients, 0.0) fails :root_too_large

  roots = polyroots.solve(coefficients, 13.0)
  expect roots.clusters.size == 2 and not roots.meets_tolerance
  expect roots.clusters.all(cluster => count_in_disk(reals(coefficients), bounds(cluster)) == 1)
}

test "a tolerance is met even if the guesses stall in worse places for having stopped once" {
  coefficients = with_roots(reals([-1.0; 22]) + reals([0.5; 9]))
  expect polyroots.solve_complex(coefficients, 0.2).meets_tolerance
}

test "starting over keeps the degree and the zero roots" {
  terms = with_roots(reals([-1.0; 22]) + reals([0.5; 9]))
  roots = polyroots.solve_complex(reals([0.0]) + terms + reals([0.0, 0.0]), 0.2)
  expect roots.degree == 33 and roots.zero_count == 2 and roots.meets_tolerance
  expect counts(roots) == [22, 2, 9]
  expect roots.clusters.map(cluster => cluster.on_real_axis == :yes) == [false, true, false]
}

test "a tolerance of 0 is missed by simple roots, and -0.0 is the same tolerance" {
  roots = polyroots.solve([1.0, -3.0, 2.0], 0.0)
  expect roots.clusters.map(cluster => cluster.center) == reals([1.0, 2.0])
  expect roots.clusters.all(cluster => cluster.on_real_axis == :yes) and not roots.meets_tolerance
  expect polyroots.solve([1.0, -3.0, 2.0], -0.0) == roots
  expect polyroots.solve([-4.0, 12.0, -8.0], 0.0) == roots
}

test "a fourfold root is too wide for a tolerance of 1e-9" {
  roots = polyroots.solve([1.0, -4.0, 6.0, -4.0, 1.0], 1e-9)
  expect roots.clusters.size == 1 and roots.clusters[0].count == 4
  expect not roots.meets_tolerance and widest(roots) < 1e-6
}
