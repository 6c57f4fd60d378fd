// Checks the answers for drawn polynomials with no errors against exact arithmetic.

import polyroots { Complex }
import random { Rng }
import ./checks { agrees, are_clusters_apart, bounds, expect_exact_zeros, expect_true_of }
import ./counting { count_in_disk, count_in_left_half_plane }
import ./samples { disk_at, grid_roots, random_complex, random_tolerance, reals, with_roots }

// Eight roots on a grid of quarters multiply out with no rounding, at any of these scales.
fn scaled_grid_roots(edit rng: Rng) -> List<Complex> {
  scale = F64(1).ldexp([0, 0, 0, -120, 120][rng.below(5)])
  grid_roots(edit rng, rng.between(1, 8), reach: 5, step: scale / 4.0)
}

test "each cluster holds as many known roots as it says, and no verdict is wrong" (seed: u32) {
  var rng = random.new(seed)
  known = scaled_grid_roots(edit rng)
  roots = polyroots.solve_complex(with_roots(known), random_tolerance(edit rng))

  expect_true_of(roots, known)
  expect_exact_zeros(roots, known)
}

test "known roots are all separated, and decided unless one is on the boundary" (seed: u32) {
  var rng = random.new(seed)
  known = scaled_grid_roots(edit rng)
  roots = polyroots.solve_complex(with_roots(known), tolerance: 1e-2)

  expect roots.meets_tolerance
  expect roots.clusters.size == Set.of(known.map(root => "{root}")).size
  expect roots.in_left_half_plane() != :undecided or known.any(z => z.re == 0.0)
  expect roots.inside_unit_circle() != :undecided or known.any(z => z.abs().is_near(1.0, 0.02))
}

test "the disks and verdicts for any coefficients agree with an exact count" (seed: u32) {
  var rng = random.new(seed)
  spread = [0, 3, 60][rng.below(3)]
  coefficients = List.filled_by(rng.between(2, 5), _ => random_complex(edit rng, spread))
  degree = coefficients.size - 1
  roots = polyroots.solve_complex(coefficients, random_tolerance(edit rng))

  for cluster in roots.clusters {
    held = count_in_disk(coefficients, bounds(cluster)) else panic("a root is on a disk's edge")
    expect if cluster.count == 1 { held == 1 } else { held >= cluster.count }
  }

  in_circle = count_in_disk(coefficients, disk_at(0.0, 0.0, 1.0))
  expect agrees(roots.inside_unit_circle(), in_circle == degree)
  expect agrees(roots.in_left_half_plane(), count_in_left_half_plane(coefficients) == degree)
}

test "a quadratic's disks hold its roots even at the ends of the range" (seed: u32) {
  var rng = random.new(seed)
  sizes = [5e-324, 1e-310, 1e-160, 1.0, 1e160, 5e307]
  coefficients = reals(List.filled_by(3, _ => sizes[rng.below(6)] * [-3.0, 1.0, 2.0][rng.below(3)]))
  roots = polyroots.solve_complex(coefficients, random_tolerance(edit rng)) catch e {
    // Both parts of a root are in range if it's within this circle.
    expect e == :root_too_large
    expect count_in_disk(coefficients, disk_at(0.0, 0.0, F64.max_value())) != 2
    return
  }

  for cluster in roots.clusters {
    expect count_in_disk(coefficients, bounds(cluster)) == cluster.count
  }
}

test "any numbers at all give an answer or a reason" (coefficients: List<Complex>, tolerance: F64) {
  roots = polyroots.solve_complex(coefficients, tolerance) catch _ { return }
  expect roots.clusters.all(cluster => cluster.center.is_finite() and cluster.radius >= 0.0)
  expect are_clusters_apart(roots)
}
