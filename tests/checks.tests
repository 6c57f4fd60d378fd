// What several tests read from a result, and expect of it.

import polyroots { Cluster, Complex, Disk, Region, Roots, Verdict }
import ./exact { contains, share_a_point }

pub fn counts(roots: Roots) -> List<Int> { roots.clusters.map(cluster => Int(cluster.count)) }

pub fn bounds(cluster: Cluster) -> Disk { Disk { center: cluster.center, radius: cluster.radius } }

// An undecided answer agrees with anything.
pub fn agrees(verdict: Verdict, is_true: Bool) -> Bool {
  verdict != if is_true { :no } else { :yes }
}

pub fn is_in(root: Complex, region: Region) -> Bool {
  match region {
    :unit_circle => root.re * root.re + root.im * root.im < 1.0
    :left_half_plane => root.re < 0.0
  }
}

pub fn holds(cluster: Cluster, root: Complex) -> Bool {
  cluster.disks.any(disk => contains(disk, Disk { center: root, radius: 0.0 }))
}

pub fn are_clusters_apart(roots: Roots) -> Bool {
  every i, cluster in roots.clusters {
    every other in roots.clusters[..i] {
      cluster.disks.all(a => other.disks.all(b => not share_a_point(a, b)))
    }
  }
}

// Expects each cluster to hold its share of some member's roots, and no answer to be wrong of them.
pub fn expect_true_of(roots: Roots, known: [Complex]) {
  expect roots.degree == known.size and counts(roots).sum() == known.size
  expect are_clusters_apart(roots)
  for cluster in roots.clusters {
    held = known.filter(root => holds(cluster, root))
    expect held.size == cluster.count
    expect held.all(root => contains(bounds(cluster), Disk { center: root, radius: 0.0 }))
    expect held.all(root => agrees(cluster.on_real_axis, root.im == 0.0))
  }

  expect agrees(roots.inside_unit_circle(), known.all(root => is_in(root, :unit_circle)))
  expect agrees(roots.in_left_half_plane(), known.all(root => is_in(root, :left_half_plane)))
}

// Expects each known root at 0 to be reported as a zero root. With errors it needn't be, since
// another member may not have it.
pub fn expect_exact_zeros(roots: Roots, known: [Complex]) {
  expect roots.zero_count == known.count(root => root.is_zero())
  for cluster in roots.clusters {
    expect cluster.on_real_axis == :yes
      or known.any(root => not root.is_zero() and holds(cluster, root))
  }
}
