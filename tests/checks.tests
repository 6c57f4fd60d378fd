// What several tests read from a result, and expect of it.

import polyroots { Cluster, Complex, Disk, Region, Roots, Verdict }
import ./exact { contains, share_a_point }

pub fn counts(roots: Roots) -> List<Int> { roots.clusters.map(cluster => Int(cluster.count)) }

pub fn bounds(cluster: Cluster) -> Disk { Disk { center: cluster.center, radius: cluster.radius } }

// An undecided answer agrees with anything.
pub fn agrees(verdict: Verdict, is_true: Bool) -> Bool {
  verdict != if is_true { :no } else { :yes }
}

pub fn is_in(root: Complex, region: Region) -> Bool {
  match region {
    :unit_circle => root.re * root.re + root.im * root.im < 1.0
    :left_half_plane => root.re < 0.0
  }
}

pub fn holds(cluster: Cluster, root: Complex) -> Bool {
  cluster.disks.any(disk => contains(disk, Disk { center: root, radius: 0.0 }))
}

pub fn are_clusters_apart(roots: Roots) -> Bool {
  every i, cluster in roots.clusters {
    every other in roots.clusters[..i] {
      cluster.disks.all(a => other.disks.all(b => not share_a_point(a, b)))
    }
  }
}

// Expects each cluster to hold its share of some member's roots, and no answer to be wrong of them.
pub fn expect_true_of(roots: Roots, known: [Complex]) {
  expect roots.degree == known.size and counts(roots).sum() == known.size
  expect are_clusters_apart(roots)
  for cluster in roots.clusters {
    held = known.filter(root => holds(cluster, root))
    expect held.size == cluster.count
    expect held.all(root => contains(bounds(cluster), Disk { center: root, radius: 0.0 }))
    expect held.all(root => agrees(cluster.on_real_axis, root.im == 0.0))
  }

  expect agrees(roots.inside_unit_circle(), known.all(root => is_in(root, :unit_circle)))
  expect agrees(roots.in_left_half_plane(), known.all(root => is_in(root, :left_half_plane)))
}

// Expects each known root at 0 to be reported as a zero root. With errors it needn't be, since
// another member may not have it.
pub fn expect_exact_zeros(roots: Roots, known: [Complex]) {
  expect roots.zero_count == known.count(root => root.is_zero())
  for cluster in roots.clusters {
    expect cluster.on_real_axis == :yes
      or known.any(root => not root.is_zero() and holds(cluster, root))
  }
}

// Whether every other cluster's disks are more than ten times its radius from its center.
fn is_far_from_others(roots: Roots, index: Int) -> Bool {
  moat = Disk { center: roots.clusters[index].center, radius: 10.0 * roots.clusters[index].radius }
  every at, other in roots.clusters {
    at == index or not other.disks.any(disk => share_a_point(moat, disk))
  }
}

// Expects what's promised of real coefficients with no errors.
pub fn expect_centered_and_decided(roots: Roots, tolerance: F64) {
  for index, cluster in roots.clusters {
    expect cluster.disks.all(disk => contains(bounds(cluster), disk))
    match cluster.on_real_axis {
      :yes => expect cluster.center.im.bits() == 0
      :no => {}
      :undecided => expect cluster.count > 1 or not is_far_from_others(roots, index)
    }
  }

  expect roots.meets_tolerance
    == roots.clusters.all(cluster => cluster.radius <= tolerance * cluster.center.abs())
}
