// Finds the real roots of a polynomial whose coefficients are real and exact.
//
// The conjugate of each of its roots is a root too. So if a circle that's centered on the real axis
// has just one root in it, that root is its own conjugate.
//
// This doesn't hold for a family, since an error can make a real coefficient complex.

import ./clusters { Cluster, has_only_zeros, is_yes_only_for_zeros }
import ./complex { Complex }
import ./disk { Disk }
import ./geometry { do_meet }
import ./points {
  Point, conjugate, disk_on_the_axis_holds_conjugates, disks_with_a_common_point_meet, holds,
}

// Gives a yes to each undecided cluster of one root that's far enough from the others, and centers
// it on the axis. No disk is changed, so nor is any answer about stability.
pub fn mark_real_roots(edit clusters: [Cluster]) {
  proved require is_yes_only_for_zeros(clusters)

  claim have_same_disks(clusters, old clusters)
  claim is_each_yes_earned(clusters) and are_lone_roots_decided(clusters)

  for index in 0..clusters.size {
    invariant have_same_disks(clusters, old clusters) and is_each_yes_earned(clusters)
    invariant every at in 0..index { is_decided_if_alone(clusters, at) }

    cluster = clusters[index]
    if cluster.count > 1 or cluster.on_real_axis != :undecided { continue }

    // The disk reaches the axis, so this circle stays within about three radii of its center.
    circle = cluster.disks[0].with_mirror_image()
    if misses_every_cluster(circle, clusters[..index])
        and misses_every_cluster(circle, clusters[index + 1..]) {
      clusters[index].mark_real(circle)
    }
  }
}

fn misses_every_cluster(circle: Disk, clusters: [Cluster]) -> Bool {
  claim result == every cluster in clusters { misses(circle, cluster) }

  clusters.all(cluster => not cluster.disks.any(disk => circle.overlaps(disk)))
}

pub spec fn have_same_disks(these: [Cluster], those: [Cluster]) -> Bool {
  these.size == those.size
    and every index in 0..these.size { identical(these[index].disks, those[index].disks) }
}

// A yes is for zero roots, or for one root whose circle meets no disk of another cluster.
pub spec fn is_each_yes_earned(clusters: [Cluster]) -> Bool {
  every index, cluster in clusters {
    if cluster.on_real_axis == :yes and not has_only_zeros(cluster.disks) {
      cluster.count == 1 and is_alone(circle_of(cluster), clusters, index)
    }
  }
}

// Roots only come in conjugate pairs if the coefficients are real and exact.
pub spec fn reports_real_roots(clusters: [Cluster], are_paired: Bool) -> Bool {
  if are_paired { are_lone_roots_decided(clusters) } else { is_yes_only_for_zeros(clusters) }
}

pub spec fn are_real(coefficients: [Complex]) -> Bool {
  every number in coefficients { number.im == 0.0 }
}

spec fn are_lone_roots_decided(clusters: [Cluster]) -> Bool {
  every index in 0..clusters.size { is_decided_if_alone(clusters, index) }
}

spec fn is_decided_if_alone(clusters: [Cluster], index: Int) -> Bool {
  if clusters.get(index) is some(cluster)
      and cluster.count == 1
      and cluster.on_real_axis == :undecided {
    not is_alone(cluster.disks[0].with_mirror_image(), clusters, index)
  } else {
    true
  }
}

spec fn is_alone(circle: Disk, clusters: [Cluster], own: Int) -> Bool {
  every index in 0..clusters.size { index == own or misses(circle, clusters[index]) }
}

spec fn misses(circle: Disk, cluster: Cluster) -> Bool {
  every disk in cluster.disks { not do_meet(circle, disk) }
}

spec fn circle_of(cluster: Cluster) -> Disk {
  Disk { center: cluster.center, radius: cluster.radius }
}

// One of a pair is never called real. Wherever the root is in its circle, no other cluster could
// hold its conjugate, and its own has no second root.
pub proof fn yes_leaves_no_room_for_a_conjugate(
  clusters: [Cluster],
  own: Size,
  other: Size,
  root: Point,
) {
  require is_each_yes_earned(clusters), own < clusters.size, other < clusters.size, other != own
  require clusters[own].on_real_axis == :yes, not has_only_zeros(clusters[own].disks)
  require holds(circle_of(clusters[own]), root)

  claim clusters[own].count == 1
  claim every disk in clusters[other].disks { not holds(disk, conjugate(root)) } by {
    disk_on_the_axis_holds_conjugates(circle_of(clusters[own]), root)
    disks_with_a_common_point_meet(circle_of(clusters[own]), disk, conjugate(root))
  }
}
