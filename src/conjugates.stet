// Finds the real roots of a polynomial whose coefficients are real and exact.
//
// The conjugate of each of its roots is a root too. So if a circle that's centered on the real axis
// has just one root in it, that root is its own conjugate.
//
// This doesn't hold for a family, since an error can make a real coefficient complex.

import ./clusters { Cluster }
import ./disk { Disk }

// Gives a yes to each undecided cluster of one root that's far enough from the others, and centers
// it on the axis. No disk is changed, so nor is any answer about stability.
pub fn mark_real_roots(edit clusters: [Cluster]) {
  for index in 0..clusters.size {
    cluster = clusters[index]
    if cluster.count > 1 or cluster.on_real_axis != :undecided { continue }

    // The disk reaches the axis, so this circle stays within about three radii of its center.
    circle = cluster.disks[0].with_mirror_image()
    if is_clear_of(circle, clusters[..index]) and is_clear_of(circle, clusters[index + 1..]) {
      clusters[index].mark_real(circle)
    }
  }
}

fn is_clear_of(circle: Disk, clusters: [Cluster]) -> Bool {
  clusters.all(cluster => not cluster.disks.any(disk => circle.overlaps(disk)))
}
