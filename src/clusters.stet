// Groups disks that overlap, since the roots in them can't be told apart.

import ./complex { Complex }
import ./disk { Disk, enclosing }
import ./geometry { do_meet, is_origin, misses_real_axis }
import ./points {
  Point, disks_with_a_common_point_meet, holds, missing_the_axis_covers_every_point,
}
import ./verdicts { Verdict }

// Roots that couldn't be separated from each other, or one root by itself.
pub type Cluster {
  // How many roots there are. A double root counts as two.
  pub readonly count: Size,
  // All of the cluster's roots are within `radius` of `center`. If it has several disks, that
  // circle may take in other clusters' roots too.
  pub readonly center: Complex,
  pub readonly radius: F64,
  // Together these hold the cluster's roots and no others, though any one of them may be empty.
  pub readonly disks: List<Disk>,
  // Yes if all of its roots are real, and then `center.im` is exactly 0. No if none of them is.
  // Undecided if it has both kinds, or the disks can't tell.
  pub readonly on_real_axis: Verdict,
}
  claim @count == @disks.size and @count >= 1
  claim is_connected(@disks)
  claim if @on_real_axis == :yes { @center.im == 0.0 }
  claim if has_only_zeros(@disks) { @on_real_axis == :yes }
  claim (@on_real_axis == :no) == every disk in @disks { misses_real_axis(disk) }

fn Cluster.new(take disks: List<Disk>) -> Cluster {
  require not disks.is_empty()
  proved require is_connected(disks)

  bounds = enclosing(disks)
  on_real_axis: Verdict = if disks.all(disk => disk.center.is_zero() and disk.radius == 0.0) {
    :yes
  } else if disks.all(disk => disk.center.im.abs() > disk.radius) {
    :no
  } else {
    :undecided
  }

  Cluster { count: disks.size, center: bounds.center, radius: bounds.radius, disks, on_real_axis }
}

// Records that the cluster's roots are real. The circle has to contain its disks.
internal fn Cluster.mark_real(edit self, circle: Disk) {
  proved require @on_real_axis == :undecided and circle.center.im == 0.0

  @center = circle.center
  @radius = circle.radius
  @on_real_axis = :yes
}

// Returns the clusters in the order of their first disks.
pub fn clusters_of(disks: [Disk]) -> List<Cluster> {
  claim result.sum(cluster => cluster.count) == disks.size
  claim is_permutation(all_disks(result), disks)
  claim are_apart(result)
  claim is_yes_only_for_zeros(result)

  var clusters = List<Cluster>(), rest = copy disks
  while not rest.is_empty() {
    invariant clusters.sum(cluster => cluster.count) + rest.size == disks.size
    invariant is_permutation(all_disks(clusters) + rest, disks)
    invariant are_apart(clusters) and is_yes_only_for_zeros(clusters)
    invariant every cluster in clusters { share_no_point(cluster.disks, rest) }
    decreases rest.size

    clusters.push(Cluster(take_group(edit rest)))
  }

  clusters
}

// Removes and returns the first disk, and each one that a chain of overlaps leads to from there.
fn take_group(edit rest: List<Disk>) -> List<Disk> {
  require not rest.is_empty()

  claim result.size >= 1 and is_permutation(result + rest, old rest)
  claim share_no_point(result, rest) and is_connected(result)

  var group: List<Disk> = [rest.remove(0)], searched = 0
  while searched < group.size {
    invariant 0 <= searched <= group.size and group.size >= 1
    invariant is_permutation(group + rest, old rest)
    invariant share_no_point(group[..searched], rest) and is_connected(group)
    decreases group.size + rest.size - searched

    member = group[searched]
    touching = rest.filter(disk => member.overlaps(disk))
    if not touching.is_empty() {
      group.append(touching)
      rest.retain(disk => not member.overlaps(disk))
    }

    searched += 1
  }

  group
}

// No disk overlaps one in a later cluster.
pub spec fn are_apart(clusters: [Cluster]) -> Bool {
  every later in 0..clusters.size {
    every earlier in 0..later {
      share_no_point(clusters[earlier].disks, clusters[later].disks)
    }
  }
}

spec fn share_no_point(these: [Disk], those: [Disk]) -> Bool {
  every this in these {
    every that in those { not do_meet(this, that) }
  }
}

// Each disk after the first overlaps an earlier one, so none is there without a reason.
spec fn is_connected(disks: [Disk]) -> Bool {
  every later in 1..disks.size {
    any earlier in 0..later { do_meet(disks[earlier], disks[later]) }
  }
}

pub spec fn has_only_zeros(disks: [Disk]) -> Bool {
  every disk in disks { is_origin(disk) }
}

// No cluster has been given a yes about being real, unless all of its roots are zero roots.
pub spec fn is_yes_only_for_zeros(clusters: [Cluster]) -> Bool {
  every cluster in clusters {
    if cluster.on_real_axis == :yes { has_only_zeros(cluster.disks) }
  }
}

pub spec fn all_disks(clusters: [Cluster]) -> [Disk] { clusters.flat_map(cluster => cluster.disks) }

// No point is in two clusters, so no root can be counted by both.
pub proof fn no_point_is_shared(clusters: [Cluster], earlier: Size, later: Size, point: Point) {
  require are_apart(clusters), earlier < later < clusters.size

  claim every a in clusters[earlier].disks {
    every b in clusters[later].disks { not (holds(a, point) and holds(b, point)) }
  } by {
    disks_with_a_common_point_meet(a, b, point)
  }
}

// A cluster is never said to have no real root while any of its disks has a real point.
pub proof fn no_leaves_out_every_real_point(cluster: Cluster, point: Point) {
  require cluster.on_real_axis == :no, point.im == 0

  claim every disk in cluster.disks { not holds(disk, point) } by {
    missing_the_axis_covers_every_point(disk, point)
  }
}
