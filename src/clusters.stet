// Groups disks that overlap, since the roots in them can't be told apart.

import ./complex { Complex }
import ./disk { Disk, enclosing }

// Roots that couldn't be separated from each other, or one root by itself.
pub type Cluster {
  // How many roots there are. A double root counts as two.
  pub readonly count: Size,
  // All of the cluster's roots are within `radius` of `center`. If it has several disks, that
  // circle may take in other clusters' roots too.
  pub readonly center: Complex,
  pub readonly radius: F64,
  // Together these hold the cluster's roots and no others, though any one of them may be empty.
  pub readonly disks: List<Disk>,
}
  claim @count == @disks.size and @count >= 1

fn Cluster.new(take disks: List<Disk>) -> Cluster {
  require not disks.is_empty()

  bounds = enclosing(disks)
  Cluster { count: disks.size, center: bounds.center, radius: bounds.radius, disks }
}

// Returns the clusters in the order of their first disks.
pub fn clusters_of(disks: [Disk]) -> List<Cluster> {
  var clusters = List<Cluster>(), rest = copy disks
  while not rest.is_empty() { clusters.push(Cluster(take_group(edit rest))) }
  clusters
}

// Removes and returns the first disk, and each one that a chain of overlaps leads to from there.
fn take_group(edit rest: List<Disk>) -> List<Disk> {
  require not rest.is_empty()

  var group: List<Disk> = [rest.remove(0)], searched = 0
  while searched < group.size {
    member = group[searched]
    var apart = List<Disk>()
    for disk in rest {
      if member.overlaps(disk) { group.push(disk) } else { apart.push(disk) }
    }

    rest = apart
    searched += 1
  }

  group
}
