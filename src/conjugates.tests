import ./clusters { clusters_of }
import ./verdicts { Verdict }
import ../tests/samples { disk_at }

fn marked(disks: [Disk]) -> List<Cluster> {
  var clusters = clusters_of(disks)
  mark_real_roots(edit clusters)
  clusters
}

fn answers(disks: [Disk]) -> List<Verdict> { marked(disks).map(cluster => cluster.on_real_axis) }

test "a root by itself is real if its disk reaches the axis, and only its circle moves" {
  disk = disk_at(5.0, each(-1.0, 0.25, 1.0), 1.0)
  [cluster] = marked([disk]) else panic("one disk was given")
  expect cluster.on_real_axis == :yes and cluster.disks == [disk]
  expect cluster.center.re == 5.0 and cluster.center.im == 0.0
  expect cluster.radius.is_near(1.0 + disk.center.im.abs(), 1e-14)
}

test "a disk that reaches the axis is undecided if its conjugate could be in another cluster" {
  // The roots could be 1.5i and -1.5i.
  (reaching, below) = (disk_at(0.0, 0.9, 1.0), disk_at(0.0, -1.5, 0.1))
  expect answers([reaching, below]) == [:undecided, :no]
  expect answers([below, reaching]) == [:no, :undecided]
  expect answers([disk_at(0.0, -3.0, 1.5), below, reaching]) == [:no, :undecided]
  expect marked([reaching, below])[0].center == reaching.center

  expect answers([reaching, disk_at(0.0, -2.1, 0.1)]) == [:yes, :no]
}

test "a root is left undecided if its new circle would take in another" {
  expect answers([disk_at(0.0, 0.9, 1.0), disk_at(1.5, 0.0, 0.0)]) == [:undecided, :yes]
}

test "two roots in one cluster may be a pair" {
  expect answers([disk_at(0.0, 0.0, 1.0), disk_at(1.0, 0.0, 1.0)]) == [:undecided]
}
