import ../tests/exact { share_a_point }
import ../tests/samples { disk_at }

test "a chain of overlaps makes one cluster, in whatever order its links come" {
  (left, middle, right) = (disk_at(0.0, 0.0, 1.0), disk_at(2.0, 0.0, 1.0), disk_at(4.0, 0.0, 1.0))
  alone = disk_at(2.0, 2.1, 1.0)
  clusters = clusters_of([left, right, alone, middle])
  expect clusters.map(cluster => cluster.count) == [3, 1]
  expect clusters[0].disks == [left, middle, right]
  expect clusters[0].center == middle.center and clusters[0].radius.is_near(3.0, 1e-14)
  expect clusters[1].center == alone.center and clusters[1].radius == alone.radius
}

test "no disks make no clusters" { expect clusters_of([]).is_empty() }

// On a grid this small, disks often touch or coincide, and they never just miss.
type Place = u8 where it < 12
type Reach = u8 where it < 3
type Layout = List<(Place, Place, Reach)> where it.size <= 12

test "two disks share a cluster exactly when a chain of overlaps joins them" (layout: Layout) {
  disks = layout.map(((re, im, radius)) => disk_at(F64(re), F64(im), F64(radius)))
  var joined = disks.map(a => disks.map(b => share_a_point(a, b)))
  for via in 0..disks.size {
    for a in 0..disks.size {
      for b in 0..disks.size {
        if joined[a][via] and joined[via][b] { joined[a][b] = true }
      }
    }
  }

  clusters = clusters_of(disks)
  expect clusters.sum(cluster => cluster.count) == disks.size
  for a, first in disks {
    for b, second in disks {
      shared = clusters.count(cluster => cluster.disks.has(first) and cluster.disks.has(second))
      expect shared == Int(joined[a][b])
    }
  }
}

fn verdicts_on(disks: [Disk]) -> List<Verdict> {
  clusters_of(disks).map(cluster => cluster.on_real_axis)
}

test "a cluster has no real root if each of its disks misses the axis, however narrowly" {
  side = each(1.0, -1.0)
  (touching, missing) = (disk_at(0.0, side, 1.0), disk_at(0.0, side, F64(1).nextafter(0.0)))
  further = disk_at(0.0, 2.0 * side, 1.0)
  expect verdicts_on([missing]) == [:no] and verdicts_on([missing, further]) == [:no]
  expect verdicts_on([touching]) == [:undecided]
    and verdicts_on([further, touching]) == [:undecided]
  expect verdicts_on([disk_at(0.0, side, F64.infinity())]) == [:undecided]
}

test "zero roots are real, but a disk that covers them may hold any root" {
  zero = disk_at(0.0, 0.0, 0.0)
  expect verdicts_on([zero, zero]) == [:yes]
  expect verdicts_on([zero, disk_at(0.0, 0.0, 5e-324)]) == [:undecided]
}
