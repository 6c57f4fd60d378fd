// Widens a disk around each guess, until the disks hold the roots of a whole family.
//
// A disk is wide enough once the margin is over 1 all around its edge, leaving out the parts that
// are inside other disks. When they all are, that holds on the whole outline of each cluster. So by
// family.stet, every member has as many roots in a cluster as it has disks. A disk never shrinks,
// so one that's wide enough stays so.

import ./complex { Complex }
import ./curves { closeness, edge_of, max_splits }
import ./disk { Disk, rounded_up }
import ./family { Family }
import ./stability { Region, are_inside, no_wider_disk_is_inside, side }

// This is enough rounds to go from the smallest F64 to infinity.
const max_rounds = 2200

pub fn disks_for(family: Family) -> List<Disk> {
  claim result.size == family.centers.size
  claim identical(result, one_cluster(family)) or have_only_grown(result, family)

  var disks = List.filled_by(family.centers.size, index => first_disk(family, index))
  var pending = List.filled_by(disks.size, index => index), splits_left = max_splits(disks.size)
  for round in 1..=max_rounds {
    invariant have_only_grown(disks, family)

    if pending.is_empty() { return disks }

    // Most disks need only a little more, and a few need many times as much. A round of a high
    // degree is slow, so it takes a longer stride.
    stride = max(1.0 / 64.0, F64(disks.size) / 10_000.0)
    growth = min(1.0 + F64(round) * stride, 2.0)
    var still_pending = List<Int>()
    for index in pending {
      invariant have_only_grown(disks, family)

      // The guesses at a multiple root drop out here, as soon as one of their disks has grown.
      if disks.any(other => other.surrounds(disks[index])) { continue }

      disks[index].radius = widened(disks[index].radius, growth)
      if disks[index].radius >= family.root_bound { return one_cluster(family) }

      // One hard disk mustn't use up what the others need.
      share = splits_left / (pending.size + 1)
      var unused: Size = share
      if not is_wide_enough(family, disks[index], disks, edit unused) { still_pending.push(index) }
      splits_left -= share - unused
    }

    pending = still_pending
  }

  one_cluster(family)
}

fn widened(radius: F64, growth: F64) -> F64 {
  proved require 1.0 <= growth <= 2.0

  claim if radius >= 0.0 { result >= radius }

  prove if radius >= 0.0 { radius * growth >= radius }
  rounded_up(radius * growth)
}

// False only if `disks_for` would reach out of the region. It's much quicker than that, since it
// widens no disk.
pub fn could_disks_be_inside(family: Family, region: Region) -> Bool {
  claim if disks_for(family) returns disks and are_inside(disks, region) { result }

  if one_cluster(family).all(disk => side(disk, region) == :inside) { return true }

  for index in 0..family.centers.size {
    // No radius is negative, but that isn't proved, so it isn't relied on.
    disk = first_disk(family, index)
    if disk.radius >= 0.0 and side(disk, region) != :inside {
      proof no_wider_disk_is_inside(disk, region)
      return false
    }
  }

  true
}

// No disk needs to be wider than this one, which holds all of the roots by itself.
fn one_cluster(family: Family) -> List<Disk> {
  List.filled(family.centers.size, Disk { center: Complex { re: 0.0 }, radius: family.root_bound })
}

fn is_wide_enough(family: Family, disk: Disk, disks: [Disk], edit splits_left: Size) -> Bool {
  // Leaving out a cover is always safe, so this needn't allow for rounding.
  covers =
    disks.filter(other => (other.center - disk.center).quick_abs() < other.radius + disk.radius)

  // A margin that's very near 1 is left for a wider disk.
  edge_of(disk, family, covers).least_margin(family, edit splits_left, (bound, seen) => {
    bound > 1.0 or seen <= 1.0 or bound >= closeness * seen
  }) > 1.0
}

// Estimates how far the roots at a guess can move, erring on the small side.
//
// Around a circle, the geometric mean of the distance to a point is the larger of the radius and
// the center's distance. This finds the radius at which those distances give a margin of 1.
fn first_disk(family: Family, index: Size) -> Disk {
  require index < family.centers.size

  center = family.centers[index]
  distances = family.centers.map(other => (other - center).quick_abs())

  // Each step halves the range of exponents that's left, which ends at about half a percent.
  var exponent = -1074.0, step = 2048.0
  for _ in 0..19 {
    radius = (exponent + step).exp2()
    gaps = distances.map(distance => max(distance, radius))
    if radius.is_finite() and family.margin(gaps, center.abs()) <= 1.0 { exponent += step }
    step /= 2.0
  }

  // Rounding up puts a guess in its disk even if it's too small for an F64 to hold exactly.
  Disk { center, radius: rounded_up(exponent.exp2()) }
}

spec fn have_only_grown(disks: [Disk], family: Family) -> Bool {
  disks.size == family.centers.size
    and every index in 0..disks.size { has_only_grown(disks[index], first_disk(family, index)) }
}

spec fn has_only_grown(disk: Disk, first: Disk) -> Bool {
  identical(disk.center, first.center) and if first.radius >= 0.0 { disk.radius >= first.radius }
}
