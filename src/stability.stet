// Decides from the disks whether all the roots are in a region.

import ./clusters { Cluster, all_disks }
import ./disk { Disk, compare_length }
import ./geometry {
  is_bounded, is_inside_circle, is_left_of_axis, is_outside_circle, is_right_of_axis, square,
}
import ./points {
  Point, axis_sides_cover_every_point, circle_sides_cover_every_point, holds, is_in_unit_circle,
}
import ./units { negation_is_exact, order_is_exact, whole_units }
import ./verdicts { Verdict }

// Neither region includes its boundary.
pub type Region = unit_circle | left_half_plane

// A disk is crossing if it has points both in the region and out of it.
pub type Side = inside | outside | crossing

pub fn verdict(clusters: [Cluster], region: Region) -> Verdict {
  claim follows_from(result, clusters, region)
  claim (result == :yes) == are_inside(all_disks(clusters), region)

  // One disk that's outside isn't enough for a no, since its cluster's roots may be in the others.
  if clusters.all(cluster => is_all_on(cluster, :inside, region)) {
    :yes
  } else if clusters.any(cluster => is_all_on(cluster, :outside, region)) {
    :no
  } else {
    :undecided
  }
}

fn is_all_on(cluster: Cluster, wanted: Side, region: Region) -> Bool {
  cluster.disks.all(disk => side(disk, region) == wanted)
}

pub fn side(disk: Disk, region: Region) -> Side {
  claim (result == :inside) == is_inside(disk, region)

  match region {
    :unit_circle => side_of_unit_circle(disk)
    :left_half_plane => side_of_imaginary_axis(disk)
  }
}

fn side_of_imaginary_axis(disk: Disk) -> Side {
  claim if is_bounded(disk) and disk.radius >= 0.0 {
    (result == :inside) == is_left_of_axis(disk) and (result == :outside) == is_right_of_axis(disk)
  } by {
    negation_is_exact(disk.center.re)
    order_is_exact(disk.radius, -disk.center.re)
    order_is_exact(disk.center.re, disk.radius)
  }

  if disk.radius < -disk.center.re {
    :inside
  } else if disk.radius <= disk.center.re {
    :outside
  } else {
    :crossing
  }
}

// This compares the squares of the lengths in whole numbers. Floats would round, and even
// math.ExactSum loses products that are very large or very small.
fn side_of_unit_circle(disk: Disk) -> Side {
  claim (result == :inside) == is_inside_circle(disk)
  claim if disk.radius >= 0.0 { (result == :outside) == is_outside_circle(disk) }

  // A disk that isn't finite could be anywhere.
  if not disk.is_finite() { return :crossing }

  (re, im) = (whole_units(disk.center.re), whole_units(disk.center.im))
  (one, radius) = (whole_units(1.0), whole_units(disk.radius))
  (inner, outer) = (one.sub(radius), one.add(radius))

  // No disk is both inside and outside.
  prove if disk.radius >= 0.0 { square(inner.value()) <= square(outer.value()) } by {
    order_is_exact(disk.radius, 0.0)
  }

  if inner.sign() > 0 and compare_length(re, im, inner) < 0 {
    :inside
  } else if compare_length(re, im, outer) >= 0 {
    :outside
  } else {
    :crossing
  }
}

// A yes needs every disk to be inside, and a no needs a cluster whose disks are all outside.
// Anything else is undecided.
pub spec fn follows_from(answer: Verdict, clusters: [Cluster], region: Region) -> Bool {
  (answer == :yes) == (every disk in all_disks(clusters) { side(disk, region) == :inside })
    and (answer == :no) == any cluster in clusters {
      every disk in cluster.disks { side(disk, region) == :outside }
    }
}

// The other claims about a disk's side use exact values. This adds that a caller who works out its
// rightmost and leftmost points in F64s finds the same side, even if they round or overflow.
pub proof fn axis_side_is_right(disk: Disk) {
  require disk.center.re.is_finite(), disk.radius >= 0.0

  claim (side(disk, :left_half_plane) == :inside) == (disk.center.re + disk.radius < 0.0)
  claim (side(disk, :left_half_plane) == :outside) == (disk.center.re - disk.radius >= 0.0)
}

pub spec fn are_inside(disks: [Disk], region: Region) -> Bool {
  every disk in disks { is_inside(disk, region) }
}

spec fn is_inside(disk: Disk, region: Region) -> Bool {
  match region {
    :unit_circle => is_inside_circle(disk)
    :left_half_plane => disk.radius < -disk.center.re
  }
}

// Widening a disk never brings it into the region.
pub proof fn no_wider_disk_is_inside(disk: Disk, region: Region) {
  require disk.radius >= 0.0, not is_inside(disk, region)

  claim every wide: Disk {
    if identical(wide.center, disk.center) and wide.radius >= disk.radius {
      not is_inside(wide, region)
    }
  } by {
    if disk.radius.is_finite() and wide.radius.is_finite() {
      order_is_exact(wide.radius, disk.radius)
    }
  }
}

pub spec fn is_in(point: Point, region: Region) -> Bool {
  match region {
    :unit_circle => is_in_unit_circle(point)
    :left_half_plane => point.re < 0
  }
}

// Every point of a disk that's called inside is in the region, and none of one called outside is.
pub proof fn side_covers_every_point(disk: Disk, region: Region, point: Point) {
  claim if holds(disk, point) {
    side(disk, region) != if is_in(point, region) { :outside } else { :inside }
  }

  if holds(disk, point) and is_bounded(disk) {
    circle_sides_cover_every_point(disk, point)
    axis_sides_cover_every_point(disk, point)
  }
}

// A system is never called stable while any point of any disk is out of the region.
pub proof fn yes_covers_every_point(clusters: [Cluster], region: Region, point: Point) {
  claim if verdict(clusters, region) == :yes and not is_in(point, region) {
    every disk in all_disks(clusters) { not holds(disk, point) }
  }

  prove every disk in all_disks(clusters) {
    if holds(disk, point) and side(disk, region) == :inside { is_in(point, region) }
  } by {
    side_covers_every_point(disk, region, point)
  }
}

// Nor is one called unstable while each cluster has a point in the region.
pub proof fn no_covers_every_point(clusters: [Cluster], region: Region, points: [Point]) {
  require points.size == clusters.size
  require every i, cluster in clusters {
    any disk in cluster.disks { holds(disk, points[i]) }
  }

  claim if verdict(clusters, region) == :no {
    any point in points { not is_in(point, region) }
  }

  prove every i, cluster in clusters {
    every disk in cluster.disks {
      if holds(disk, points[i]) and side(disk, region) == :outside { not is_in(points[i], region) }
    }
  } by {
    side_covers_every_point(disk, region, points[i])
  }
}
