// Decides from the disks whether all the roots are in a region.

import big { Integer }
import ./clusters { Cluster }
import ./disk { Disk }

// With this many bits after the point, there's room for all 53 digits of any F64.
const unit_bits = 1200

// Neither region includes its boundary.
pub type Region = unit_circle | left_half_plane

pub type Verdict = yes | no | undecided

// A disk is crossing if it has points both in the region and out of it.
pub type Side = inside | outside | crossing

pub fn verdict(clusters: [Cluster], region: Region) -> Verdict {
  // One disk that's outside isn't enough for a no, since its cluster's roots may be in the others.
  if clusters.all(cluster => is_all_on(cluster, :inside, region)) {
    :yes
  } else if clusters.any(cluster => is_all_on(cluster, :outside, region)) {
    :no
  } else {
    :undecided
  }
}

fn is_all_on(cluster: Cluster, wanted: Side, region: Region) -> Bool {
  cluster.disks.all(disk => side(disk, region) == wanted)
}

pub fn side(disk: Disk, region: Region) -> Side {
  match region {
    :unit_circle => side_of_unit_circle(disk)
    :left_half_plane => side_of_imaginary_axis(disk)
  }
}

fn side_of_imaginary_axis(disk: Disk) -> Side {
  if disk.radius < -disk.center.re {
    :inside
  } else if disk.radius <= disk.center.re {
    :outside
  } else {
    :crossing
  }
}

// This compares the squares of the lengths in whole numbers. Floats would round, and even
// math.ExactSum loses products that are very large or very small.
fn side_of_unit_circle(disk: Disk) -> Side {
  // A disk that isn't finite could be anywhere.
  re = whole_units(disk.center.re) else return :crossing
  im = whole_units(disk.center.im) else return :crossing
  radius = whole_units(disk.radius) else return :crossing

  one = Integer.from_int(1).shl(unit_bits)
  distance_squared = re.pow(2).add(im.pow(2))
  if disk.radius < 1.0 and distance_squared.compare(one.sub(radius).pow(2)) < 0 {
    :inside
  } else if distance_squared.compare(one.add(radius).pow(2)) >= 0 {
    :outside
  } else {
    :crossing
  }
}

// Returns exactly `number * 2^unit_bits`, or none if the number isn't finite.
fn whole_units(number: F64) -> Integer? {
  (fraction, exponent) = number.frexp()
  digits = try Integer.from_float(fraction.ldexp(53))
  digits.shl(exponent - 53 + unit_bits)
}
