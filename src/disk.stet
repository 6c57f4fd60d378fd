// Disks in the complex plane. Wherever rounding matters, it's toward a larger disk.

import ./complex { Complex }

// A disk includes its edge. One with a radius of 0 is a point, and one with an infinite radius is
// the whole plane.
pub data Disk { center: Complex, radius: F64 }

// True if the disks share a point. It may also be true if they miss by a few rounding errors.
internal fn Disk.overlaps(self, other: Disk) -> Bool {
  reach = rounded_up(@radius + other.radius)
  offset = @center - other.center

  // The first two tests only save time.
  not (offset.re.abs() > reach or offset.im.abs() > reach or offset.abs() > reach)
}

// Returns a disk that contains all of the given ones.
pub fn enclosing(disks: [Disk]) -> Disk {
  require not disks.is_empty()

  if disks.all(disk => disk == disks[0]) { return disks[0] }

  var low = disks[0].center, high = disks[0].center
  for disk in disks {
    low = Complex { re: min(low.re, disk.center.re), im: min(low.im, disk.center.im) }
    high = Complex { re: max(high.re, disk.center.re), im: max(high.im, disk.center.im) }
  }

  center = low / 2.0 + high / 2.0
  var radius = 0.0
  for disk in disks {
    radius = max(radius, rounded_up((disk.center - center).abs() + disk.radius))
  }

  Disk { center, radius }
}

// Makes up for several roundings in working out a length. The last term is for a length so small
// that its roundings aren't relative to its size.
pub fn rounded_up(length: F64) -> F64 { length * (1.0 + 8.0 * F64.epsilon()) + 2e-323 }
