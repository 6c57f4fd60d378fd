// Disks in the complex plane. Wherever rounding matters, it's toward a larger disk.

import big { Integer }
import ./complex { Complex }
import ./geometry { do_meet, is_bounded, square, squares_keep_order, straight_is_shortest }
import ./units { coarse_units, level_of, units, whole_units }

// A disk includes its edge. One with a radius of 0 is a point, and one with an infinite radius is
// the whole plane.
pub data Disk { center: Complex, radius: F64 }

internal fn Disk.is_finite(self) -> Bool { @center.is_finite() and @radius.is_finite() }

// True just if the disks share a point. Nothing is rounded.
internal inline fn Disk.overlaps(self, other: Disk) -> Bool {
  claim result == do_meet(self, other)

  if not (@is_finite() and other.is_finite()) { return true }

  // This only saves time, but it settles nearly every pair.
  if is_clearly_beyond(@center.re, other.center.re, @radius, other.radius) { return false }
  do_neighbors_overlap(self, other)
}

fn do_neighbors_overlap(a: Disk, b: Disk) -> Bool {
  proved require is_bounded(a) and is_bounded(b)

  claim result == do_meet(a, b)

  // These only save time too. They settle conjugate roots, zero roots and most multiple roots.
  if is_clearly_beyond(a.center.im, b.center.im, a.radius, b.radius) { return false }
  a.center == b.center or do_clearly_overlap(a, b) or do_exactly_overlap(a, b)
}

fn do_exactly_overlap(a: Disk, b: Disk) -> Bool {
  proved require is_bounded(a) and is_bounded(b)

  claim result == do_meet(a, b)

  across = whole_units(a.center.re).sub(whole_units(b.center.re))
  up = whole_units(a.center.im).sub(whole_units(b.center.im))
  reach = whole_units(a.radius).add(whole_units(b.radius))
  compare_length(across, up, reach) <= 0
}

// Returns -1, 0 or 1 as a line that goes across and up is shorter than |length|, as long or longer.
pub fn compare_length(across: Integer, up: Integer, length: Integer) -> Int {
  spec line_squared = square(across.value()) + square(up.value())

  claim (result < 0) == (line_squared < square(length.value()))
  claim (result > 0) == (line_squared > square(length.value()))

  across.mul(across).add(up.mul(up)).compare(length.mul(length))
}

// The two quick tests count in steps of the largest number's last digit, so each number is off by
// less than one step.

// Whether two places on one axis are further apart than two radii can reach.
inline fn is_clearly_beyond(here: F64, there: F64, radius: F64, other_radius: F64) -> Bool {
  spec exact_gap = units(here) - units(there)
  spec exact_reach = units(radius) + units(other_radius)

  claim if result { square(exact_gap) > square(exact_reach) }

  level = max(max(level_of(here), level_of(there)), max(level_of(radius), level_of(other_radius)))
  gap = coarse_units(here, level) - coarse_units(there, level)
  reach = coarse_units(radius, level) + coarse_units(other_radius, level)
  is_beyond = gap.abs() > reach.abs() + 2
  prove if is_beyond { exact_gap.abs() > exact_reach.abs() }
  proof squares_keep_order(exact_reach, exact_gap)
  is_beyond
}

// Whether the radii reach from one center to the other even by going across and then up.
fn do_clearly_overlap(a: Disk, b: Disk) -> Bool {
  claim if result { do_meet(a, b) }

  level = max(a.level(), b.level())
  across = coarse_units(a.center.re, level) - coarse_units(b.center.re, level)
  up = coarse_units(a.center.im, level) - coarse_units(b.center.im, level)
  reach = coarse_units(a.radius, level) + coarse_units(b.radius, level)
  if across.abs() + up.abs() + 2 > reach { return false }

  proof straight_is_shortest(
    units(a.center.re) - units(b.center.re),
    units(a.center.im) - units(b.center.im),
    units(a.radius) + units(b.radius),
  )
  true
}

fn Disk.level(self) -> Int {
  max(max(level_of(@center.re), level_of(@center.im)), level_of(@radius))
}

// Returns a disk that contains all of the given ones.
pub fn enclosing(disks: [Disk]) -> Disk {
  require not disks.is_empty()

  if disks.all(disk => disk == disks[0]) { return disks[0] }

  var low = disks[0].center, high = disks[0].center
  for disk in disks {
    low = Complex { re: min(low.re, disk.center.re), im: min(low.im, disk.center.im) }
    high = Complex { re: max(high.re, disk.center.re), im: max(high.im, disk.center.im) }
  }

  center = low / 2.0 + high / 2.0
  var radius = 0.0
  for disk in disks {
    radius = max(radius, rounded_up((disk.center - center).abs() + disk.radius))
  }

  Disk { center, radius }
}

// Returns a disk that's centered on the real axis, and contains both this one and its mirror image.
internal fn Disk.with_mirror_image(self) -> Disk {
  radius = if @center.im == 0.0 { @radius } else { rounded_up(@radius + @center.im.abs()) }
  Disk { center: Complex { re: @center.re }, radius }
}

// Makes up for several roundings in working out a length. The last term is for a length so small
// that its roundings aren't relative to its size.
pub fn rounded_up(length: F64) -> F64 { length * (1.0 + 8.0 * F64.epsilon()) + 2e-323 }

// The same for a length that mustn't be overstated. The result may be negative.
pub inline fn rounded_down(length: F64) -> F64 { length * (1.0 - 8.0 * F64.epsilon()) - 2e-323 }

// True only if every point of the other disk is in this one, and none is on its edge.
internal fn Disk.surrounds(self, other: Disk) -> Bool {
  other.radius < @radius
    and rounded_up((other.center - @center).quick_abs() + other.radius) < @radius
}
