// What it means for a disk to be somewhere, with no rounding. The claims are written in these
// terms, which share nothing with the code that they judge.

import ./complex { Complex }
import ./disk { Disk }
import ./units { units }

// A disk that isn't bounded could be anywhere.
pub spec fn is_bounded(disk: Disk) -> Bool {
  disk.center.re.is_finite() and disk.center.im.is_finite() and disk.radius.is_finite()
}

pub spec fn square(length: Int) -> Int {
  claim result >= 0

  length * length
}

// The distance between the centers is at most the sum of the radii.
pub spec fn do_meet(a: Disk, b: Disk) -> Bool {
  across = units(a.center.re) - units(b.center.re)
  up = units(a.center.im) - units(b.center.im)
  reach = units(a.radius) + units(b.radius)
  not is_bounded(a) or not is_bounded(b) or square(across) + square(up) <= square(reach)
}

// |center| + radius < 1
pub spec fn is_inside_circle(disk: Disk) -> Bool {
  room = units(1.0) - units(disk.radius)
  is_bounded(disk) and room > 0 and size_squared(disk.center) < square(room)
}

// |center| - radius >= 1
pub spec fn is_outside_circle(disk: Disk) -> Bool {
  is_bounded(disk) and size_squared(disk.center) >= square(units(1.0) + units(disk.radius))
}

pub spec fn is_left_of_axis(disk: Disk) -> Bool { units(disk.center.re) + units(disk.radius) < 0 }

pub spec fn is_right_of_axis(disk: Disk) -> Bool { units(disk.center.re) - units(disk.radius) >= 0 }

pub spec fn misses_real_axis(disk: Disk) -> Bool {
  disk.center.im > disk.radius or -disk.center.im > disk.radius
}

pub spec fn is_origin(disk: Disk) -> Bool {
  disk.center.re == 0.0 and disk.center.im == 0.0 and disk.radius == 0.0
}

pub spec fn size_squared(number: Complex) -> Int {
  square(units(number.re)) + square(units(number.im))
}

pub proof fn squares_keep_order(a: Int, b: Int) {
  claim (a.abs() < b.abs()) == (square(a) < square(b))
}

pub proof fn straight_is_shortest(across: Int, up: Int, length: Int) {
  require across.abs() + up.abs() <= length

  claim square(across) + square(up) <= square(length)
}
