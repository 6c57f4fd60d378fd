// Shows that the formulas in geometry.stet say what they should about the points of a disk.

import ./disk { Disk }
import ./geometry {
  do_meet, is_bounded, is_inside_circle, is_left_of_axis, is_outside_circle, is_right_of_axis,
  misses_real_axis, square, squares_keep_order,
}
import ./units { negation_is_exact, order_is_exact, units }

// The point `(re + im i) / divisor`, in units. This can be any point whose parts are rational.
pub spec data Point { re: Int, im: Int, divisor: Int }

pub spec fn holds(disk: Disk, point: Point) -> Bool {
  across = point.re - point.divisor * units(disk.center.re)
  up = point.im - point.divisor * units(disk.center.im)
  is_in_reach = square(across) + square(up) <= square(point.divisor * units(disk.radius))
  point.divisor > 0
    and disk.center.is_finite()
    and disk.radius >= 0.0
    and (disk.radius == F64.infinity() or is_in_reach)
}

pub spec fn is_in_unit_circle(point: Point) -> Bool {
  square(point.re) + square(point.im) < square(point.divisor * units(1.0))
}

// The claims about `holds` would say nothing if it were never true.
pub proof fn disk_holds_its_edge(disk: Disk) {
  require is_bounded(disk), disk.radius >= 0.0

  spec re = 5 * units(disk.center.re) + 3 * units(disk.radius)
  spec im = 5 * units(disk.center.im) - 4 * units(disk.radius)

  claim holds(disk, Point { re, im, divisor: 5 })
}

pub proof fn disks_with_a_common_point_meet(a: Disk, b: Disk, point: Point) {
  claim if holds(a, point) and holds(b, point) { do_meet(a, b) }

  if holds(a, point) and holds(b, point) and is_bounded(a) and is_bounded(b) {
    scale = point.divisor
    (a_re, a_im, a_radius) = (units(a.center.re), units(a.center.im), units(a.radius))
    (b_re, b_im, b_radius) = (units(b.center.re), units(b.center.im), units(b.radius))

    // Go from b's center to the point, and on to a's center.
    triangle_inequality(
      point.re - scale * b_re,
      point.im - scale * b_im,
      scale * b_radius,
      scale * a_re - point.re,
      scale * a_im - point.im,
      scale * a_radius,
    )
    scaling_keeps_order(scale, a_re - b_re, a_im - b_im, a_radius + b_radius)
  }
}

pub proof fn circle_sides_cover_every_point(disk: Disk, point: Point) {
  require holds(disk, point), is_bounded(disk)

  claim if is_inside_circle(disk) { is_in_unit_circle(point) }
  claim if is_outside_circle(disk) { not is_in_unit_circle(point) }

  (scale, one) = (point.divisor, units(1.0))
  (re, im, radius) = (units(disk.center.re), units(disk.center.im), units(disk.radius))
  (across, up) = (point.re - scale * re, point.im - scale * im)
  if is_inside_circle(disk) {
    // Go from 0 to the center, and on to the point.
    scaling_keeps_order(scale, re, im, one - radius)
    triangle_inequality(scale * re, scale * im, scale * (one - radius), across, up, scale * radius)
  }

  if is_in_unit_circle(point) {
    // Go from 0 to the point, and on to the center.
    triangle_inequality(point.re, point.im, scale * one, -across, -up, scale * radius)
    scaling_keeps_order(scale, re, im, one + radius)
  }
}

pub proof fn axis_sides_cover_every_point(disk: Disk, point: Point) {
  require holds(disk, point), is_bounded(disk)

  claim if is_left_of_axis(disk) { point.re < 0 }
  claim if is_right_of_axis(disk) { point.re >= 0 }

  scale = point.divisor
  squares_keep_order(scale * units(disk.radius), point.re - scale * units(disk.center.re))
}

pub proof fn missing_the_axis_covers_every_point(disk: Disk, point: Point) {
  claim if holds(disk, point) and misses_real_axis(disk) { point.im != 0 }

  if holds(disk, point) and misses_real_axis(disk) {
    negation_is_exact(disk.center.im)
    order_is_exact(disk.radius, 0.0)
    order_is_exact(disk.radius, disk.center.im)
    order_is_exact(disk.radius, -disk.center.im)
    scale = point.divisor
    squares_keep_order(scale * units(disk.radius), point.im - scale * units(disk.center.im))
  }
}

pub spec fn conjugate(point: Point) -> Point { Point { ..point, im: -point.im } }

pub proof fn disk_on_the_axis_holds_conjugates(disk: Disk, point: Point) {
  require disk.center.im == 0.0

  claim holds(disk, conjugate(point)) == holds(disk, point)
}

// One step is (x, y) and no longer than `first`, and another is (u, v) and no longer than `second`.
proof fn triangle_inequality(x: Int, y: Int, first: Int, u: Int, v: Int, second: Int) {
  require first >= 0, square(x) + square(y) <= square(first)
  require second >= 0, square(u) + square(v) <= square(second)

  claim square(x + u) + square(y + v) <= square(first + second)
  claim if square(x) + square(y) < square(first) {
    square(x + u) + square(y + v) < square(first + second)
  }

  // This is the Cauchy-Schwarz inequality, by way of Lagrange's identity.
  dot = x * u + y * v
  product = (square(x) + square(y)) * (square(u) + square(v))
  prove square(dot) + square(x * v - y * u) == product
  prove product <= square(first) * square(second)
  squares_keep_order(first * second, dot)

  // Multiplying out the squares in the claims leaves just this.
  prove dot <= first * second
}

proof fn scaling_keeps_order(scale: Int, x: Int, y: Int, length: Int) {
  require scale > 0

  spec excess = square(x) + square(y) - square(length)
  spec scaled = square(scale * x) + square(scale * y) - square(scale * length)

  claim (scaled < 0) == (excess < 0) and (scaled > 0) == (excess > 0)

  // A positive factor keeps the sign.
  prove scaled == square(scale) * excess
}
