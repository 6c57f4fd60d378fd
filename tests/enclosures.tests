// Pins down the roots of a polynomial whose degree is too high for counting.tests.
//
// Since p'(z) / p(z) is the sum of 1 / (z - root), some root is within degree * |p(z) / p'(z)| of
// any point z. So if there are as many of those disks as the degree, and no two touch, each has
// exactly one root. The package only suggests where to look, and it relies on another theorem.

import polyroots { Complex, Disk }
import ./exact { Exact }
import ./samples { disk_at, reals }

// A disk around one root, whose radius is typically 1e-30.
pub data Enclosure { center: Exact, radius: Exact, rounded: Complex }

// Every enclosure is much smaller than this, so floats can rule out what's further away.
const nearby = 1e-9

// Values and slopes are right to within 2^-precision.
const precision = 160

// The roots have to be simple.
pub fn enclose_roots(coefficients: [Complex]) -> List<Enclosure> {
  exact = coefficients.map(number => Exact(number))
  hints = polyroots.solve_complex(coefficients, tolerance: 0.0).clusters
  found = hints.map(hint => enclose_root(exact, hint.center))

  expect found.size == coefficients.size - 1
  for i, root in found {
    expect root.radius.compare_abs(Exact.real(nearby / 4.0)) < 0
    expect root.center.minus(Exact(root.rounded)).compare_abs(Exact.real(nearby / 8.0)) < 0
    expect not found[..i].any(other => root.touches(other))
  }

  found
}

fn enclose_root(coefficients: [Exact], hint: Complex) -> Enclosure {
  // Each step multiplies the errors so far by the point, and the slope adds up the value's errors.
  size = F64(coefficients.size)
  bits = precision + 4 + Int(size * max(hint.abs(), 1.0).log2() + 2.0 * size.log2())

  // One Newton step doubles the digits.
  (first_value, first_slope) = value_and_slope(coefficients, Exact(hint), bits)
  center = Exact(hint).minus(first_value.divided_by(first_slope, precision))

  (value, slope) = value_and_slope(coefficients, center, bits)
  (one, error) = (Exact.real(1.0), Exact.real(1.0).shifted(-precision))

  // So the true slope is at least half of this one.
  expect slope.compare_abs(error.shifted(1)) >= 0
  radius = value.abs_ratio(one).plus(error).times(Exact.real(2.0 * size)).abs_ratio(slope)
  Enclosure { center, radius, rounded: hint }
}

fn value_and_slope(coefficients: [Exact], point: Exact, bits: Int) -> (Exact, Exact) {
  var value = Exact.real(0.0), slope = Exact.real(0.0)
  for coefficient in coefficients {
    slope = slope.times(point).plus(value).truncated(bits)
    value = value.times(point).plus(coefficient).truncated(bits)
  }

  (value, slope)
}

fn Enclosure.touches(self, other: Enclosure) -> Bool {
  (@rounded - other.rounded).re.abs() <= nearby
    and @center.minus(other.center).compare_abs(@radius.plus(other.radius)) <= 0
}

// Whether all of it is strictly inside the disk.
pub fn Enclosure.is_inside(self, disk: Disk) -> Bool {
  if disk.radius == F64.infinity() { return true }
  if (@rounded - disk.center).re.abs() > disk.radius + nearby { return false }

  room = Exact.real(disk.radius).minus(@radius)
  room.re.sign() > 0 and @center.minus(Exact(disk.center)).compare_abs(room) < 0
}

pub fn Enclosure.is_outside(self, disk: Disk) -> Bool {
  @center.minus(Exact(disk.center)).compare_abs(Exact.real(disk.radius).plus(@radius)) > 0
}

test "the square root of 2 is pinned down to far less than a rounding" {
  // The nearest F64 is too large by 9.667293313452913e-17.
  (root, nearest) = (enclose_roots(reals([1.0, 0.0, -2.0]))[1], F64(2).sqrt())
  expect root.is_inside(disk_at(nearest, 0.0, 9.6672933135e-17))
  expect root.is_outside(disk_at(nearest, 0.0, 9.6672933134e-17))
  expect not root.is_inside(disk_at(nearest, 0.0, 9.6672933134e-17))
}
