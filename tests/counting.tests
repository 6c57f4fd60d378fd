// Counts a polynomial's roots in a region without finding them, and with no rounding. It has no
// method in common with the package. The numbers double in length at each step, so it's only for
// low degrees.

import ./exact { Exact, product }
import ./samples { disk_at, reals, with_roots }
import ../src/complex { Complex }
import ../src/disk { Disk }

// Each of these returns none if the method breaks down. It always does if a root is on the edge of
// the region, and it never does if all the roots are inside.

pub fn count_in_disk(coefficients: [Complex], disk: Disk) -> Int? {
  // z = radius * w + center takes the unit circle to the disk.
  top = [Exact.real(disk.radius), Exact(disk.center)]
  count_in_unit_circle(substituted(coefficients, top, [Exact.real(0.0), Exact.real(1.0)]))
}

pub fn count_in_left_half_plane(coefficients: [Complex]) -> Int? {
  // z = (w - 1) / (w + 1) takes the unit circle to the left half-plane.
  one = Exact.real(1.0)
  count_in_unit_circle(substituted(coefficients, [one, Exact.real(-1.0)], [one, one]))
}

// The Schur-Cohn method. Mirroring the roots in the circle keeps the polynomial's size on the
// circle the same. So by Rouché's theorem, a mix of the two that cancels the highest power has as
// many roots inside as whichever of them has the larger weight.
fn count_in_unit_circle(coefficients: [Exact]) -> Int? {
  degree = coefficients.size - 1
  if degree == 0 { return 0 }

  (leading, constant) = (coefficients[0], coefficients[degree])
  order = constant.compare_abs(leading)
  if order == 0 { return none }

  inside = try count_in_unit_circle(List.filled_by(degree, k => {
    mirrored = coefficients[degree - 1 - k].conjugate()
    constant.conjugate().times(coefficients[k + 1]).minus(leading.times(mirrored))
  }))

  if order > 0 { inside } else { degree - inside }
}

// Returns p(top / bottom) * bottom^degree, where top and bottom are polynomials of one size.
fn substituted(coefficients: [Complex], top: [Exact], bottom: [Exact]) -> List<Exact> {
  var sum: List<Exact> = [Exact(coefficients[0])], power: List<Exact> = [Exact.real(1.0)]
  for coefficient in coefficients[1..] {
    power = product(power, bottom)
    sum = product(sum, top)
    for k, term in power { sum[k] = sum[k].plus(term.times(Exact(coefficient))) }
  }

  sum
}

test "the counts are right for roots that are known" {
  coefficients = with_roots(reals([-3.0, 0.25, 0.25]) + [Complex { re: -2.0, im: 5.0 }])
  expect count_in_disk(coefficients, disk_at(0.0, 0.0, 1.0)) == 2
  expect count_in_disk(coefficients, disk_at(-2.0, 5.0, 1e-30)) == 1
  expect count_in_disk(coefficients, disk_at(-2.0, -5.0, 1.0)) == 0
  expect count_in_disk(coefficients, disk_at(0.0, 0.0, 3.0)) is none
  expect count_in_left_half_plane(coefficients) == 2
}
