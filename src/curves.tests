import random
import ../tests/exact { Exact, value_at }
import ../tests/samples { disk_at, family_of, random_complex, reals, with_roots }

const unit_circle = Disk { center: Complex { re: 0.0 }, radius: 1.0 }

fn searched(curve: Curve, family: Family, splits: Size = 10_000) -> F64 {
  var splits_left = splits
  curve.least_margin(family, edit splits_left, (bound, seen) => bound >= 0.99 * seen)
}

test "a narrow dip is found, wherever it is on a circle" {
  angle = each(0.0, 1.0, -2.0, pi, -pi)
  root = Complex { re: angle.cos(), im: angle.sin() } * (1.0 - 1e-9)
  family = family_of(with_roots([root, -root * 0.5]), [0.0, 0.0, 1e-9])
  expect 1.48 < searched(edge_of(unit_circle, family), family) < 1.500001
}

test "a dip is found anywhere on the axis" {
  size = each(1.0, -1.0, 1e-200, -1e200)
  family = family_of(with_roots([Complex { re: -1e-9, im: 1.0 } * size]), [0.0, 1e-9 * size.abs()])
  expect 0.98 < searched(imaginary_axis(family), family) < 1.0
}

test "the margin may be least far beyond the roots, or at no point at all" {
  // (1 + y^2) / (0.25 y^2) falls toward 4. With the second error, it dips just under near y = 500.
  family = family_of(reals([1.0, 2.0, 1.0]), [0.25, each(0.0, 1e-3), 0.0])
  expect 3.95 < searched(imaginary_axis(family), family) < 4.0
}

test "what a disk covers is left out" {
  family = family_of(reals([1.0, -1.0]), [0.0, 0.25])
  expect searched(edge_of(unit_circle, family), family) == 0.0
  expect 1.98 < searched(edge_of(unit_circle, family, [disk_at(1.0, 0.0, 0.5)]), family) < 2.0
  expect searched(edge_of(unit_circle, family, [unit_circle]), family) == 0.0
}

// Whether |p(point)| > margin * E(|point|).
fn is_below_margin(margin: F64, coefficients: [Complex], errors: [F64], point: Exact) -> Bool {
  value = value_at(coefficients.map(number => Exact(number)), point)
  error = value_at(errors.map(size => Exact.real(size)), point.abs_ratio(Exact.real(1.0)))
  margin == 0.0 or Exact.real(margin).times(error).compare_abs(value) < 0
}

test "the bound holds at points of the curve, however soon the cutting stops" (seed: u32) {
  var rng = random.new(seed)
  spread = [0, 3, 40][rng.below(3)]
  coefficients = List.filled_by(rng.between(1, 6), _ => random_complex(edit rng, spread))
  errors = coefficients.map(_ => random_complex(edit rng, spread).abs())
  family = family_of(coefficients, errors)
  splits = [0, 5, 300][rng.below(3)]

  on_axis = searched(imaginary_axis(family), family, splits)
  disk = Disk {
    center: random_complex(edit rng, spread),
    radius: random_complex(edit rng, 3).abs(),
  }

  on_edge = searched(edge_of(disk, family), family, splits)
  for _ in 0..20 {
    height = random_complex(edit rng, spread + 3).re
    expect is_below_margin(on_axis, coefficients, errors, Exact(Complex { re: 0.0, im: height }))

    direction = Exact(random_complex(edit rng, 0))
    step = direction.divided_by(direction.abs_ratio(Exact.real(disk.radius)), 128)
    expect is_below_margin(on_edge, coefficients, errors, Exact(disk.center).plus(step))
  }
}

test "the bound holds for a root that's a few roundings from a circle" (seed: u32) {
  var rng = random.new(seed)
  angle = pi * (2.0 * rng.float() - 1.0)
  size = 1.0 - F64(rng.between(1, 60)) * F64.epsilon()
  coefficients = with_roots([Complex { re: angle.cos(), im: angle.sin() } * size])
  family = family_of(coefficients, [0.0, 1.0])

  root = Exact(-coefficients[1])
  nearest = root.divided_by(root.abs_ratio(Exact.real(1.0)), 128)
  margin = searched(edge_of(unit_circle, family), family)
  expect is_below_margin(margin, coefficients, [0.0, 1.0], nearest)
}

test "a patch holds the ends of its piece, even one that's a single angle" (seed: u32) {
  var rng = random.new(seed)
  radius = random_complex(edit rng, 1).abs() * [1.0, 1e300, 1e-320][rng.below(3)]
  curve = edge_of(disk_at(0.0, 0.0, radius), family_of(reals([1.0]), [1.0]))

  // The angles are whole quarter turns, whose points are known exactly, though pi is rounded.
  (from, to) = (rng.between(-2, 0), rng.between(0, 2))
  for (first, last) in [(from, to), (from, from), (to, to)] {
    patch = curve.patch(F64(first) * pi / 2.0, F64(last) * pi / 2.0)
    for quarter in first..=last {
      (re, im) = [(-1.0, 0.0), (0.0, -1.0), (1.0, 0.0), (0.0, 1.0), (-1.0, 0.0)][quarter + 2]
      away = Exact(Complex { re, im } * radius).minus(Exact(patch.center))
      expect away.compare_abs(Exact.real(patch.radius)) < 0
    }
  }
}

fn Curve.bound_between(self, family: Family, from: F64, to: F64) -> F64 {
  @piece(family, @mark(family, from), @mark(family, to)).margin
}

test "a piece's bound holds between its ends" (seed: u32) {
  var rng = random.new(seed)
  roots = List.filled_by(rng.between(1, 6), _ => random_complex(edit rng, [0, 6][rng.below(2)]))
  coefficients = with_roots(roots)
  errors = coefficients.map(_ => random_complex(edit rng, 10).abs())
  family = family_of(coefficients, errors)
  disk = Disk { center: random_complex(edit rng, 1), radius: random_complex(edit rng, 2).abs() }
  curve = if rng.chance(0.5) { edge_of(disk, family) } else { imaginary_axis(family) }
  for _ in 0..10 {
    (from, length) = (4.0 * rng.float() - 3.0, rng.float().ldexp(rng.between(-6, 1)))
    place = from + length * rng.float()
    point = Exact(curve.origin).plus(Exact(curve.patch(place, place).center))
    expect is_below_margin(
      curve.bound_between(family, from, from + length),
      coefficients,
      errors,
      point,
    )
  }
}

test "a piece's bound allows for a dip toward a root, and little more" {
  // The margin is |iy + 1|, whose logarithm bends as sharply as any can.
  family = family_of(reals([1.0, 1.0]), [0.0, 1.0])
  expect 0.99 < imaginary_axis(family).bound_between(family, -0.001, 0.001) < 1.0

  far = family_of(with_roots([Complex { re: -1.0, im: 1000.0 }]), [0.0, 1.0])
  expect 0.998 < imaginary_axis(far).bound_between(far, 999.9, 1000.1) < 1.0
}

test "a piece's bound allows for a bulge in the errors" {
  // The roots are too far off to matter. The piece is furthest from 0 in its middle, at 2.
  family = family_of(with_roots(reals([1e30; 4])), [1e-30, 1e90, 0.0, 0.0, 0.0])
  bound = edge_of(disk_at(1.0, 0.0, 1.0), family).bound_between(family, -0.1, 0.1)
  expect 0.97 * 1e30 / 8.0 < bound < 1e30 / 8.0
}

test "a piece with no end allows for roots that lie toward it" {
  // The margin is (y - 2) / (0.25 y), which grows from 2 to 4.
  family = family_of(with_roots([Complex { re: 0.0, im: 2.0 }]), [0.25, 0.0])
  expect 1.999 < imaginary_axis(family).bound_between(family, 4.0, F64.infinity()) < 2.0
}
