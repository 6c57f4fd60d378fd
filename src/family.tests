import random
import ../tests/exact { Exact, value_at }
import ../tests/samples { family_of, random_complex, reals, with_roots }

fn Family.margin_at(self, point: Complex) -> F64 {
  @margin(@centers.map(center => (point - center).abs()), point.abs())
}

test "with good guesses, the margin is the factor at which a point becomes a root" {
  // At 2, (z + 1)^2 is 9 and the errors add up to 0.5 * 4 + 0.25.
  family = family_of(reals([1.0, 2.0, 1.0]), [0.5, 0.0, 0.25])
  expect 4.0 - 1e-12 < family.margin_at(Complex { re: 2.0 }) < 4.0
  expect family.margin_at(Complex { re: -1.0 }) == 0.0
}

test "a zero at the end is a root that errors can move" {
  family = family_of(reals([1.0, -1.0, 0.0, 0.0]), [0.0, 0.0, 0.0, 0.5])
  expect family.centers == reals([1.0, 0.0, 0.0])
  expect 8.0 - 1e-12 < family.margin_at(Complex { re: 2.0 }) < 8.0
}

test "poor guesses lower the margin" {
  // The root is at 1 and the guess at 2, so as far as the guess shows, the root may be at 3.
  scaled = reals([1.0, -1.0, 2.0]).map(number => Scaled(number))
  family = Family(scaled[..2], scaled[2..], 0, reals([0.0, 1.0]).map(error => Scaled(error)))
  expect 2.0 - 1e-12 < family.margin_at(Complex { re: 5.0 }) < 2.0
  expect family.margin_at(Complex { re: 3.0 }) == 0.0
}

test "a margin that's out of range is rounded down, and so is one for a place that is" {
  expect family_of(reals([1e300]), [1e-300]).margin([], 1.0) == F64.max_value()
  expect family_of(reals([7e-24]), [1e300]).margin([], 1.0) == 0.0

  line = family_of(reals([1.0, 1.0]), [0.0, 1.0])
  expect line.margin([each(-1.0, F64.infinity(), F64.nan())], 1.0) == 0.0
  expect line.margin([1.0], each(F64.max_value(), F64.infinity(), F64.nan())) <= 1.0
}

test "the margin is just under its formula's exact value, for numbers of any size" (seed: u32) {
  var rng = random.new(seed)
  (degree, spread) = (rng.between(0, 30), [0, 3, 30, 300][rng.below(4)])
  errors = List.filled_by(degree + 1, at => {
    if at < degree and rng.chance(0.3) { 0.0 } else { random_complex(edit rng, spread).abs() }
  })

  leading = random_complex(edit rng, spread)
  gaps = List.filled_by(degree, _ => random_complex(edit rng, spread).abs())
  reach = random_complex(edit rng, spread).abs()
  family = Family {
    ..family_of([leading] + reals(List.filled(degree, 0.0)), errors),
    corrections: gaps.map(gap => gap * rng.float() / F64(degree + 1)),
  }

  // This multiplies out the gaps, less the terms in which a correction stands in for one gap.
  var product = Exact(leading), top = product
  for at, gap in gaps {
    top = top.times(Exact.real(gap)).minus(product.times(Exact.real(family.corrections[at])))
    product = product.times(Exact.real(gap))
  }

  bottom = value_at(errors.map(error => Exact.real(error)), Exact.real(reach))
  margin = family.margin(gaps, reach)
  expect Exact.real(margin).times(bottom).compare_abs(top) < 0
  if margin < F64.max_value() {
    more = max(margin, F64.smallest_normal()) * (1.0 + 1e-11)
    expect Exact.real(more).times(bottom).compare_abs(top) > 0
  }
}

test "the margin holds when hundreds of errors are each lost in the rounding" {
  errors = [1.0] + List.filled(600, 1.1e-16)
  family = family_of(with_roots(reals(List.filled(600, 0.0))), errors)
  expect family.margin(List.filled(600, 1.0), 1.0) < 1.0 - 600.0 * 1.1e-16
}

test "at the root bound, the least first term outweighs the largest of the rest" (seed: u32) {
  var rng = random.new(seed)
  spread = [0, 3, 100][rng.below(3)]
  sizes = List.filled_by(rng.between(2, 12), _ => random_complex(edit rng, spread).abs())
  fraction = [1e-9, 0.5, 1.0 - 1e-14][rng.below(3)]
  errors = sizes.map(size => size * fraction)
  zero_count = rng.below(sizes.size)
  given = sizes[..sizes.size - zero_count] + List.filled(zero_count, 0.0)

  worst = List.filled_by(sizes.size, k => {
    Exact.real(if k == 0 { given[k] } else { -given[k] }).minus(Exact.real(errors[k]))
  })

  expect value_at(worst, Exact.real(family_of(reals(given), errors).root_bound)).re.sign() > 0
}

test "there's no root bound if the first coefficient is within a rounding of being lost" {
  expect family_of(reals([1.0, 2.0]), [F64(1).nextafter(0.0), 0.0]).root_bound == F64.infinity()
}
