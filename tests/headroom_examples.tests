// Examples of the headroom, whose true limits are known.

import math { pi }
import polyroots { Complex, Errors, Region, headroom, headroom_complex }
import ./samples { combs, reals, with_roots }

fn is_just_under(found: F64, limit: F64) -> Bool { 0.9 * limit <= found < limit }

test "an integrator that's typed in decimals has next to no headroom" {
  expect 0.0 <= headroom([1.0, -1.9, 0.9], :fraction(1e-15), :unit_circle) < 0.03
}

test "a line's headroom is its root's distance from the boundary, in errors" {
  errors = Errors.absolute([0.0, 0.25])
  expect is_just_under(headroom([1.0, -0.5], errors, :unit_circle), 2.0)
  expect headroom([1.0, -0.5], errors, :left_half_plane) == 0.0

  coefficients = [Complex { re: 1.0 }, Complex { re: 1.0, im: 2.0 }]
  expect is_just_under(headroom_complex(coefficients, errors, :left_half_plane), 4.0)
  expect headroom_complex(coefficients, errors, :unit_circle) == 0.0
}

test "with no errors, the headroom is infinite if the polynomial is shown to be stable" {
  errors = each(Errors.absolute([0.0, 0.0]), :fraction(0.0))
  expect headroom([1.0, -0.5], errors, :unit_circle) == F64.infinity()
  expect headroom([1.0, -0.5], errors, :left_half_plane) == 0.0
  expect headroom([1.0, -1.0], errors, :unit_circle) == 0.0
}

test "with no errors, a constant's headroom is infinite, and a root that's too large gives none" {
  region = each(Region.all)
  expect headroom([0.0, 7.0], :fraction(0.0), region) == F64.infinity()
  expect headroom([1e-300, 1e300], :fraction(0.0), region) == 0.0
}

test "with no errors, only a yes at a tolerance of 0 counts" {
  filter = combs(1, Complex { re: -0.5 }, 36)
  expect polyroots.solve_complex(filter, 1e-9).inside_unit_circle() == :yes
  expect polyroots.solve_complex(filter, 0.0).inside_unit_circle() == :undecided
  expect headroom_complex(filter, :fraction(0.0), :unit_circle) == 0.0
}

test "a critically damped loop can stand errors of nearly a half" {
  expect is_just_under(headroom([1.0, 2.0, 1.0], :fraction(0.01), :left_half_plane), 50.0)
}

test "a repeated root's headroom is nearly the limit, at any scale" {
  // |iy + 1| / (y + 1) is least at y = 1.
  (count, size) = (each(1..=12), each(1.0, F64(1).ldexp(80), F64(1).ldexp(-80)))
  coefficients = with_roots(reals(List.filled(count, -size)))
  limit = 2.0 * F64(0.5).sqrt().powi(count)
  expect is_just_under(headroom_complex(coefficients, :fraction(0.5), :left_half_plane), limit)
}

test "the headroom can show a family to be stable where its disks can't" {
  (loop_gains, errors) = ([1.0, 2.0, 1.0], Errors.fraction(0.3))
  expect polyroots.solve(loop_gains, 1e-9, errors).in_left_half_plane() == :undecided
  expect headroom(loop_gains, errors, :left_half_plane) >= 1.0
}

test "a family that gets a yes for the circle has a headroom of at least 1 there" {
  (delay, count, limit) = each((6, 20, 286.8), (4, 21, 95.6))
  (filter, errors) = (combs(delay, Complex { re: 0.5 }, count), Errors.fraction(1e-12))
  expect polyroots.solve_complex(filter, 1e-9, errors).inside_unit_circle() == :yes
  expect 1.0 <= headroom_complex(filter, errors, :unit_circle) < limit
  expect headroom_complex(filter, errors, :left_half_plane) == 0.0
}

test "a family that gets a yes for the half-plane has a headroom of at least 1 there" {
  (loop_gains, errors) = (combs(1, Complex { re: -0.5 }, 40), Errors.fraction(1e-20))
  expect polyroots.solve_complex(loop_gains, 1e-9, errors).in_left_half_plane() == :yes
  expect headroom_complex(loop_gains, errors, :left_half_plane) >= 1.0
}

test "a constant that's only just larger than its error gets a yes, and a headroom of 1" {
  (constant, errors) = ([Complex { re: 1e17, im: 8.13 }], Errors.absolute([1e17]))
  expect polyroots.solve_complex(constant, 1e-9, errors).inside_unit_circle() == :yes
  expect headroom_complex(constant, errors, each(Region.all)) == 1.0
}

test "a zero root keeps the headroom that a yes for the circle gives" {
  filter = reals([0.0]) + combs(6, Complex { re: 0.5 }, 20) + reals([0.0])
  roots = polyroots.solve_complex(filter, 1e-9, :fraction(1e-12))
  expect roots.degree == 121 and roots.zero_count == 1 and roots.inside_unit_circle() == :yes
  expect 1.0 <= headroom_complex(filter, :fraction(1e-12), :unit_circle) < 286.8
}

test "a zero root takes away a yes for the half-plane, and its headroom" {
  (loop_gains, errors) = (combs(1, Complex { re: -0.5 }, 40), Errors.fraction(1e-20))
  expect polyroots.solve_complex(loop_gains, 1e-9, errors).in_left_half_plane() == :yes

  with_zero = loop_gains + reals([0.0])
  expect polyroots.solve_complex(with_zero, 1e-9, errors).in_left_half_plane() == :no
  expect headroom_complex(with_zero, errors, :left_half_plane) == 0.0
}

test "combs in a row get no headroom that they don't have" {
  (filter, errors) = (combs(6, Complex { re: 0.5 }, 20), Errors.fraction(1e-9))
  expect polyroots.solve_complex(filter, 1e-9, errors).inside_unit_circle() == :undecided
  expect headroom_complex(filter, errors, :unit_circle) < 0.2868

  unstable = combs(6, Complex { re: each(1.0, 2.0) }, 20)
  expect headroom_complex(unstable, :fraction(1e-12), :unit_circle) == 0.0
}

test "a lowpass filter has headroom at 12 bits, and too little at 4" {
  filter = [1.0, -2.369513, 2.313988, -1.054665, 0.187379]
  fine = Errors.absolute([0.0] + List.filled(4, F64(1).ldexp(-13)))
  expect 73.4 < headroom(filter, fine, :unit_circle) < 146.96

  coarse = Errors.absolute([0.0] + List.filled(4, F64(1).ldexp(-5)))
  expect 0.287 < headroom(filter, coarse, :unit_circle) < 0.5741
}

test "zeros at the ends" {
  expect is_just_under(headroom([0.0, 1.0, 0.5, 0.0], :fraction(0.01), :unit_circle), 100.0 / 3.0)
  expect is_just_under(headroom([1.0, 0.0, 0.0], :absolute([0.0, 0.25, 0.25]), :unit_circle), 2.0)

  errors = each(Errors.fraction(0.0), :fraction(0.01), :absolute([0.0, 0.0, 0.001]))
  expect headroom([1.0, 0.5, 0.0], errors, :left_half_plane) == 0.0
}

test "the headroom ends before the first coefficient can be 0" {
  region = each(Region.all)
  expect is_just_under(headroom([3.0], :absolute([1.0]), region), 3.0)

  // Past that, a root comes back from infinity on the right.
  expect is_just_under(headroom([1.0, 2.0], :absolute([0.125, 0.0]), :left_half_plane), 8.0)
}

test "a resonance is found however sharp it is, and wherever" {
  (damping, frequency) = (each(1e-3, 1e-11), each(1.0, 1e-100, 1e100))
  coefficients = [1.0, 2.0 * damping * frequency, frequency * frequency]
  expect is_just_under(headroom(coefficients, :fraction(0.5), :left_half_plane), 2.0 * damping)

  angle = each(0.0, -1.0, pi)
  line = with_roots([Complex { re: angle.cos(), im: angle.sin() } * (1.0 - damping)])
  found = headroom_complex(line, :absolute([0.0, 1.0]), :unit_circle)
  expect is_just_under(found, 1.0001 * damping)
}

test "roots may be hundreds of orders of magnitude apart" {
  // The limit is nearly that of a single root, which is the square root of a half.
  found = headroom([1.0, 1e250, 1.0], :fraction(0.5), :left_half_plane)
  expect is_just_under(found, F64(2).sqrt())
}

test "a headroom that's out of range is rounded down, and a root that's too large gives none" {
  expect headroom([1e300, 1.0], :absolute([0.0, 1e-300]), :unit_circle) < F64.infinity()
  expect headroom([1e300, 1.0], :absolute([0.0, 1e-300]), :unit_circle) > 1e308
  expect headroom([1e-300, 0.0], :absolute([0.0, 1e300]), :unit_circle) == 0.0
  expect headroom([1e-300, 1e300], :fraction(0.01), each(Region.all)) == 0.0
}

test "the headroom is refused just as solving is" {
  region = each(Region.all)
  expect headroom([1.0, F64.nan()], :absolute([-1.0]), region) fails :not_finite(1)
  expect headroom([1.0, 2.0], :absolute([-1.0]), region) fails :wrong_error_count
  expect headroom([1.0, 2.0], :absolute([5.0, -1.0]), region) fails :bad_error(1)
  expect headroom([1.0, 2.0], :fraction(each(-0.01, F64.infinity())), region) fails :bad_fraction
  expect headroom([0.0, 0.0], :fraction(0.1), region) fails :zero_polynomial
  expect headroom([0.0, 1.0, 2.0], :absolute([0.1, 0.0, 0.0]), region) fails :uncertain_degree
  expect headroom([1.0, 2.0], :absolute([1.0, 0.0]), region) fails :uncertain_degree
  expect headroom([1.0, 2.0], :fraction(1.0), region) fails :uncertain_degree
  expect headroom([0.0, 0.0], :absolute([0.0, 0.1]), region) fails :uncertain_degree
}
