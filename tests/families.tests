// Checks that what's said with errors is true of the family's members.

import math { tau }
import polyroots { Complex, Errors, Region, headroom_complex, solve_complex }
import random { Rng }
import ./checks { bounds, expect_true_of, is_in }
import ./counting { count_in_disk, count_in_left_half_plane }
import ./samples { combs, disk_at, grid_roots, reals, with_roots }

test "a member with known roots, at the very end of each error, is never left out" (seed: u32) {
  var rng = random.new(seed)
  known = grid_roots(edit rng, rng.between(1, 8), reach: 4, step: 0.25)

  // Each of these moves a coefficient by exactly 5 units, with no rounding.
  moves = [(0.0, 0.0), (5.0, 0.0), (-5.0, 0.0), (3.0, 4.0), (-4.0, 3.0), (0.0, -5.0)]
  unit = F64(1).ldexp(-[3, 3, 4, 6, 10, 20, 40][rng.below(7)])
  member = with_roots(known)
  offsets = member.map(_ => {
    (re, im) = moves[if rng.chance(0.3) { 0 } else { rng.below(6) }]
    Complex { re, im } * unit
  })

  given = List.filled_by(member.size, k => member[k] + offsets[k])
  errors = Errors.absolute(offsets.map(offset => offset.abs()))
  roots = solve_complex(given, 1e-9, errors) catch e {
    expect e == :uncertain_degree and given[0].abs() <= offsets[0].abs()
    return
  }

  expect_true_of(roots, known)
  for region in Region.all {
    expect headroom_complex(given, errors, region) < 1.0 or known.all(root => is_in(root, region))
  }
}

test "the same for a fraction, at any scale" (seed: u32) {
  var rng = random.new(seed)
  scale = F64(1).ldexp([0, 0, -120, 120][rng.below(4)])
  known = grid_roots(edit rng, rng.between(1, 8), reach: 4, step: scale / 4.0)

  // Each coefficient of the member is the given one times 1 + share or 1 - share, and then all of
  // them are divided by 1 - share^2, which moves no root.
  share = F64(1).ldexp(-rng.between(1, 24))
  given =
    with_roots(known).map(number => number * (1.0 + if rng.chance(0.5) { share } else { -share }))
  expect_true_of(solve_complex(given, 1e-9, :fraction(share)), known)
  for region in Region.all {
    expect headroom_complex(given, :fraction(share), region) < 1.0
      or known.all(root => is_in(root, region))
  }
}

fn on_circle(turns: F64) -> Complex { Complex { re: (tau * turns).cos(), im: (tau * turns).sin() } }

test "a comb filter's clusters hold its members' roots, whether or not they merge" {
  set_time_limit(120s)
  (delay, error) = (100, each(1e-9, 0.01, 0.3, 0.499))
  errors = Errors.absolute(List.filled(delay, 0.0) + [error])
  roots = polyroots.solve([1.0] + List.filled(delay - 1, 0.0) + [-0.5], 1e-9, errors)
  expect roots.clusters.size == delay or error > 0.3
  for turns in [0.0, 0.3, 0.5] {
    gain = on_circle(turns) * error + Complex { re: 0.5 }
    known = List.filled_by(delay, k => {
      on_circle((gain.im.atan2(gain.re) / tau + F64(k)) / F64(delay)) * gain.abs().pow(0.01)
    })

    expect_true_of(roots, known)
  }
}

// Scans the boundary for the least factor at which a point of it is a root of some member. Returns
// that and the point. No root is within an eighth of the boundary, so little is missed.
fn scanned_limit(known: [Complex], errors: [F64], region: Region) -> (F64, Complex) {
  var limit = F64.infinity(), worst = Complex { re: 0.0 }
  for step in 0..1000 {
    around = on_circle((F64(step) + 0.5) / 1000.0)
    point = if region == :unit_circle {
      around
    } else {
      Complex { re: 0.0, im: around.im / (1.0 + around.re) }
    }

    var size = 1.0, error = 0.0
    for root in known { size *= (point - root).abs() }
    for term in errors { error = error * point.abs() + term }
    if size / error < limit { (limit, worst) = (size / error, point) }
  }

  (limit, worst)
}

fn stable_roots(edit rng: Rng, count: Int, region: Region) -> List<Complex> {
  grid_roots(edit rng, count, reach: 8, step: 0.125).map(root => {
    if region == :left_half_plane { return Complex { ..root, re: min(root.re, -0.125) } }
    if root.abs() <= 0.875 { root } else { Complex { re: -0.875 } }
  })
}

fn random_errors(edit rng: Rng, count: Size) -> List<F64> {
  needed = rng.below(count)
  List.filled_by(count, k => {
    if k == needed or rng.chance(0.6) {
      (1.0 + rng.float()).ldexp(-rng.between(2, 12))
    } else {
      0.0
    }
  })
}

test "up to degree 12, the headroom is under the true limit and near it" (seed: u32) {
  var rng = random.new(seed)
  region = Region.all[rng.below(2)]
  known = stable_roots(edit rng, rng.between(1, 12), region)
  errors = random_errors(edit rng, known.size + 1)
  (limit, _) = scanned_limit(known, errors, region)

  // The scan stops short of infinity, where the first coefficient may set the limit.
  least = if region == :left_half_plane { min(limit, 1.0 / errors[0]) } else { limit }
  expect 0.8 * least < headroom_complex(with_roots(known), :absolute(errors), region) < least
}

test "at the headroom, even the member that's pushed hardest at the weakest point is stable" (
  seed: u32,
) {
  var rng = random.new(seed)
  region = Region.all[rng.below(2)]
  known = stable_roots(edit rng, rng.between(1, 4), region)
  (given, errors) = (with_roots(known), random_errors(edit rng, known.size + 1))
  factor = headroom_complex(given, :absolute(errors), region) * (1.0 - 1e-12)

  // Each term's error points straight against the polynomial's value.
  (_, point) = scanned_limit(known, errors, region)
  var push = Complex { re: -1.0 }, member = copy given
  for root in known { push = push * (point - root) / (point - root).abs() }
  for k in reverse 0..member.size {
    member[k] += push * (factor * errors[k])
    push = push * Complex { re: point.re, im: -point.im } / point.abs()
  }

  inside = match region {
    :unit_circle => count_in_disk(member, disk_at(0.0, 0.0, 1.0))
    :left_half_plane => count_in_left_half_plane(member)
  }

  expect inside == known.size
}

test "a yes has a headroom from 1 to its limit, however often the roots repeat" (seed: u32) {
  set_time_limit(120s)
  var rng = random.new(seed)
  (region, count) = (Region.all[rng.below(2)], rng.between(1, 42))
  delay = if region == :unit_circle { rng.between(1, 2) } else { 1 }
  turn = if region == :unit_circle and rng.chance(0.5) {
    Complex { re: 0.0, im: 1.0 }
  } else {
    Complex { re: -1.0 }
  }

  // The coefficients are exact. On the boundary, a comb is at least this share of its terms' sizes.
  least = (if region == :unit_circle { 1.0 / 3.0 } else { F64(0.5).sqrt() }).powi(count)
  given = combs(delay, turn * 0.5, count)
  share = least * [0.99, 0.97, 0.5, 1e-3, 1e-9, 1e-20][rng.below(6)]
  roots = solve_complex(given, [0.0, 1e-9, 10.0][rng.below(3)], :fraction(share))
  answer = if region == :unit_circle {
    roots.inside_unit_circle()
  } else {
    roots.in_left_half_plane()
  }

  factor = headroom_complex(given, :fraction(share), region)
  expect factor < least / share and (factor >= 1.0 or answer != :yes)
}

test "any numbers at all give an answer or a reason" (terms: List<(Complex, F64)>, share: F64?) {
  coefficients = terms.map(term => term.0)
  errors: Errors = if share is some(size) {
    :fraction(size.abs())
  } else {
    :absolute(terms.map(term => term.1.abs()))
  }

  for region in Region.all {
    expect (headroom_complex(coefficients, errors, region) catch _ { 0.0 }) >= 0.0
  }

  roots = solve_complex(coefficients, 0.0, errors) catch _ { return }
  expect roots.clusters.all(cluster => cluster.center.is_finite() and cluster.radius >= 0.0)
}

test "a quadratic's disks hold its members' roots even at the ends of the range" (seed: u32) {
  var rng = random.new(seed)
  sizes = [5e-324, 1e-310, 1e-160, 1.0, 1e160, 5e307]
  units = List.filled_by(3, _ => F64(1).ldexp(sizes[rng.below(6)].frexp().1 - 1))
  given = units.map(unit => unit * [-2.0, 2.0][rng.below(2)])
  member = reals(List.filled_by(3, k => given[k] + units[k] * F64(rng.between(-1, 1))))
  errors = if rng.chance(0.5) { Errors.fraction(0.5) } else { :absolute(units) }
  roots = polyroots.solve(given, 0.0, errors) catch e {
    expect e == :root_too_large
    expect count_in_disk(reals(given), disk_at(0.0, 0.0, F64.max_value())) != 2
    return
  }

  for cluster in roots.clusters {
    if cluster.radius == F64.infinity() { continue }

    held = count_in_disk(member, bounds(cluster))
    expect held == cluster.count
  }
}
