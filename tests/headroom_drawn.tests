// Checks the headroom of drawn polynomials against its true limit.

import polyroots { Complex, Region, headroom_complex, solve_complex }
import random { Rng }
import ./counting { count_in_disk, count_in_left_half_plane }
import ./samples { combs, disk_at, grid_roots, on_circle, with_roots }

// Scans the boundary for the least factor at which a point of it is a root of some member. Returns
// that and the point. No root is within an eighth of the boundary, so little is missed.
fn scanned_limit(known: [Complex], errors: [F64], region: Region) -> (F64, Complex) {
  var limit = F64.infinity(), worst = Complex { re: 0.0 }
  for step in 0..1000 {
    around = on_circle((F64(step) + 0.5) / 1000.0)
    point = if region == :unit_circle {
      around
    } else {
      Complex { re: 0.0, im: around.im / (1.0 + around.re) }
    }

    var size = 1.0, error = 0.0
    for root in known { size *= (point - root).abs() }
    for term in errors { error = error * point.abs() + term }
    if size / error < limit { (limit, worst) = (size / error, point) }
  }

  (limit, worst)
}

fn stable_roots(edit rng: Rng, count: Int, region: Region) -> List<Complex> {
  grid_roots(edit rng, count, reach: 8, step: 0.125).map(root => {
    if region == :left_half_plane { return Complex { ..root, re: min(root.re, -0.125) } }
    if root.abs() <= 0.875 { root } else { Complex { re: -0.875 } }
  })
}

fn random_errors(edit rng: Rng, count: Size) -> List<F64> {
  needed = rng.below(count)
  List.filled_by(count, k => {
    if k == needed or rng.chance(0.6) {
      (1.0 + rng.float()).ldexp(-rng.between(2, 12))
    } else {
      0.0
    }
  })
}

test "up to degree 12, the headroom is under the true limit and near it" (seed: u32) {
  var rng = random.new(seed)
  region = Region.all[rng.below(2)]
  known = stable_roots(edit rng, rng.between(1, 12), region)
  errors = random_errors(edit rng, known.size + 1)
  (limit, _) = scanned_limit(known, errors, region)

  // The scan stops short of infinity, where the first coefficient may set the limit.
  least = if region == :left_half_plane { min(limit, 1.0 / errors[0]) } else { limit }
  expect 0.8 * least < headroom_complex(with_roots(known), :absolute(errors), region) < least
}

test "at the headroom, even the member that's pushed hardest at the weakest point is stable" (
  seed: u32,
) {
  var rng = random.new(seed)
  region = Region.all[rng.below(2)]
  known = stable_roots(edit rng, rng.between(1, 4), region)
  (given, errors) = (with_roots(known), random_errors(edit rng, known.size + 1))
  factor = headroom_complex(given, :absolute(errors), region) * (1.0 - 1e-12)

  // Each term's error points straight against the polynomial's value.
  (_, point) = scanned_limit(known, errors, region)
  var push = Complex { re: -1.0 }, member = copy given
  for root in known { push = push * (point - root) / (point - root).abs() }
  for k in reverse 0..member.size {
    member[k] += push * (factor * errors[k])
    push = push * Complex { re: point.re, im: -point.im } / point.abs()
  }

  inside = match region {
    :unit_circle => count_in_disk(member, disk_at(0.0, 0.0, 1.0))
    :left_half_plane => count_in_left_half_plane(member)
  }

  expect inside == known.size
}

test "a yes has a headroom from 1 to its limit, however often the roots repeat" (seed: u32) {
  set_time_limit(120s)
  var rng = random.new(seed)
  (region, count) = (Region.all[rng.below(2)], rng.between(1, 42))
  delay = if region == :unit_circle { rng.between(1, 2) } else { 1 }
  turn = if region == :unit_circle and rng.chance(0.5) {
    Complex { re: 0.0, im: 1.0 }
  } else {
    Complex { re: -1.0 }
  }

  // The coefficients are exact. On the boundary, a comb is at least this share of its terms' sizes.
  least = (if region == :unit_circle { 1.0 / 3.0 } else { F64(0.5).sqrt() }).powi(count)
  given = combs(delay, turn * 0.5, count)
  share = least * [0.99, 0.97, 0.5, 1e-3, 1e-9, 1e-20][rng.below(6)]
  roots = solve_complex(given, [0.0, 1e-9, 10.0][rng.below(3)], :fraction(share))
  answer = if region == :unit_circle {
    roots.inside_unit_circle()
  } else {
    roots.in_left_half_plane()
  }

  factor = headroom_complex(given, :fraction(share), region)
  expect factor < least / share and (factor >= 1.0 or answer != :yes)
}
