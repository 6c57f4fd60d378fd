// Checks that what's said with errors is true of the family's members.

import math { tau }
import polyroots { Complex, Errors, Region, headroom_complex, solve_complex }
import random
import ./checks { bounds, expect_true_of, is_in }
import ./counting { count_in_disk }
import ./samples { disk_at, grid_roots, on_circle, reals, with_roots }

test "a member with known roots, at the very end of each error, is never left out" (seed: u32) {
  var rng = random.new(seed)
  known = grid_roots(edit rng, rng.between(1, 8), reach: 4, step: 0.25)

  // Each of these moves a coefficient by exactly 5 units, with no rounding.
  moves = [(0.0, 0.0), (5.0, 0.0), (-5.0, 0.0), (3.0, 4.0), (-4.0, 3.0), (0.0, -5.0)]
  unit = F64(1).ldexp(-[3, 3, 4, 6, 10, 20, 40][rng.below(7)])
  member = with_roots(known)
  offsets = member.map(_ => {
    (re, im) = moves[if rng.chance(0.3) { 0 } else { rng.below(6) }]
    Complex { re, im } * unit
  })

  given = List.filled_by(member.size, k => member[k] + offsets[k])
  errors = Errors.absolute(offsets.map(offset => offset.abs()))
  roots = solve_complex(given, 1e-9, errors) catch e {
    expect e == :uncertain_degree and given[0].abs() <= offsets[0].abs()
    return
  }

  expect_true_of(roots, known)
  for region in Region.all {
    expect headroom_complex(given, errors, region) < 1.0 or known.all(root => is_in(root, region))
  }
}

test "a member with known roots is never left out of a fraction's family, at any scale" (
  seed: u32,
) {
  var rng = random.new(seed)
  scale = F64(1).ldexp([0, 0, -120, 120][rng.below(4)])
  known = grid_roots(edit rng, rng.between(1, 8), reach: 4, step: scale / 4.0)

  // Each coefficient of the member is the given one times 1 + share or 1 - share, and then all of
  // them are divided by 1 - share^2, which moves no root.
  share = F64(1).ldexp(-rng.between(1, 24))
  given =
    with_roots(known).map(number => number * (1.0 + if rng.chance(0.5) { share } else { -share }))
  expect_true_of(solve_complex(given, 1e-9, :fraction(share)), known)
  for region in Region.all {
    expect headroom_complex(given, :fraction(share), region) < 1.0
      or known.all(root => is_in(root, region))
  }
}

test "a comb filter's clusters hold its members' roots, whether or not they merge" {
  set_time_limit(120s)
  (delay, error) = (100, each(1e-9, 0.01, 0.3, 0.499))
  errors = Errors.absolute(List.filled(delay, 0.0) + [error])
  roots = polyroots.solve([1.0] + List.filled(delay - 1, 0.0) + [-0.5], 1e-9, errors)
  expect roots.clusters.size == delay or error > 0.3
  for turns in [0.0, 0.3, 0.5] {
    gain = on_circle(turns) * error + Complex { re: 0.5 }
    known = List.filled_by(delay, k => {
      on_circle((gain.im.atan2(gain.re) / tau + F64(k)) / F64(delay)) * gain.abs().pow(0.01)
    })

    expect_true_of(roots, known)
  }
}

test "any numbers and errors at all give an answer or a reason" (
  terms: List<(Complex, F64)>,
  share: F64?,
) {
  coefficients = terms.map(term => term.0)
  errors: Errors = if share is some(size) {
    :fraction(size.abs())
  } else {
    :absolute(terms.map(term => term.1.abs()))
  }

  for region in Region.all {
    expect (headroom_complex(coefficients, errors, region) catch _ { 0.0 }) >= 0.0
  }

  roots = solve_complex(coefficients, 0.0, errors) catch _ { return }
  expect roots.clusters.all(cluster => cluster.center.is_finite() and cluster.radius >= 0.0)
}

test "a quadratic's disks hold its members' roots even at the ends of the range" (seed: u32) {
  var rng = random.new(seed)
  sizes = [5e-324, 1e-310, 1e-160, 1.0, 1e160, 5e307]
  units = List.filled_by(3, _ => F64(1).ldexp(sizes[rng.below(6)].frexp().1 - 1))
  given = units.map(unit => unit * [-2.0, 2.0][rng.below(2)])
  member = reals(List.filled_by(3, k => given[k] + units[k] * F64(rng.between(-1, 1))))
  errors = if rng.chance(0.5) { Errors.fraction(0.5) } else { :absolute(units) }
  roots = polyroots.solve(given, 0.0, errors) catch e {
    expect e == :root_too_large
    expect count_in_disk(reals(given), disk_at(0.0, 0.0, F64.max_value())) != 2
    return
  }

  for cluster in roots.clusters {
    if cluster.radius == F64.infinity() { continue }

    held = count_in_disk(member, bounds(cluster))
    expect held == cluster.count
  }
}
