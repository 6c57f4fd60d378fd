// Checks the answers for filters, whose hundreds of roots crowd on or beside the unit circle.

import math { pi, tau }
import polyroots { Complex, Disk, Verdict }
import random
import ./checks { bounds }
import ./enclosures { Enclosure, enclose_roots }
import ./exact { Exact, product }
import ./samples { combs, random_complex, reals }

// A filter takes about half a second to check, so each test draws only this many for each case.
const seeds = 4

const unit_circle = Disk { center: Complex { re: 0.0 }, radius: 1.0 }

// An enclosure that's on neither side has a root on the circle, or too near for any disk to tell.
fn best_verdict(known: [Enclosure]) -> Verdict {
  if known.all(root => root.is_inside(unit_circle)) {
    :yes
  } else if known.any(root => root.is_outside(unit_circle)) {
    :no
  } else {
    :undecided
  }
}

// Checks the clusters and the verdict at several tolerances, and returns the last verdict.
fn checked_verdict(coefficients: [Complex], known: [Enclosure]) -> Verdict {
  best = best_verdict(known)
  var verdict: Verdict = :undecided
  for tolerance in [10.0, 1e-2, 1e-8, 0.0] {
    roots = polyroots.solve_complex(coefficients, tolerance)
    expect roots.degree == known.size
    expect roots.meets_tolerance or tolerance < 1e-2
    for cluster in roots.clusters {
      held = known.filter(root => cluster.disks.any(disk => root.is_inside(disk)))
      expect held.size == cluster.count and held.all(root => root.is_inside(bounds(cluster)))
    }

    verdict = roots.inside_unit_circle()
    expect verdict == best or verdict == :undecided
  }

  verdict
}

// The same for a product of factors, which have to multiply out with no rounding.
fn checked_cascade(factors: [List<Complex>]) -> Verdict {
  var exact: List<Exact> = [Exact.real(1.0)]
  for factor in factors { exact = product(exact, factor.map(number => Exact(number))) }

  expect exact.all(number => number.minus(Exact(number.rounded())).is_zero())
  checked_verdict(exact.map(number => number.rounded()), factors.flat_map(enclose_roots))
}

test "a comb filter is stable just if its gain is under 1" {
  set_time_limit(120s)
  var rng = random.new(each(0..seeds))
  (excess, expected) = each((-1e-10, Verdict.yes), (0.0, :undecided), (1e-10, :no))
  direction =
    [Complex { re: 1.0 }, Complex { re: -1.0 }, Complex { re: 0.0, im: 1.0 }][rng.below(3)]
  expect checked_cascade([combs(rng.between(100, 200), direction * (1.0 + excess), 1)]) == expected
}

test "a gain that's one rounding from 1 gets no wrong verdict" {
  set_time_limit(120s)
  _ = checked_cascade([combs(500, Complex { re: F64(1).nextafter(each(0.0, 2.0)) }, 1)])
}

test "two combs put pairs of roots beside the circle, or on each side of it" {
  set_time_limit(120s)
  var rng = random.new(each(0..seeds))
  (delay, gap) = (rng.between(50, 150), F64(1).ldexp(-rng.between(10, 26)))
  is_stable = each(true, false)
  gains = reals([1.0 - gap, if is_stable { 1.0 - 2.0 * gap } else { 1.0 + gap }])
  factors = gains.map(gain => combs(delay, gain, 1))
  expect checked_cascade(factors) == if is_stable { :yes } else { :no }
}

test "moving averages in a row have multiple roots on the circle" {
  set_time_limit(120s)
  var rng = random.new(each(0..seeds))
  average = reals(List.filled(rng.between(50, 80), 1.0))
  expect checked_cascade(List.filled(rng.between(2, 5), average)) == :undecided
}

test "a windowed low-pass filter has roots on the circle, and pairs around it" {
  set_time_limit(120s)
  var rng = random.new(each(0..seeds))
  (degree, cutoff) = (2 * rng.between(50, 100) + 1, 0.1 + 0.8 * rng.float())
  taps = List.filled_by(degree + 1, k => {
    time = (F64(k) - F64(degree) / 2.0).abs()
    (pi * cutoff * time).sin() / time * (0.54 + 0.46 * (tau * time / F64(degree)).cos())
  })

  expect checked_cascade([reals(taps)]) == :no
}

// Its roots are all inside if each reflection is under 1 in size, and all on the circle if the last
// is exactly 1. Many are very near the circle either way.
fn lattice(reflections: [Complex]) -> List<Complex> {
  var coefficients = reals([1.0])
  for reflection in reflections {
    padded = coefficients + reals([0.0])
    coefficients = List.filled_by(padded.size, k => {
      mirrored = padded[padded.size - 1 - k]
      padded[k] + reflection * Complex { re: mirrored.re, im: -mirrored.im }
    })
  }

  coefficients
}

test "a lattice filter is stable just if its reflections are all under 1" {
  set_time_limit(120s)
  var rng = random.new(each(0..seeds))
  (last, expected) = each((0.99, Verdict.yes), (1.0, :undecided), (1.01, :no))
  reflections = List.filled_by(rng.between(100, 200), _ => random_complex(edit rng, 0) * 0.15)
  expect checked_cascade([lattice(reflections + reals([last]))]) == expected
}
