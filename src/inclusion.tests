import math { tau }
import random { Rng }
import ./complex { Complex }
import ./horner { evaluate }
import ../tests/exact { Exact, contains, value_at }
import ../tests/samples { random_complex, reals, with_roots }

fn disks_for(coefficients: [Complex], guesses: [Complex]) -> List<Disk> {
  disks_around(coefficients.map(number => Scaled(number)), guesses.map(number => Scaled(number)))
}

test "a line's disk reaches just to its root" {
  disk = disks_for(reals([2.0, -6.0]), reals([3.5]))[0]
  expect disk.center == Complex { re: 3.5 } and 0.5 <= disk.radius < 0.5 + 1e-13
}

test "the disks hold every root, however poor the guesses are" (seed: u32) {
  var rng = random.new(seed)
  roots = List.filled_by(1 + rng.below(6), _ => {
    Complex { re: F64(rng.between(1, 4)), im: F64(rng.between(-2, 2)) }
  })

  miss = [1e-12, 1e-3, 1.0, 1e100][rng.below(4)]
  disks = disks_for(with_roots(roots), roots.map(root => root + random_complex(edit rng, 3) * miss))
  for root in roots {
    expect disks.any(disk => contains(disk, Disk { center: root, radius: 0.0 }))
  }
}

test "guesses that coincide get infinite disks" {
  disks = disks_for(with_roots(reals([1.0, 1.0, 5.0])), reals([1.0, 1.0, 5.0]))
  expect disks.map(disk => disk.radius.is_finite()) == [false, false, true]
}

test "a product of many distances stays in range" {
  // For z^n - 1 and guesses on a circle of radius r, each correction is (r - r^(1-n)) / n.
  (degree, radius) = (600, 1.01)
  coefficients = reals([1.0]) + List.filled(degree - 1, Complex { re: 0.0 }) + reals([-1.0])
  guesses = List.filled_by(degree, k => {
    angle = tau * F64(k) / F64(degree)
    Complex { re: angle.cos(), im: angle.sin() } * radius
  })

  expected = radius - radius.powi(1 - degree)
  expect disks_for(coefficients, guesses).all(disk => disk.radius.is_near(expected, 1e-9))
}

// A disk is usually far larger than it has to be, so it would still hold its root if an allowance
// for rounding were missing. The tests below check what the theorem needs instead, with no slack.

data Trial { coefficients: List<Complex>, guesses: List<Scaled> }

fn Trial.scaled_coefficients(self) -> List<Scaled> { @coefficients.map(number => Scaled(number)) }

// Returns the top and the bottom of the fraction W_index.
fn Trial.exact_correction(self, index: Size) -> (Exact, Exact) {
  guess = Exact.of_scaled(@guesses[index])
  var bottom = Exact(@coefficients[0])
  for at, other in @guesses {
    if at != index { bottom = bottom.times(guess.minus(Exact.of_scaled(other))) }
  }

  (value_at(@coefficients.map(number => Exact(number)), guess), bottom)
}

fn Trial.is_bound_true(self, index: Size) -> Bool {
  scaled = @scaled_coefficients()
  (size, exponent) = correction_bound(scaled[0], @guesses, index, evaluate(scaled, @guesses[index]))
  if size == F64.infinity() { return @guesses.count(guess => guess == @guesses[index]) > 1 }

  (top, bottom) = @exact_correction(index)
  top.compare_abs(Exact.real(size).shifted(Int(exponent)).times(bottom)) <= 0
}

// A disk uses a share of |W| / radius, and together they may use at most 1.
fn Trial.do_shares_fit(self) -> Bool {
  one = Exact.real(1.0)
  var used = Exact.real(0.0)
  for index, disk in disks_around(@scaled_coefficients(), @guesses) {
    if disk.radius == F64.infinity() { continue }

    // The theorem's disk is around the guess itself, which the center may only be near.
    moved = Exact(disk.center).minus(Exact.of_scaled(@guesses[index])).abs_ratio(one)
    radius = Exact.real(disk.radius).minus(moved)
    if radius.re.sign() <= 0 { return false }

    (top, bottom) = @exact_correction(index)
    used = used.plus(top.abs_ratio(bottom.times(radius)))
  }

  used.compare_abs(one) <= 0
}

fn expect_theorem_applies(trial: Trial) {
  for index in 0..trial.guesses.size { expect trial.is_bound_true(index) }
  expect trial.do_shares_fit()
}

fn random_guesses(edit rng: Rng, count: Size, spread: Int, exponent: F64 = 0.0) -> List<Scaled> {
  List.filled_by(count, _ => Scaled(random_complex(edit rng, spread), exponent))
}

test "the disks are as large as the theorem needs, for numbers of any size" (seed: u32) {
  var rng = random.new(seed)
  (degree, spread) = (rng.between(1, 12), [0, 3, 30, 300][rng.below(4)])
  coefficients = List.filled_by(degree + 1, _ => random_complex(edit rng, spread))
  expect_theorem_applies(Trial { coefficients, guesses: random_guesses(edit rng, degree, spread) })
}

test "the disks are large enough beside a multiple root, where values are just noise" (seed: u32) {
  var rng = random.new(seed)
  root = Complex { re: F64(rng.between(1, 4)), im: F64(rng.between(-3, 3)) }
  roots = List.filled(rng.between(3, 10), root)
  guesses = roots.map(_ => Scaled(root + random_complex(edit rng, 0) * 1e-8))
  expect_theorem_applies(Trial { coefficients: with_roots(roots), guesses })
}

test "the disks are large enough where their centers and radii underflow" (seed: u32) {
  var rng = random.new(seed)

  // The root is a few times the smallest F64, and so is the guess.
  coefficients = [random_complex(edit rng, 0) * 1e300, random_complex(edit rng, 3) * 1e-23]
  expect_theorem_applies(Trial { coefficients, guesses: random_guesses(edit rng, 1, 3, -1072.0) })
}

test "a correction's bound holds when hundreds of distances all round up" {
  // Each of these guesses is just too small to change 1 when it's subtracted.
  tiny = List.filled_by(400, k => 5.5e-17 - 1e-22 * F64(k))
  trial = Trial {
    coefficients: reals([1.0] + List.filled(400, 0.0) + [1.0]),
    guesses: reals([1.0] + tiny).map(number => Scaled(number)),
  }

  expect trial.is_bound_true(0)
}
