import math { tau }
import random
import ./complex { Complex }
import ../tests/exact { contains }
import ../tests/samples { random_complex, reals, with_roots }

fn disks_for(coefficients: [Complex], guesses: [Complex]) -> List<Disk> {
  disks_around(coefficients.map(number => Scaled(number)), guesses.map(number => Scaled(number)))
}

test "a line's disk reaches just to its root" {
  disk = disks_for(reals([2.0, -6.0]), reals([3.5]))[0]
  expect disk.center == Complex { re: 3.5 } and 0.5 <= disk.radius < 0.5 + 1e-13
}

test "the disks hold every root, however poor the guesses are" (seed: u32) {
  var rng = random.new(seed)
  roots = List.filled_by(1 + rng.below(6), _ => {
    Complex { re: F64(rng.between(1, 4)), im: F64(rng.between(-2, 2)) }
  })

  miss = [1e-12, 1e-3, 1.0, 1e100][rng.below(4)]
  disks = disks_for(with_roots(roots), roots.map(root => root + random_complex(edit rng, 3) * miss))
  for root in roots {
    expect disks.any(disk => contains(disk, Disk { center: root, radius: 0.0 }))
  }
}

test "guesses that coincide get infinite disks" {
  disks = disks_for(with_roots(reals([1.0, 1.0, 5.0])), reals([1.0, 1.0, 5.0]))
  expect disks.map(disk => disk.radius.is_finite()) == [false, false, true]
}

test "a product of many distances stays in range" {
  // For z^n - 1 and guesses on a circle of radius r, each correction is (r - r^(1-n)) / n.
  (degree, radius) = (600, 1.01)
  coefficients = reals([1.0]) + List.filled(degree - 1, Complex { re: 0.0 }) + reals([-1.0])
  guesses = List.filled_by(degree, k => {
    angle = tau * F64(k) / F64(degree)
    Complex { re: angle.cos(), im: angle.sin() } * radius
  })

  expected = radius - radius.powi(1 - degree)
  expect disks_for(coefficients, guesses).all(disk => disk.radius.is_near(expected, 1e-9))
}
