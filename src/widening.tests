import math { tau }
import random
import ./clusters { clusters_of }
import ../tests/exact { Exact, value_at }
import ../tests/samples { family_of, random_complex, reals, with_roots }

fn widest(disks: [Disk]) -> F64 { disks.map(disk => disk.radius).max() else panic("no disks") }

test "a root that's repeated m times gets a disk just over the error's m-th root" {
  (count, center) = (each(1..=12), each(0.0, -1.0))
  errors = List.filled(count, 0.0) + [F64(0.125).powi(count)]
  disks = disks_for(family_of(with_roots(reals(List.filled(count, center))), errors))
  expect disks.size == count and 0.12 < widest(disks) < 0.16
}

test "a simple root's disk doesn't grow with the degree" {
  // The roots of z^100 - 1 can move by a hundredth of the constant's error.
  coefficients = reals([1.0] + List.filled(99, 0.0) + [-1.0])
  disks = disks_for(family_of(coefficients, List.filled(100, 0.0) + [1e-4]))
  expect disks.all(disk => 1e-6 < disk.radius < 1.05e-6)
}

test "roots that can change places stay in a chain of small disks" {
  // The roots can be anywhere in a ring, since the errors add up to 2 on the circle.
  coefficients = reals([1.0] + List.filled(39, 0.0) + [-1.0])
  disks = disks_for(family_of(coefficients, [0.0] + List.filled(40, 0.06)))
  expect clusters_of(disks).size == 1 and widest(disks) < 0.2
}

test "a disk can grow far beyond its first estimate" {
  // The constant's error moves the roots by 1e-150, but the other moves one by 0.25.
  disks = disks_for(family_of(reals([1.0, 0.0, 0.0]), [0.0, 0.25, 1e-300]))
  expect 0.25 < widest(disks) < 0.51
}

test "a disk that would be wider than the root bound gives way to that" {
  family = family_of(reals([1.0] + List.filled(29, 0.0) + [-1.0]), [0.999] + List.filled(30, 0.0))
  expect disks_for(family) == one_cluster(family) and family.root_bound < 3.0
}

test "no member has a root on the outline of the disks" (seed: u32) {
  var rng = random.new(seed)
  spread = [0, 2, 30][rng.below(3)]
  coefficients = List.filled_by(rng.between(2, 6), _ => random_complex(edit rng, spread))
  scale = [1e-20, 1e-3, 0.1, 0.9][rng.below(4)]
  errors = coefficients.map(number => number.abs() * scale * rng.float())
  disks = disks_for(family_of(coefficients, errors))
  for disk in disks {
    for k in 0..12 {
      angle = tau * (F64(k) + rng.float()) / 12.0
      step = Complex { re: angle.cos(), im: angle.sin() } * disk.radius
      point = Exact(disk.center).plus(Exact(step))
      is_covered = disks.any(other => {
        other != disk and point.minus(Exact(other.center)).compare_abs(Exact.real(other.radius)) < 0
      })

      error = value_at(errors.map(size => Exact.real(size)), point.abs_ratio(Exact.real(1.0)))
      expect is_covered
        or value_at(coefficients.map(number => Exact(number)), point).compare_abs(error) > 0
    }
  }
}
