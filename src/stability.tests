import random
import ./clusters { clusters_of }
import ./complex { Complex }
import ../tests/exact { Exact, compare_distance }
import ../tests/samples { disk_at, random_complex }

test side {
  disk_at(-1.0, 9.0, 0.5), :left_half_plane             => :inside
  disk_at(-1.0, 9.0, 1.0), :left_half_plane             => :crossing
  disk_at(1.0, 9.0, 1.5), :left_half_plane              => :crossing
  disk_at(1.0, 9.0, 1.0), :left_half_plane              => :outside
  disk_at(0.0, 0.0, 0.0), :left_half_plane              => :outside
  disk_at(-1.0, 0.0, F64.infinity()), :left_half_plane  => :crossing
  disk_at(0.0, 0.0, 0.0), :unit_circle                  => :inside
  disk_at(0.9999999999999999, 0.0, 1e-16), :unit_circle => :inside
  disk_at(0.0, -0.75, 0.25), :unit_circle               => :crossing
  disk_at(0.0, 0.0, 5.0), :unit_circle                  => :crossing
  disk_at(1.0, 0.0, 5e-324), :unit_circle               => :crossing
  disk_at(1.0000000000000002, 0.0, 1e-16), :unit_circle => :outside
  disk_at(1.0, 1e-160, 4.9e-321), :unit_circle          => :outside
  disk_at(1.0, 1e-160, 5.1e-321), :unit_circle          => :crossing
  disk_at(0.0, 1.25, 0.25), :unit_circle                => :outside
  disk_at(1e308, 1e308, 1.4e308), :unit_circle          => :outside
  disk_at(1e308, 1e308, 1.5e308), :unit_circle          => :crossing
  disk_at(9.0, 0.0, F64.infinity()), :unit_circle       => :crossing
}

test "a disk within a rounding of the unit circle is put on the right side" (seed: u32) {
  var rng = random.new(seed)
  center = random_complex(edit rng, 1)
  radius = (center.abs() - 1.0).abs()
  (origin, one) = (Complex { re: 0.0 }, Exact.real(1.0))
  expected: Side = if compare_distance(center, origin, one.minus(Exact.real(radius))) < 0 {
    :inside
  } else if compare_distance(center, origin, one.plus(Exact.real(radius))) >= 0 {
    :outside
  } else {
    :crossing
  }

  expect side(Disk { center, radius }, :unit_circle) == expected
}

fn verdict_on(disks: [Disk]) -> Verdict { verdict(clusters_of(disks), :left_half_plane) }

test "a crossing disk leaves the answer undecided only if the answer depends on it" {
  (left, crossing) = (disk_at(-9.0, 0.0, 1.0), disk_at(0.5, 0.0, 1.0))
  expect verdict_on([]) == :yes and verdict_on([left]) == :yes
  expect verdict_on([left, crossing]) == :undecided
  expect verdict_on([left, crossing, disk_at(9.0, 0.0, 1.0)]) == :no

  // This disk is on the right, but its root may be in the crossing one that it overlaps.
  expect verdict_on([left, crossing, disk_at(2.0, 0.0, 1.0)]) == :undecided
}
