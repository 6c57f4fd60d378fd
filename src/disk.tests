import random
import ../tests/exact { contains, share_a_point }
import ../tests/samples { disk_at, random_complex }

test "disks that touch overlap, and disks with a gap don't" {
  scale = each(1.0, 1e-300, 1e300)
  a = disk_at(0.0, 0.0, 2.0 * scale)
  expect a.overlaps(disk_at(3.0 * scale, 4.0 * scale, 3.0 * scale))
  expect not a.overlaps(disk_at(3.0 * scale, 4.0 * scale, 2.999999999999 * scale))
}

test "overlaps at the ends of the range" {
  far = F64.max_value()
  expect not disk_at(far, 0.0, 1.0).overlaps(disk_at(-far, 0.0, 1.0))
  expect disk_at(far, 0.0, far).overlaps(disk_at(-far, 0.0, far))
  expect disk_at(far, far, F64.infinity()).overlaps(disk_at(-far, -far, 0.0))
  expect disk_at(0.0, 0.0, 0.0).overlaps(disk_at(0.0, 0.0, 0.0))
}

test "rounding never hides an overlap, or makes one up" (seed: u32) {
  var rng = random.new(seed)
  scale = [1.0, 1e-320, 1e-200, 1e300][rng.below(4)]
  (here, there) = (random_complex(edit rng, 2) * scale, random_complex(edit rng, 2) * scale)

  // These are within a rounding of touching, on one side or the other.
  distance = (here - there).abs()
  a = Disk { center: here, radius: distance * rng.float() }
  b = Disk { center: there, radius: distance - a.radius }
  expect a.overlaps(b) == share_a_point(a, b)
}

test "disks that are as small as the gaps between F64s overlap just when they touch" {
  (gap, place) = (F64.epsilon(), each(1.0, -1.5))
  a = disk_at(place, place, gap * each(0.0, 0.5, 0.99, 2.5))
  b = disk_at(place + gap * F64(each(0..6)), place + gap * each(0.0, 4.0), gap * each(0.5, 2.5))
  expect a.overlaps(b) == share_a_point(a, b) and b.overlaps(a) == share_a_point(a, b)
}

test "an enclosing disk contains every disk" (seed: u32) {
  var rng = random.new(seed)
  scale = [1.0, 1e-320, 1e-200, 4e307][rng.below(4)]
  disks = List.filled_by(1 + rng.below(5), _ => {
    Disk { center: random_complex(edit rng, 2) * scale, radius: rng.float() * scale }
  })

  expect disks.all(disk => contains(enclosing(disks), disk))
}

test "an enclosing disk is no larger than it has to be for one disk or two alike" {
  point = disk_at(0.0, 0.0, 0.0)
  expect enclosing([point, point]) == point

  pair = enclosing([disk_at(1.0, 5.0, 1.0), disk_at(3.0, 5.0, 1.0)])
  expect pair.center == Complex { re: 2.0, im: 5.0 } and pair.radius.is_near(2.0, 1e-14)
}

test "a disk and its mirror image fit in one on the axis, with little to spare" (seed: u32) {
  var rng = random.new(seed)
  scale = [1.0, 1e-320, 1e-200, 1e280][rng.below(4)]
  (center, radius) = (random_complex(edit rng, [0, 60][rng.below(2)]) * scale, rng.float() * scale)
  both = Disk { center, radius }.with_mirror_image()

  expect both.center == Complex { re: center.re }
  expect contains(both, Disk { center, radius })
  expect contains(both, disk_at(center.re, -center.im, radius))
  expect both.radius <= (radius + center.im.abs()) * (1.0 + 1e-14) + 1e-322
}

test "a disk that's on the axis is its own mirror image" {
  disk = disk_at(1.0, each(0.0, -0.0), 0.5)
  expect disk.with_mirror_image() == disk and disk.with_mirror_image().center.im.bits() == 0
}
