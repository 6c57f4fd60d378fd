// Bounds a family's margin all along a circle or the imaginary axis.
//
// Each piece of the curve gets a bound, from how near it comes to the guesses and from the margin
// at its ends. The piece with the lowest is cut in two, again and again. The pieces always cover
// the curve, so that bound is true whenever the cutting stops.

import math { pi }
import ./complex { Complex }
import ./disk { Disk, rounded_down, rounded_up }
import ./family { Family, is_gap }

// A bound that's this share of a margin that's been seen isn't worth more work.
pub const closeness = 0.95

// A split takes time in proportion to the degree. So this allows about two seconds in all up to
// degree 1,000, and after that a time that grows with the square of the degree, as solving does.
pub fn max_splits(degree: Size) -> Int { max(80_000_000 / (degree + 20), 80 * degree) }

// Places are measured from `origin`, so that even a tiny circle has distinct points.
pub type Curve {
  shape: Shape,
  origin: Complex,
  // Where each guess is.
  offsets: List<Complex>,
  // No point of the curve is nearer than this to each guess.
  clearances: List<F64>,
  // The parts of the curve that these disks surround are left out.
  covers: List<Disk>,
} where clearances.size == offsets.size

type Shape = circle(F64) | imaginary_axis

// A place is an angle on a circle, and an imaginary part on the axis.
data Mark { place: F64, margin: F64 }

type Piece { from: Mark, to: Mark, margin: F64 }
  claim 0.0 <= @margin < F64.infinity()

pub fn edge_of(disk: Disk, family: Family, covers: [Disk] = []) -> Curve {
  offsets = family.centers.map(center => center - disk.center)
  Curve {
    shape: :circle(disk.radius),
    origin: disk.center,
    clearances: offsets.map(offset => {
      distance = offset.quick_abs()
      max(rounded_down(distance) - disk.radius, rounded_down(disk.radius) - distance)
    }),
    offsets,
    covers: covers.map(cover => Disk { ..cover, center: cover.center - disk.center }),
  }
}

pub fn imaginary_axis(family: Family) -> Curve {
  Curve {
    shape: :imaginary_axis,
    origin: Complex { re: 0.0 },
    offsets: family.centers,
    clearances: family.centers.map(center => rounded_down(center.re.abs())),
    covers: [],
  }
}

// Returns a number that's less than the margin at every point of the curve, or else 0. It goes on
// until the splits are used up, or `is_settled` accepts that number and the lowest margin that's
// been seen at a single point.
pub fn Curve.least_margin(
  self,
  family: Family,
  edit splits_left: Size,
  is_settled: pure fn(F64, F64) -> Bool,
) -> F64 {
  require @offsets.size == family.centers.size

  claim 0.0 <= result < F64.infinity()

  ends = @first_ends().map(place => @mark(family, place))
  var pieces = Heap<Piece>(), lowest_seen = F64.infinity()
  for at in 1..ends.size {
    pieces.push(@piece(family, ends[at - 1], ends[at]), is_lower)
  }

  loop {
    decreases splits_left

    worst = pieces.pop(is_lower) else panic("the pieces cover the curve")
    place = worst.middle()
    if splits_left == 0 or not worst.from.place < place < worst.to.place { return worst.margin }

    splits_left -= 1
    middle = @mark(family, place)
    if not @is_covered(@patch(place, place)) { lowest_seen = min(lowest_seen, middle.margin) }
    if is_settled(worst.margin, lowest_seen) { return worst.margin }

    pieces.push(@piece(family, worst.from, middle), is_lower)
    pieces.push(@piece(family, middle, worst.to), is_lower)
  }
}

fn is_lower(a: Piece, b: Piece) -> Bool { a.margin < b.margin }

fn Curve.first_ends(self) -> List<F64> {
  if @shape is :circle(_) { return [-pi, pi] }

  far = 2.0 * rounded_up(@offsets.map(offset => offset.abs()).max() else 0.0)
  [-F64.infinity(), -far, far, F64.infinity()]
}

// A piece with no end is cut at twice its distance from 0.
fn Piece.middle(self) -> F64 {
  if @to.place == F64.infinity() { return 2.0 * @from.place }
  if @from.place == -F64.infinity() { return 2.0 * @to.place }
  @from.place / 2.0 + @to.place / 2.0
}

fn Curve.mark(self, family: Family, place: F64) -> Mark {
  require @offsets.size == family.centers.size

  patch = @patch(place, place)
  Mark { place, margin: family.margin(@gaps(patch), @reach(patch)) }
}

fn Curve.piece(self, family: Family, from: Mark, to: Mark) -> Piece {
  require @offsets.size == family.centers.size

  if not (from.place.is_finite() and to.place.is_finite()) {
    return Piece { from, to, margin: margin_beyond(family, min(from.place.abs(), to.place.abs())) }
  }

  patch = @patch(from.place, to.place)
  if @is_covered(patch) { return Piece { from, to, margin: F64.max_value() } }

  gaps = @gaps(patch)
  turn = if @shape is :circle(_) { to.place - from.place } else { 0.0 }
  loss = sag(patch.radius, turn, gaps, @gap_to_zero(patch))
  if loss < 0.5 {
    // The ends' margins have paid for poor guesses already, so this is no use if that's much.
    trust = family.trust(gaps)
    margin = rounded_down(min(from.margin, to.margin) * (1.0 - loss) * trust)
    if trust > 0.99 and 0.0 < margin < F64.infinity() { return Piece { from, to, margin } }
  }

  // This takes every guess at its nearest at once, so it needs far shorter pieces if there are
  // many.
  Piece { from, to, margin: family.margin(gaps, @reach(patch)) }
}

// Bounds how far log(|g(z)| / E(|z|)) can fall below its lower end, along a piece that's at most
// twice `half` long and turns through an angle.
//
// Go along it as t goes from 0 to 1. If a point is never nearer than `gap`, the logarithm of the
// distance to it has a second derivative of at most u (u + turn) in size, where u is the length
// over the gap. So it stays within an eighth of that of a straight line. The logarithm of E is a
// convex function of log |z|, with a slope of at most the degree. So it costs no more than a
// second guess at 0 for each root.
fn sag(half: F64, turn: F64, gaps: [F64], gap_to_zero: F64) -> F64 {
  if not (is_gap(gap_to_zero) and gaps.all(is_gap)) { return F64.infinity() }

  // A little more than a half covers the rounding.
  0.51 * (gaps.sum(gap => bend(half / gap, turn)) + F64(gaps.size) * bend(half / gap_to_zero, turn))
}

inline fn bend(ratio: F64, turn: F64) -> F64 { ratio * (ratio + turn / 2.0) }

fn Curve.is_covered(self, patch: Disk) -> Bool { @covers.any(cover => cover.surrounds(patch)) }

// These return how far from 0 the part of the curve that's in a disk can go, and how near.

fn Curve.reach(self, patch: Disk) -> F64 {
  reach = (@origin + patch.center).abs() + patch.radius
  rounded_up(if @shape is :circle(radius) { min(reach, @origin.abs() + radius) } else { reach })
}

fn Curve.gap_to_zero(self, patch: Disk) -> F64 {
  rounded_down((@origin + patch.center).abs()) - patch.radius
}

// Returns how near the part of the curve that's in a disk can come to each guess.
simd fn Curve.gaps(self, patch: Disk) -> List<F64> {
  claim result.size == @offsets.size

  var gaps = copy @clearances
  for at, offset in @offsets {
    gap = rounded_down((patch.center - offset).quick_abs()) - patch.radius
    gaps[at] = if gap > gaps[at] { gap } else { gaps[at] }
  }

  gaps
}

// Returns a disk that contains a piece.
fn Curve.patch(self, from: F64, to: F64) -> Disk {
  middle = from / 2.0 + to / 2.0
  half = max(middle - from, to - middle)
  match @shape {
    :imaginary_axis => Disk { center: Complex { re: 0.0, im: middle }, radius: rounded_up(half) }
    // The epsilons cover the rounding of pi, of this center, and of offsets that are near it.
    :circle(radius) => Disk {
      center: Complex { re: middle.cos(), im: middle.sin() } * radius,
      radius: rounded_up(radius * (half + 4.0 * F64.epsilon())),
    }
  }
}

// Bounds the margin at every point that's at least this far from 0. Once all the guesses are nearer
// than that, each gap grows by a larger factor than the distance does. So the gaps' product grows
// by a larger one than the errors' sum, and the bound at this distance holds further out too.
fn margin_beyond(family: Family, distance: F64) -> F64 {
  family.margin(family.centers.map(center => rounded_down(distance) - center.abs()), distance)
}
