// Starting guesses for the roots, on circles that the coefficients' sizes suggest.
//
// Plot the logarithm of each coefficient's size against its position, and take the upper convex
// hull, which is called the Newton polygon. An edge that's m wide means that about m roots have the
// size at which the terms at its two ends balance.

import math { tau }
import ./complex { Complex }
import ./scaled { Scaled }

// Guesses that mirror each other in the real axis would stay that way for a real polynomial, and
// could never settle on two real roots. So every circle is turned by this many radians.
const tilt = 0.7

// No multiple of this is a rational part of a turn, so circles of one size never share a guess.
const golden_angle = 2.399963229728653

data Corner { position: Size, height: F64 }

// Returns one guess for each root. The first and last coefficients aren't 0.
pub fn starting_guesses(coefficients: [Scaled]) -> List<Scaled> {
  require not coefficients.is_empty()

  claim result.size == coefficients.size - 1

  corners = upper_hull(coefficients.map(coefficient => coefficient.log2_abs()))
  var guesses = List<Scaled>()
  for edge in 1..corners.size {
    invariant guesses.size == corners[edge - 1].position

    (left, right) = (corners[edge - 1], corners[edge])
    count = right.position - left.position
    log2_radius = slope(left, right)
    exponent = log2_radius.floor()
    for k in 0..count {
      angle = tilt + golden_angle * F64(left.position) + tau * F64(k) / F64(count)
      direction = Complex { re: angle.cos(), im: angle.sin() }
      guesses.push(Scaled(direction * (log2_radius - exponent).exp2(), exponent))
    }
  }

  guesses
}

// A coefficient of 0 has a height of minus infinity, so any later one removes it.
fn upper_hull(heights: [F64]) -> List<Corner> {
  require not heights.is_empty()

  claim spans(result, heights.size)

  var corners = List<Corner>()
  for position, height in heights {
    invariant if position == 0 { corners.is_empty() } else { spans(corners, position) }

    next = Corner { position, height }
    while corners is [.., before, last] and slope(before, last) <= slope(before, next) {
      _ = corners.pop()
    }

    corners.push(next)
  }

  corners
}

fn slope(left: Corner, right: Corner) -> F64 {
  (right.height - left.height) / F64(right.position - left.position)
}

// The corners go from left to right, and from the first position to the last.
spec fn spans(corners: [Corner], size: Int) -> Bool {
  corners.size > 0
    and corners[0].position == 0
    and corners[corners.size - 1].position == size - 1
    and every j in 0..corners.size {
      every i in 0..j { corners[i].position < corners[j].position }
    }
}
