// Finds every complex root of a polynomial, with a disk of uncertainty around each.
//
//     roots = polyroots.solve([1.0, -1.2, 0.72], tolerance: 1e-9)  // z^2 - 1.2z + 0.72
//     for cluster in roots.clusters { Console.print("{cluster.count} near {cluster.center}") }
//
// The disks allow for every rounding in this package. The coefficients are taken to be exact,
// unless they come with errors, as in `errors: :fraction(0.01)`. Then the answer is true of their
// whole family, which is every polynomial whose coefficients are within those errors.
//
// This file has what the package offers, and its claims are what it promises. src/input.stet checks
// the input, src/solving.stet finds the roots, and src/headroom.stet works out the headroom.

pub module

must only panic explicitly

part src/solving, src/headroom

import ./src/clusters { all_disks, are_apart }
import ./src/complex
import ./src/conjugates { are_real, is_each_yes_earned, reports_real_roots }
import ./src/disk
import ./src/errors
import ./src/geometry { is_origin }
import ./src/input { checked_input, has_shape, is_exact, is_size, refusal }
import ./src/problems
import ./src/stability { are_inside, follows_from, verdict }
import ./src/verdicts

pub type Complex = complex.Complex

// A center and a radius in the complex plane.
pub type Disk = disk.Disk

// One root, or several that couldn't be separated, with their disks and whether they're real.
pub type Cluster = clusters.Cluster

// How far the coefficients may be off, as `:absolute(sizes)` or `:fraction(share)`.
pub type Errors = errors.Errors

// Where stable roots are, which is `:unit_circle` or `:left_half_plane`.
pub type Region = stability.Region

// `:yes`, `:no` or `:undecided`.
pub type Verdict = verdicts.Verdict

// Why a call failed.
pub type Problem = problems.Problem

pub type Roots {
  pub readonly degree: Size,
  // How many roots are exactly 0. They're in the clusters too, as disks with a radius of 0.
  pub readonly zero_count: Size,
  // From left to right, by the leftmost center of their disks.
  pub readonly clusters: List<Cluster>,
  // If this is false, some cluster is wider than was asked for. It still holds its roots.
  pub readonly meets_tolerance: Bool,
}
  claim @clusters.sum(cluster => cluster.count) == @degree
  claim are_apart(@clusters)
  claim all_disks(@clusters).count(is_origin) >= @zero_count
  claim is_each_yes_earned(@clusters)

// Whether every root is strictly inside the unit circle, as a stable digital filter's poles are.
pub fn Roots.inside_unit_circle(self) -> Verdict {
  claim follows_from(result, @clusters, :unit_circle)

  verdict(@clusters, :unit_circle)
}

// Whether every root has a negative real part, as a stable continuous system's poles do.
pub fn Roots.in_left_half_plane(self) -> Verdict {
  claim if @zero_count > 0 {
    result == :no
  } else {
    follows_from(result, @clusters, :left_half_plane)
  }

  // A zero root is known exactly, so it settles this even if it shares a cluster.
  if @zero_count > 0 { :no } else { verdict(@clusters, :left_half_plane) }
}

// Finds the roots of a polynomial with real coefficients. See `solve_complex`.
pub fn solve(coefficients: [F64], tolerance: F64, errors: Errors = :fraction(0.0)) -> Roots
    fails Problem {
  spec as_complex = coefficients.map(re => Complex { re })

  claim if succeeds {
    has_shape(as_complex, errors, result.degree, result.zero_count)
      and reports_tolerance(result, tolerance)
  }

  claim if succeeds { reports_real_roots(result.clusters, is_exact(errors)) }

  claim if not 0.0 <= tolerance < F64.infinity() {
    fails :bad_tolerance
  } else if refusal(as_complex, errors) is some(problem) {
    fails problem
  } else {
    succeeds or fails :root_too_large
  }

  claim terminates

  solve_complex(coefficients.map(re => Complex { re }), tolerance, errors)
}

// Finds the roots of a polynomial, whose coefficients go from the highest power down to the
// constant. Zeros at the front don't count toward the degree, as far as their errors are 0 too.
//
// The roots are refined until each cluster's radius is at most `tolerance * center.abs()`, or can't
// be made smaller. So a tolerance of 0 refines them as far as they'll go. With errors, they
// always are, and the tolerance is only reported on. Centering a real root on the axis adds as much
// to its radius as the center moved, and that radius has to meet the tolerance.
pub fn solve_complex(
  coefficients: [Complex],
  tolerance: F64,
  errors: Errors = :fraction(0.0),
) -> Roots fails Problem {
  // The degree, the count of zero roots and `meets_tolerance` are right.
  claim if succeeds {
    has_shape(coefficients, errors, result.degree, result.zero_count)
      and reports_tolerance(result, tolerance)
  }

  // Real coefficients with no errors have their lone real roots marked. No others do.
  claim if succeeds {
    reports_real_roots(result.clusters, are_real(coefficients) and is_exact(errors))
  }

  // Bad input is refused, and other input only fails if a root is too large.
  claim if not 0.0 <= tolerance < F64.infinity() {
    fails :bad_tolerance
  } else if refusal(coefficients, errors) is some(problem) {
    fails problem
  } else {
    succeeds or fails :root_too_large
  }

  // If the errors are all 0, the result comes from code that never sees them.
  claim if succeeds and is_exact(errors) {
    terms =
      coefficients[coefficients.size - 1 - result.degree..coefficients.size - result.zero_count]
    solve_without_errors(terms, result.zero_count, tolerance) is some(roots)
      and identical(result, roots)
  }

  // Otherwise a yes comes from the family's disks, in which the tolerance has no say.
  claim if is_size(tolerance)
      and checked_input(coefficients, errors) returns input
      and input.family() is some(family) {
    every region: Region {
      (succeeds and are_inside(all_disks(result.clusters), region))
        == are_family_disks_inside(family, input.zero_count, region)
    }
  }

  claim terminates

  if not is_size(tolerance) { fail :bad_tolerance }
  input = checked_input(coefficients, errors)
  if input.family() is some(family) {
    return solve_with_errors(family, input.zero_count, tolerance) else fail :root_too_large
  }

  solve_without_errors(input.terms, input.zero_count, tolerance) else fail :root_too_large
}

// Returns the headroom of a polynomial with real coefficients. See `headroom_complex`.
pub fn headroom(coefficients: [F64], errors: Errors, region: Region) -> F64 fails Problem {
  spec as_complex = coefficients.map(re => Complex { re })

  claim if refusal(as_complex, errors) is some(problem) { fails problem } else { succeeds }
  claim if succeeds and not is_exact(errors) { 0.0 <= result < F64.infinity() }
  claim if succeeds and is_exact(errors) {
    result == if is_shown_stable_without_errors(as_complex, region) { F64.infinity() } else { 0.0 }
  }

  claim if succeeds {
    headroom_complex(as_complex, errors, region) returns same and same == result
  }

  claim terminates

  headroom_complex(coefficients.map(re => Complex { re }), errors, region)
}

// Returns a factor by which all the errors could be multiplied, with every root of every member
// still in the region. So 1 or more shows that the family is stable.
//
// If solving with these errors gives a yes, it's at least 1. It's 0 unless either that or solving
// without them, at a tolerance of 0, gives one. With a yes and no errors, it's infinite.
pub fn headroom_complex(coefficients: [Complex], errors: Errors, region: Region) -> F64
    fails Problem {
  claim if refusal(coefficients, errors) is some(problem) { fails problem } else { succeeds }
  claim if succeeds and not is_exact(errors) { 0.0 <= result < F64.infinity() }
  claim if succeeds and is_exact(errors) {
    result
      == if is_shown_stable_without_errors(coefficients, region) { F64.infinity() } else { 0.0 }
  }

  // Only a yes from solving, with the errors or without them, makes it positive.
  claim if succeeds and result > 0.0 and not is_shown_stable_without_errors(coefficients, region) {
    solve_complex(coefficients, 0.0, errors) returns roots
      and are_inside(all_disks(roots.clusters), region)
  }

  // It never contradicts a yes from solving with the same errors, at any tolerance.
  claim every tolerance: F64 {
    if solve_complex(coefficients, tolerance, errors) returns roots
        and roots.answer_for(region) == :yes {
      is_exact(errors) or (succeeds and result >= 1.0)
    }
  }

  claim terminates

  find_headroom(coefficients, errors, region)
}

// A tolerance is only missed if the clusters from a tolerance of 0, which refines as far as the
// package can, would miss it too.
pub proof fn only_misses_what_it_cannot_meet(
  coefficients: [Complex],
  tolerance: F64,
  errors: Errors,
) {
  require tolerance > 0.0

  claim if solve_complex(coefficients, tolerance, errors) returns roots
      and not roots.meets_tolerance
      and solve_complex(coefficients, 0.0, errors) returns finest {
    not are_within(finest.clusters, tolerance)
  }
}

// The claims above are written in these terms, and in those that are imported.

spec fn Roots.answer_for(self, region: Region) -> Verdict {
  match region {
    :unit_circle => @inside_unit_circle()
    :left_half_plane => @in_left_half_plane()
  }
}

// This says nothing if a center's distance from 0 overflows.
spec fn reports_tolerance(roots: Roots, tolerance: F64) -> Bool {
  (any cluster in roots.clusters { not cluster.center.abs().is_finite() })
    or roots.meets_tolerance == every cluster in roots.clusters {
      cluster.radius.is_finite() and cluster.radius <= tolerance * cluster.center.abs()
    }
}
