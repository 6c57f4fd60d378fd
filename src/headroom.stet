// Works out by what factor a polynomial's errors could be multiplied, with every member stable.

part of polyroots

import ./curves { closeness, edge_of, imaginary_axis, max_splits }
import ./widening { could_disks_be_inside }

// Its claims are on `headroom_complex`.
fn find_headroom(coefficients: [Complex], errors: Errors, region: Region) -> F64 fails Problem {
  input = checked_input(coefficients, errors)
  is_stable = is_shown_stable_without_errors(coefficients, region)
  family = input.family() else return if is_stable { F64.infinity() } else { 0.0 }

  // The family's disks can show it to be stable where the disks without errors are too wide, and
  // where the bound along the boundary falls short. They're slow, so they're asked last.
  if is_stable {
    factor = least_margin_on_boundary(family, region)
    if factor < 1.0 and is_shown_stable_with_errors(family, input.zero_count, region) {
      1.0
    } else {
      factor
    }
  } else if is_shown_stable_with_errors(family, input.zero_count, region) {
    max(least_margin_on_boundary(family, region), 1.0)
  } else {
    0.0
  }
}

// Whether solving just the given polynomial, at a tolerance of 0, would give a yes.
fn is_shown_stable_without_errors(coefficients: [Complex], region: Region) -> Bool {
  claim if solve_complex(coefficients, 0.0) returns roots {
    result == are_inside(all_disks(roots.clusters), region)
  } else {
    not result
  }

  // The input has been checked, so this only fails if a root is too large.
  roots = solve_complex(coefficients, tolerance: 0.0) catch _ { return false }
  verdict(roots.clusters, region) == :yes
}

// Whether solving with the errors would give a yes.
fn is_shown_stable_with_errors(family: Family, zero_count: Size, region: Region) -> Bool {
  claim result == are_family_disks_inside(family, zero_count, region)

  could_disks_be_inside(family, region)
    and solve_with_errors(family, zero_count, 0.0) is some(roots)
    and verdict(roots.clusters, region) == :yes
}

// The caller has to show that the given polynomial is stable, or else this isn't a headroom.
//
// Multiply the errors by anything less than the least margin on the region's boundary. By
// family.stet, no member then has a root on the boundary. The margin also keeps the first
// coefficient from reaching 0: on the axis that's where it tends far out, and on the circle all the
// guesses are inside. So every member can be reached from the given polynomial with no root leaving
// the region.
fn least_margin_on_boundary(family: Family, region: Region) -> F64 {
  claim 0.0 <= result < F64.infinity()

  boundary = match region {
    :unit_circle => edge_of(Disk { center: Complex { re: 0.0 }, radius: 1.0 }, family)
    :left_half_plane => imaginary_axis(family)
  }

  var splits_left: Size = max_splits(family.centers.size)
  boundary.least_margin(family, edit splits_left, (bound, seen) => bound >= closeness * seen)
}
