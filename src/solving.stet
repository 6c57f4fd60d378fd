// Finds the roots of input that's been checked, and decides how far to refine them.
//
// Each function that may return none does so if a root is too large for an F64.

part of polyroots

import ./aberth { refine }
import ./clusters { clusters_of, is_yes_only_for_zeros }
import ./conjugates { have_same_disks, mark_real_roots }
import ./family { Family }
import ./guesses { starting_guesses }
import ./inclusion { disks_around }
import ./scaled { Scaled }
import ./widening { disks_for }

// Solves `terms` times z^zero_count. It makes up to three attempts to meet the tolerance.
fn solve_without_errors(terms: [Complex], zero_count: Size, tolerance: F64) -> Roots? {
  require not terms.is_empty()

  claim if result is some(roots) { has_counts(roots, terms.size - 1, zero_count) }
  claim if result is some(roots) { reports_tolerance(roots, tolerance) }
  claim if result is some(roots) { reports_real_roots(roots.clusters, are_real(terms)) }
  claim if result is some(roots)
      and not roots.meets_tolerance
      and tolerance > 0.0
      and solve_at_zero_tolerance(terms, zero_count) is some(finest) {
    not are_within(finest.clusters, tolerance)
  }

  if tolerance == 0.0 { return solve_at_zero_tolerance(terms, zero_count) }

  scaled = terms.map(number => Scaled(number))
  var guesses = starting_guesses(scaled)

  // First, stop early to save time. A disk's radius is up to about twice the degree times its
  // guess's last step, so this is nearly always small enough.
  refine(scaled, edit guesses, small_step: tolerance / (4.0 * F64(scaled.size)))
  var near_miss: Roots? = none
  if roots_from_guesses(scaled, guesses, zero_count, tolerance) is some(found)
      and found.meets_tolerance {
    early = with_real_roots_marked(found, terms, tolerance)
    if early.meets_tolerance { return early }
    near_miss = early
  }

  // Second, go on as far as the arithmetic allows. A near miss only missed because centering a real
  // root widened its circle, and that mustn't turn an answer into a failure.
  refine(scaled, edit guesses, small_step: 0.0)
  resumed = match roots_from_guesses(scaled, guesses, zero_count, tolerance) {
    some(found) => with_real_roots_marked(found, terms, tolerance)
    none => try near_miss
  }

  if resumed.meets_tolerance { return resumed }

  // Third, start over and don't stop. Guesses that have stopped once stall in other places than
  // those that never did, and at a repeated root either may be the better.
  finest = solve_at_zero_tolerance(terms, zero_count) else return resumed
  restarted = Roots(take finest.clusters, finest.degree, zero_count, tolerance)
  if restarted.meets_tolerance { restarted } else { resumed }
}

// Refines new guesses as far as they'll go.
fn solve_at_zero_tolerance(terms: [Complex], zero_count: Size) -> Roots? {
  require not terms.is_empty()

  claim if result is some(roots) { has_counts(roots, terms.size - 1, zero_count) }
  claim if result is some(roots) { reports_tolerance(roots, 0.0) }
  claim if result is some(roots) { reports_real_roots(roots.clusters, are_real(terms)) }

  scaled = terms.map(number => Scaled(number))
  var guesses = starting_guesses(scaled)

  // A guess that ends up too large gets a second round, in which it may come back into range.
  for _ in 0..2 {
    refine(scaled, edit guesses, small_step: 0.0)
    if roots_from_guesses(scaled, guesses, zero_count, 0.0) is some(found) {
      return with_real_roots_marked(found, terms, 0.0)
    }
  }

  none
}

// Solves a family's members times z^zero_count. Its guesses are already as good as they'll get, so
// the tolerance is only reported on.
fn solve_with_errors(family: Family, zero_count: Size, tolerance: F64) -> Roots? {
  claim if result is some(roots) { has_counts(roots, family.centers.size, zero_count) }
  claim if result is some(roots) {
    reports_tolerance(roots, tolerance) and is_yes_only_for_zeros(roots.clusters)
  }

  claim every region: Region {
    (result is some(roots) and are_inside(all_disks(roots.clusters), region))
      == are_family_disks_inside(family, zero_count, region)
  }

  if family.centers.any(center => not center.is_finite()) { return none }
  roots_from_disks(disks_for(family), zero_count, tolerance)
}

// Puts a disk around each guess.
fn roots_from_guesses(
  scaled: [Scaled],
  guesses: [Scaled],
  zero_count: Size,
  tolerance: F64,
) -> Roots? {
  require scaled.size == guesses.size + 1

  claim if result is some(roots) { has_counts(roots, guesses.size, zero_count) }
  claim if result is some(roots) { reports_tolerance(roots, tolerance) }
  claim if result is some(roots) { is_yes_only_for_zeros(roots.clusters) }

  disks = disks_around(scaled, guesses)
  if disks.any(each => not each.center.is_finite()) { return none }
  roots_from_disks(disks, zero_count, tolerance)
}

// Adds a disk for each zero root, and groups them all into clusters.
fn roots_from_disks(take disks: List<Disk>, zero_count: Size, tolerance: F64) -> Roots {
  claim has_counts(result, (old disks).size, zero_count)
  claim reports_tolerance(result, tolerance) and is_yes_only_for_zeros(result.clusters)
  claim every region: Region {
    are_inside(all_disks(result.clusters), region)
      == (are_inside(old disks, region) and (zero_count == 0 or region == :unit_circle))
  }

  disks.grow_by(zero_count, Disk { center: Complex { re: 0.0 }, radius: 0.0 })
  prove every region: Region {
    are_inside(disks, region)
      == (are_inside(old disks, region) and (zero_count == 0 or region == :unit_circle))
  }

  spec unsorted = disks
  disks.sort_by(each => (each.center.re, each.center.im))
  prove every region: Region { are_inside(disks, region) == are_inside(unsorted, region) }
  found = clusters_of(disks)
  prove every region: Region {
    are_inside(all_disks(found), region) == are_inside(disks, region)
  }

  Roots(found, disks.size, zero_count, tolerance)
}

// If the terms are real, this gives each lone real root a yes, and centers it on the axis. It needs
// the terms as they were given, since scaling can round a tiny imaginary part to 0.
fn with_real_roots_marked(take roots: Roots, terms: [Complex], tolerance: F64) -> Roots {
  proved require reports_tolerance(roots, tolerance) and is_yes_only_for_zeros(roots.clusters)

  claim result.degree == (old roots).degree and result.zero_count == (old roots).zero_count
  claim have_same_disks(result.clusters, (old roots).clusters)
  claim result.inside_unit_circle() == (old roots).inside_unit_circle()
  claim result.in_left_half_plane() == (old roots).in_left_half_plane()
  claim reports_tolerance(result, tolerance)
  claim reports_real_roots(result.clusters, are_real(terms))

  if terms.any(number => number.im != 0.0) { return roots }

  Roots { degree, zero_count, clusters: found, .. } = take roots
  var marked = found
  mark_real_roots(edit marked)
  Roots(marked, degree, zero_count, tolerance)
}

// Every result is made here, so nothing else decides whether the tolerance was met.
inline fn Roots.new(
  take found: List<Cluster>,
  degree: Size,
  zero_count: Size,
  tolerance: F64,
) -> Roots {
  proved require found.sum(cluster => cluster.count) == degree
  proved require all_disks(found).count(is_origin) >= zero_count
  proved require are_apart(found) and is_each_yes_earned(found)

  claim reports_tolerance(result, tolerance)

  meets_tolerance = are_within(found, tolerance)
  Roots { degree, zero_count, clusters: found, meets_tolerance }
}

inline fn are_within(found: [Cluster], tolerance: F64) -> Bool {
  found.all(cluster => {
    // The size of a center near the largest F64 can overflow, and multiplying first avoids that.
    // But it rounds differently from the test that callers are told of, so it's only for that case.
    size = cluster.center.abs()
    allowed = if size.is_finite() { tolerance * size } else { (cluster.center * tolerance).abs() }
    cluster.radius.is_finite() and cluster.radius <= allowed
  })
}

spec fn has_counts(roots: Roots, other_count: Int, zero_count: Int) -> Bool {
  roots.degree == other_count + zero_count and roots.zero_count == zero_count
}

// Whether a family's roots fit in F64s, and its disks and its zero roots are all in the region.
spec fn are_family_disks_inside(family: Family, zero_count: Int, region: Region) -> Bool {
  opaque

  family.centers.all(center => center.is_finite())
    and disks_for(family) returns _
    and are_inside(disks_for(family), region)
    and (zero_count == 0 or region == :unit_circle)
}
