// Works out by what factor a stable polynomial's errors could be multiplied.
//
// Multiply them by anything less than the least margin on the region's boundary. By family.stet, no
// member then has a root on the boundary. The margin also keeps the first coefficient from reaching
// 0: on the axis that's where it tends far out, and on the circle all the guesses are inside. So
// every member can be reached from the given polynomial with no root leaving the region.

import ./complex { Complex }
import ./curves { closeness, edge_of, imaginary_axis, max_splits }
import ./disk { Disk }
import ./family { Family }
import ./stability { Region }

// All of the given polynomial's roots are in the region.
pub fn headroom_of(family: Family, region: Region) -> F64 {
  claim 0.0 <= result < F64.infinity()

  boundary = match region {
    :unit_circle => edge_of(Disk { center: Complex { re: 0.0 }, radius: 1.0 }, family)
    :left_half_plane => imaginary_axis(family)
  }

  var splits_left: Size = max_splits(family.centers.size)
  boundary.least_margin(family, edit splits_left, (bound, seen) => bound >= closeness * seen)
}
