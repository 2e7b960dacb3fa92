// Laws about several calls. This file is only here for its proofs.

import ./gaps { Gap, Side, narrow }
import ./groups { rounding_keeps_order }
import ./packings { Packing }

// However far into a narrow gap you go, no circle is larger than its filler. That's why a gap whose
// filler is too small can be dropped.
pub fn deep_inside(gap: Gap, route: [Side]) -> Gap {
  claim if narrow(gap) { result.filler.bend >= gap.filler.bend }

  var inner = gap
  for side in route {
    invariant if narrow(gap) { narrow(inner) and inner.filler.bend >= gap.filler.bend }

    inner = inner.part(side)
  }

  inner
}

// At any time while a packing is being filled, no two of its circles have the same route.
pub proof fn none_comes_twice(packing: Packing, first: Int, second: Int) {
  require 0 <= first < second < packing.routes.size
  claim packing.routes[first] != packing.routes[second]

  packing.has_at_most_one(packing.routes[first])
}

// No added circle is larger than an earlier one, by any of the numbers that a caller can read.
pub proof fn none_is_out_of_order(packing: Packing, first: Int, second: Int) {
  spec earlier = packing.circles[first]
  spec later = packing.circles[second]

  require 4 <= first <= second < packing.circles.size

  claim if later.whole_curvature is not none or rounding_keeps_order() {
    earlier.radius >= later.radius and earlier.curvature <= later.curvature
  }

  claim if earlier.whole_curvature is some(low) and later.whole_curvature is some(high) {
    low <= high
  }

  packing.sizes_are_in_order(first, second)
}
