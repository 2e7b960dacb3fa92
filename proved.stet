// Laws about several calls. This file is only here for its proofs.

import ./apollonian { fill }
import ./gaps { Gap, Side, narrow }
import ./groups { Group, rounding_keeps_order }
import ./packings { Packing }
import ./plane { Window }
import ./routes { Route, gap_at, is_in_sight }
import ./views { View }

// However far into a narrow gap you go, no circle is larger than its filler. That's why a gap whose
// filler is too small can be dropped.
pub fn deep_inside(gap: Gap, route: [Side]) -> Gap {
  claim if narrow(gap) { result.filler.bend >= gap.filler.bend }

  var inner = gap
  for side in route {
    invariant if narrow(gap) { narrow(inner) and inner.filler.bend >= gap.filler.bend }

    inner = inner.part(side)
  }

  inner
}

// At any time while a packing is being filled, no two of its circles have the same route.
pub proof fn none_comes_twice(packing: Packing, first: Int, second: Int) {
  require 0 <= first < second < packing.routes.size
  claim packing.routes[first] != packing.routes[second]

  packing.has_at_most_one(packing.routes[first])
}

// No added circle is larger than an earlier one, by any of the numbers that a caller can read.
pub proof fn none_is_out_of_order(packing: Packing, first: Int, second: Int) {
  spec earlier = packing.circles[first]
  spec later = packing.circles[second]

  require 4 <= first <= second < packing.circles.size

  claim if later.whole_curvature is not none or rounding_keeps_order() {
    earlier.radius >= later.radius and earlier.curvature <= later.curvature
  }

  claim if earlier.whole_curvature is some(low) and later.whole_curvature is some(high) {
    low <= high
  }

  packing.sizes_are_in_order(first, second)
}

// Take any circle of the packing that meets the size limit. It's in what `fill` returns, unless the
// window's own tests turn down that circle or a narrow gap around it.
pub proof fn none_is_skipped(group: Group, window: Window, smallest: F64, route: Route, gap: Gap) {
  spec view = View.new(group, window)

  require gap_at(group, route) == gap, group.radius_of(gap.filler.bend) >= smallest
  require view.admits_circle(gap.filler), is_in_sight(view, group, route)
  require gap.filler.bend <= Int.max_value() or rounding_keeps_order()

  claim if fill(group, window, smallest) returns packing {
    any at in 4..packing.circles.size {
      packing.routes[at - 4] == route and packing.circles[at].shows(group, gap.filler)
    }
  }

  if fill(group, window, smallest) returns packing { packing.has_added(route, gap) }
}

// Each added circle is the one at the end of its route, meets the size limit and passes the
// window's test.
pub proof fn none_is_made_up(
  packing: Packing,
  group: Group,
  window: Window,
  smallest: F64,
  at: Int,
) {
  require packing.is_for(group, window, smallest), 4 <= at < packing.circles.size
  claim gap_at(group, packing.routes[at - 4]) is some(gap)
    and packing.circles[at].shows(group, gap.filler)
    and View.new(group, window).admits_circle(gap.filler)
  claim packing.circles[at].radius >= smallest
}
