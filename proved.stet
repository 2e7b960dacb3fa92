// Laws about several calls. This file is only here for its proofs.

import ./gaps { Gap, Side, narrow }
import ./packings { Packing }

// However far into a narrow gap you go, no circle is larger than its filler. That's why a gap whose
// filler is too small can be dropped.
pub fn deep_inside(gap: Gap, route: [Side]) -> Gap {
  claim if narrow(gap) { result.filler.bend >= gap.filler.bend }

  var inner = gap
  for side in route {
    invariant if narrow(gap) { narrow(inner) and inner.filler.bend >= gap.filler.bend }

    inner = inner.part(side)
  }

  inner
}

// At any time while a packing is being filled, no two of its circles have the same route.
pub proof fn none_comes_twice(packing: Packing, first: Int, second: Int) {
  require 0 <= first < second < packing.routes.size
  claim packing.routes[first] != packing.routes[second]

  packing.has_at_most_one(packing.routes[first])
}
