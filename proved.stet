// Laws about several calls. This file is only here for its proofs.

import ./gaps { Gap, Side }

// However far into a narrow gap you go, no circle is larger than its filler. That's why a gap whose
// filler is too small can be dropped.
pub fn deep_inside(gap: Gap, route: [Side]) -> Gap {
  claim if gap.is_narrow() { result.filler.bend >= gap.filler.bend }

  var inner = gap
  for side in route {
    invariant if gap.is_narrow() { inner.is_narrow() and inner.filler.bend >= gap.filler.bend }

    inner = inner.part(side)
  }

  inner
}
