// Laws about several calls. This file is only here for its proofs.

import ./apollonian { fill, fill_drawing }
import ./circles { Circle }
import ./drawings { Drawing }
import ./gaps { Gap, misfit }
import ./groups { Group }
import ./packings { Packing }
import ./plane { Shape, Window }
import ./refusals { FillError }
import ./routes { Route, gap_at, is_in_sight }
import ./scales { rounding_keeps_order }

// At any time while a packing is being filled, no two of its circles have the same route.
pub proof fn none_comes_twice(packing: Packing, first: Int, second: Int) {
  require 0 <= first < second < packing.routes.size
  claim packing.routes[first] != packing.routes[second]
}

// No added circle is larger than an earlier one, by any of the numbers that a caller can read.
pub proof fn none_is_out_of_order(packing: Packing, first: Int, second: Int) {
  spec earlier = packing.circles[first]
  spec later = packing.circles[second]

  require packing.starter_count() <= first <= second < packing.circles.size

  claim if later.whole_curvature is not none or rounding_keeps_order() {
    earlier.radius >= later.radius and earlier.curvature <= later.curvature
  }

  claim if earlier.whole_curvature is some(low) and later.whole_curvature is some(high) {
    low <= high
  }

  packing.sizes_are_in_order(first, second)
}

// Take any circle of the packing that meets the size limit. It's in what `fill` returns, unless the
// window's own tests turn down that circle or a gap around it. `Job.splits` says why those tests
// are trusted even for wide gaps.
pub proof fn none_is_skipped(group: Group, window: Window, smallest: F64, route: Route, gap: Gap) {
  spec view = group.view(window)
  spec figure = group.figure()

  require gap_at(figure, route) == gap, group.scale.radius_of(gap.filler.bend) >= smallest
  require view.admits_circle(gap.filler), is_in_sight(view, figure, route)
  require gap.filler.bend <= Int.max_value() or rounding_keeps_order()

  claim if fill(group, window, smallest) returns packing {
    any at in 4..packing.circles.size {
      packing.routes[at - 4] == route and packing.circles[at].shows(group.scale, gap.filler)
    }
  }

  if fill(group, window, smallest) returns packing { packing.has_added(route, gap) }
}

// Each added circle is the one at the end of its route, meets the size limit and passes the
// window's test.
pub proof fn none_is_made_up(
  packing: Packing,
  group: Group,
  window: Window,
  smallest: F64,
  at: Int,
) {
  require packing.is_for_group(group, window, smallest), 4 <= at < packing.circles.size
  claim gap_at(group.figure(), packing.routes[at - 4]) is some(gap)
    and packing.circles[at].shows(group.scale, gap.filler)
    and group.view(window).admits_circle(gap.filler)
  claim packing.circles[at].radius >= smallest
}

// A packing begins with the whole curvatures that the caller gave.
pub proof fn the_given_come_first(a: Int, b: Int, c: Int, d: Int, window: Window, smallest: F64) {
  claim if Group.whole(a, b, c, d) returns group and fill(group, window, smallest) returns packing {
    group.whole_curvatures() is some(given)
      and is_permutation(given, [a, b, c, d])
      and (every at in 0..4 { packing.circles[at].whole_curvature == given[at] })
      and every circle in packing.circles { circle.whole_curvature is not none }
  }
}

pub proof fn contact_is_mutual(packing: Packing, a: Circle, b: Circle) {
  require packing.circles.has(a), packing.circles.has(b)
  claim if packing.contacts(a) returns of_a and packing.contacts(b) returns of_b {
    of_a.has(b) == of_b.has(a)
  }
}

// Any four whole curvatures that are in each other's contact lists meet Descartes' equation.
pub proof fn contacts_fit_exactly(packing: Packing, a: Circle, b: Circle, c: Circle, d: Circle) {
  require packing.has(a), packing.has(b), packing.has(c), packing.has(d)
  claim if packing.contacts(a) returns of_a
      and of_a.has(b)
      and of_a.has(c)
      and of_a.has(d)
      and packing.contacts(b) returns of_b
      and of_b.has(c)
      and of_b.has(d)
      and packing.contacts(c) returns of_c
      and of_c.has(d)
      and a.whole_curvature is some(p) {
    b.whole_curvature is some(q)
      and c.whole_curvature is some(r)
      and d.whole_curvature is some(s)
      and misfit(p, q, r, s) == 0
  }

  if packing.touch(a, b)
      and packing.touch(a, c)
      and packing.touch(a, d)
      and packing.touch(b, c)
      and packing.touch(b, d)
      and packing.touch(c, d) {
    packing.four_fit(a, b, c, d)
  }
}

// As for a group. A route begins at one of the drawing's gaps, by its position in their list.
pub proof fn none_is_skipped_in_a_drawing(
  drawing: Drawing,
  window: Window,
  smallest: F64,
  route: Route,
  gap: Gap,
) {
  spec view = drawing.precision.view(window)
  spec figure = drawing.figure

  require gap_at(figure, route) == gap, figure.scale.radius_of(gap.filler.bend) >= smallest
  require view.admits_circle(gap.filler), is_in_sight(view, figure, route)
  require rounding_keeps_order()

  claim if fill_drawing(drawing, window, smallest) returns packing {
    any at in figure.starter_count..packing.circles.size {
      packing.routes[at - figure.starter_count] == route
        and packing.circles[at].shows(figure.scale, gap.filler)
    }
  }

  if fill_drawing(drawing, window, smallest) returns packing { packing.has_added(route, gap) }
}

// Each added circle is on a route into one of the drawing's gaps, and is one that was asked for.
pub proof fn none_is_made_up_in_a_drawing(
  packing: Packing,
  drawing: Drawing,
  window: Window,
  smallest: F64,
  at: Int,
) {
  spec figure = drawing.figure

  require packing.is_for_drawing(drawing, window, smallest),
    figure.starter_count <= at < packing.circles.size

  claim gap_at(figure, packing.routes[at - figure.starter_count]) is some(gap)
    and packing.circles[at].shows(figure.scale, gap.filler)
    and drawing.precision.view(window).admits_circle(gap.filler)
  claim packing.circles[at].radius >= smallest
}

// A drawing's packing begins with just the shapes that the caller gave, and nothing in it is whole.
pub proof fn the_drawn_come_first(shapes: [Shape], tolerance: F64, window: Window, smallest: F64) {
  claim if Drawing.new(shapes, tolerance) returns drawing
      and fill_drawing(drawing, window, smallest) returns packing {
    packing.starter_count() == shapes.size
      and (every at, shape in shapes { identical(packing.circles[at].shape, shape) })
      and every circle in packing.circles { circle.whole_curvature is none }
  }
}

// A claim can't call what edits a packing, so these two work on a copy.
fn finished(take packing: Packing) -> Packing {
  claim result.is_full() and result.follows(old packing, [])

  while packing.add_next() is not none {}
  packing
}

fn with_close_up(take packing: Packing, window: Window, smallest: F64) -> Packing fails FillError {
  claim if succeeds {
    result.is_full() and result.is_close_up_of(old packing, window, smallest)
  }

  packing.add_close_up(window, smallest)
  packing
}

// Take any packing of a group, which may be part-filled or have close-ups already. Another is
// accepted just if a fill would be, and leaves just the circles of the finished packing and of that
// fill. The result is a packing of the same group, so the same goes for the next one.
pub proof fn a_close_up_adds_just_its_own_fill(
  packing: Packing,
  group: Group,
  window: Window,
  smallest: F64,
) {
  require packing.is_of_group(group)
  claim if fill(group, window, smallest) succeeds {
    not (with_close_up(packing, window, smallest) fails)
  }

  claim if fill(group, window, smallest) fails {
    not (with_close_up(packing, window, smallest) succeeds)
  }

  claim if with_close_up(packing, window, smallest) returns joined
      and finished(packing) returns earlier
      and fill(group, window, smallest) returns alone {
    joined.is_of_group(group) and joined.is_union_of(earlier, alone)
  }

  if with_close_up(packing, window, smallest) returns joined
      and finished(packing) returns earlier
      and fill(group, window, smallest) returns alone {
    joined.joins(earlier, alone, window, smallest)
  }
}

pub proof fn a_close_up_adds_just_its_own_fill_in_a_drawing(
  packing: Packing,
  drawing: Drawing,
  window: Window,
  smallest: F64,
) {
  require packing.is_of_drawing(drawing)
  claim if fill_drawing(drawing, window, smallest) succeeds {
    not (with_close_up(packing, window, smallest) fails)
  }

  claim if fill_drawing(drawing, window, smallest) fails {
    not (with_close_up(packing, window, smallest) succeeds)
  }

  claim if with_close_up(packing, window, smallest) returns joined
      and finished(packing) returns earlier
      and fill_drawing(drawing, window, smallest) returns alone {
    joined.is_of_drawing(drawing) and joined.is_union_of(earlier, alone)
  }

  if with_close_up(packing, window, smallest) returns joined
      and finished(packing) returns earlier
      and fill_drawing(drawing, window, smallest) returns alone {
    joined.joins(earlier, alone, window, smallest)
  }
}
