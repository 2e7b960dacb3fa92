// Fills the gaps between touching circles with ever smaller ones.

pub module

import ./catalog
import ./circles
import ./drawings
import ./family
import ./groups
import ./packings
import ./plane
import ./refusals
import ./sources { Source }
import ./trios

pub type Circle = circles.Circle
pub type Drawing = drawings.Drawing
pub type DrawingError = drawings.DrawingError
pub type FillError = refusals.FillError
pub type GapName = trios.GapName
pub type Group = groups.Group
pub type GroupError = groups.GroupError
pub type Letter = family.Letter
pub type Packing = packings.Packing
pub type Point = plane.Point
pub type RingCurvature = catalog.RingCurvature
pub type Shape = plane.Shape
pub type Window = plane.Window

// Fills a group's gaps with every circle that reaches the window and whose radius is at least
// smallest_radius. Halving that makes about 2.5 times as many circles. To stop after a certain
// number instead, use `Packing.new` and `Packing.add_next`.
pub fn fill(group: Group, window: Window, smallest_radius: F64) -> Packing fails FillError {
  claim if succeeds {
    result.is_for_group(group, window, smallest_radius) and result.is_full()
  }

  claim succeeds == (Packing.new(group, window, smallest_radius) succeeds)
  claim succeeds == Source.group(group).accepts(window, smallest_radius)

  var packing = Packing.new(group, window, smallest_radius)
  while packing.add_next() is not none {}
  packing
}

// The same for all of a drawing's gaps at once, with the window and the radius in the drawing's
// coordinates. To add a circle at a time, use `Packing.of_drawing` and `Packing.add_next`.
pub fn fill_drawing(drawing: Drawing, window: Window, smallest_radius: F64) -> Packing
    fails FillError {
  claim if succeeds {
    result.is_for_drawing(drawing, window, smallest_radius) and result.is_full()
  }

  claim succeeds == (Packing.of_drawing(drawing, window, smallest_radius) succeeds)
  claim succeeds == Source.drawing(drawing.precision).accepts(window, smallest_radius)

  var packing = Packing.of_drawing(drawing, window, smallest_radius)
  while packing.add_next() is not none {}
  packing
}

// One starting group for each whole-number packing whose ring has curvature -ring, in order of
// their curvatures. Each is its packing's four largest circles, and has no common factor. The time
// grows with the square of ring.
pub fn whole_groups_in(ring: RingCurvature) -> List<Group> {
  claim identical(result, catalog.groups_in(ring))

  catalog.groups_in(ring)
}

// The same for every ring up to a limit, beginning with the strip 0, 0, 1, 1.
pub fn whole_groups(up_to: RingCurvature) -> List<Group> {
  var all = List<Group>()
  for ring in 0..=up_to { all.append(whole_groups_in(ring)) }
  all
}
