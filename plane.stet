// Points and shapes, in the caller's own units. Up is the direction in which y grows.

pub data Point { x: F64, y: F64 }

pub type Shape =
  | disc(Point, F64)  // An ordinary circle's center and radius.
  | ring(Point, F64)  // The same for a circle that holds all the others inside it.
  | line(F64)         // A circle of curvature 0 is a horizontal line, at this height.

pub fn Point.distance_to(self, other: Point) -> F64 { (@x - other.x).hypot(@y - other.y) }
