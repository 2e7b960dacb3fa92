// Points, shapes and windows, in the caller's own units. Up is the direction in which y grows.

pub data Point { x: F64, y: F64 }

pub type Shape =
  | disc(Point, F64)  // An ordinary circle's center and radius.
  | ring(Point, F64)  // The same for a circle that holds all the others inside it.
  | line(F64)         // A circle of curvature 0 is a horizontal line, at this height.

// Where a shape is, in a form that can be a Map's key. Equal shapes have the same one.
internal data Location { x: u64, y: u64 }

// A disc goes by its center. A ring may share its center with a disc, so it's put at infinity in
// both x and y. A line has no center, so it's put at infinity in x, and its height tells it from
// the other line of a strip.
internal fn Shape.location(self) -> Location {
  (x, y) = match self {
    :disc(center, _) => (center.x, center.y)
    :ring(_, _) => (F64.infinity(), F64.infinity())
    :line(height) => (F64.infinity(), height)
  }

  Location { x: key_of(x), y: key_of(y) }
}

// 0 and -0 are equal, though their bits differ.
fn key_of(number: F64) -> u64 {
  if number == 0.0 { 0 } else { number.bits() }
}

pub fn Point.distance_to(self, other: Point) -> F64 { (@x - other.x).hypot(@y - other.y) }

// A rectangle, including its edges. They may be at infinity, and it may be just a line or a point.
pub data Window { left: F64, bottom: F64, right: F64, top: F64 }

// The square that reaches this far to each side of a point.
pub fn Window.around(center: Point, reach: F64) -> Window {
  Window { left: center.x, bottom: center.y, right: center.x, top: center.y }.grown_by(reach)
}

pub fn Window.everywhere() -> Window { Window.around(Point { x: 0.0, y: 0.0 }, F64.infinity()) }

// A window with an edge that's NaN is empty too.
pub fn Window.is_empty(self) -> Bool { not (@left <= @right and @bottom <= @top) }

pub fn Window.has(self, point: Point) -> Bool {
  @left <= point.x <= @right and @bottom <= point.y <= @top
}

internal fn Window.grown_by(self, margin: F64) -> Window {
  Window {
    left: @left - margin,
    bottom: @bottom - margin,
    right: @right + margin,
    top: @top + margin,
  }
}

internal fn Window.stretched_to(self, point: Point) -> Window {
  Window {
    left: min(@left, point.x),
    bottom: min(@bottom, point.y),
    right: max(@right, point.x),
    top: max(@top, point.y),
  }
}

// The least window that takes in all of these. It's empty if there are none.
internal fn Window.spanning(windows: [Window]) -> Window {
  var all = Window.around(Point { x: 0.0, y: 0.0 }, -F64.infinity())
  for window in windows {
    all = all
      .stretched_to(Point { x: window.left, y: window.bottom })
      .stretched_to(Point { x: window.right, y: window.top })
  }

  all
}

internal fn Window.overlap(self, other: Window) -> Window {
  Window {
    left: max(@left, other.left),
    bottom: max(@bottom, other.bottom),
    right: min(@right, other.right),
    top: min(@top, other.top),
  }
}

// How far a point is from the window, which is 0 if it's inside.
internal fn Window.least_distance(self, point: Point) -> F64 {
  across = max(0.0, max(@left - point.x, point.x - @right))
  up = max(0.0, max(@bottom - point.y, point.y - @top))
  across.hypot(up)
}

// How far a point is from the window's farthest corner.
internal fn Window.greatest_distance(self, point: Point) -> F64 {
  max(point.x - @left, @right - point.x).hypot(max(point.y - @bottom, @top - point.y))
}
