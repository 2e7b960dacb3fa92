// School geometry on the shapes that a caller sees. It uses none of the package's arithmetic.

import apollonian { Circle, Point, Shape, Window }

// The room between two shapes, which is 0 if they touch and negative if they overlap.
pub fn clearance(first: Shape, second: Shape) -> F64 {
  match (first, second) {
    (:disc(p, r), :disc(q, s)) => distance(p, q) - r - s
    (:disc(p, r), :ring(q, s)) | (:ring(q, s), :disc(p, r)) => s - r - distance(p, q)
    (:disc(p, r), :line(y)) | (:line(y), :disc(p, r)) => (p.y - y).abs() - r
    (:line(_), :line(_)) => 0.0  // They touch at infinity.
    else => panic("a ring holds only discs")
  }
}

pub fn distance(p: Point, q: Point) -> F64 { (p.x - q.x).hypot(p.y - q.y) }

pub fn all_touch(shapes: [Shape], tolerance: F64) -> Bool {
  shapes.size.all_below(i => i.all_below(j => clearance(shapes[i], shapes[j]).abs() <= tolerance))
}

// The room between a disc and a window, which is at most 0 if the disc reaches it.
pub fn room_to(window: Window, shape: Shape) -> F64 {
  :disc(center, radius) = shape else panic("only discs are added to gaps")
  nearest = Point {
    x: center.x.clamp(window.left, window.right),
    y: center.y.clamp(window.bottom, window.top),
  }

  distance(center, nearest) - radius
}

pub fn whole(circle: Circle) -> Int { circle.whole_curvature else panic("the group isn't whole") }

// All that a caller can read, apart from the index.
pub fn looks(circle: Circle) -> (Shape, F64, F64, Int?, Text) {
  (circle.shape, circle.radius, circle.curvature, circle.whole_curvature, circle.letter.name)
}
