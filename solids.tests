type Coordinate = Int where -6 <= it <= 6

// The point is in tenths.
fn Solid.has(self, x: Int, y: Int) -> Bool {
  (@center.distance_to(Point { x: F64(x) / 10.0, y: F64(y) / 10.0 }) < @radius) != @is_ring
}

const ring = Solid { center: Point { x: 0.0, y: 0.0 }, radius: 5.003, is_ring: true }

fn disc(x: F64, y: F64, radius: F64) -> Solid {
  Solid { center: Point { x, y }, radius, is_ring: false }
}

// These overlap each other and the ring. On whole rows and columns, no hole is under a tenth wide.
const solids = [disc(3.0, 0.5, 3.103), ring, disc(-3.0, 0.5, 3.903), disc(0.5, -4.0, 2.703)]

test "an outline is covered just when each of its points is" (
  xs: [Coordinate; 2],
  ys: [Coordinate; 2],
) {
  (left, right) = (10 * min(xs[0], xs[1]), 10 * max(xs[0], xs[1]))
  (bottom, top) = (10 * min(ys[0], ys[1]), 10 * max(ys[0], ys[1]))
  var outline = List<(Int, Int)>()
  for x in left..=right { outline.extend([(x, bottom), (x, top)]) }
  for y in bottom..=top { outline.extend([(left, y), (right, y)]) }

  window = Window {
    left: F64(left / 10),
    bottom: F64(bottom / 10),
    right: F64(right / 10),
    top: F64(top / 10),
  }

  expect cover_outline(solids, window)
    == outline.all(((x, y)) => solids.any(solid => solid.has(x, y)))
}

test "an endless window's outline is only where it has an edge" {
  expect cover_outline(solids, Window.everywhere())
  expect cover_outline(solids, Window { ..Window.everywhere(), bottom: 5.1 })
  expect not cover_outline(solids, Window { ..Window.everywhere(), bottom: 4.9 })
}
