// Drawings at their limits: the worst measurements, the most uneven sizes and the deepest zooms.

import apollonian { Drawing, Packing, Point, Window, fill_drawing }
import ./measures { clearance, room_to }
import ./sketches { disc, parts, ring, rose, trio }

// The last radius is the smallest.
const sizes: List<[F64; 3]> = [
  [1.0, 1.0, 1.0],
  [1e6, 1e6, 1.0],
  [1e6, 1.0, 1.0],
  [-3.0, 1.2, 1.0],
  [-2.02, 1.0, 1.0],
  [-1e6, 1.0, 1.0],
  [-1e6, 5e5, 1.0],
  [-1000.0, 998.9, 1.0],
]

fn expect_snug(packing: Packing, drawn: Int, tolerance: F64) {
  for circle in packing.circles[drawn..] {
    expect packing.circles[..drawn].all(
      wall => clearance(circle.shape, wall.shape) >= -2.0 * tolerance
    )
    expect packing.contacts(circle)
      .all(other => clearance(circle.shape, other.shape).abs() <= 2.0 * tolerance)
  }
}

test "circles fit to within twice the tolerance, however the three misses add up" {
  (radii, tolerance) = (each(sizes), 0.01)
  misses = [each(-0.00999, 0.00999), each(-0.00999, 0.00999), each(-0.00999, 0.00999)]
  shapes = trio(radii, misses, 0.0)
  drawing = Drawing.new(shapes, tolerance)
  expect drawing.gaps().size == if radii[0] < 0.0 { 2 } else { 1 }

  packing = fill_drawing(drawing, Window.around(parts(shapes[2]).0, 30.0), drawing.finest_radius())
  expect packing.circles.size > 3
  expect_snug(packing, 3, tolerance)
}

test "zooming in to the finest radius of the least tolerance, circles fit and none is lost" {
  (radii, origin) = (each(sizes), each(0.0, -3e4, 6e9))
  tolerance = (origin.abs() * 1.42 + radii[0].abs() + 2.0 * radii[1] + 2.0) * 1e-12
  shapes = trio(radii, [0.99 * tolerance, 0.99 * tolerance, -0.99 * tolerance], origin)
  drawing = Drawing.new(shapes, tolerance)
  var window = Window.around(parts(shapes[2]).0, 3.0), smallest = max(0.01, drawing.finest_radius())
  loop {
    packing = fill_drawing(drawing, window, smallest)
    expect_snug(packing, 3, tolerance)

    // The next window is on the rim of a middling circle, away from the cusps.
    (center, radius) = parts(packing.circles[3 + (packing.circles.size - 3) / 4].shape)
    spot = Point { x: center.x + radius * 1.0.cos(), y: center.y + radius * 1.0.sin() }
    window = Window.around(spot, radius)
    found = fill_drawing(drawing, window, smallest).circles.map(circle => circle.shape)
    expect packing.circles[3..].all(
      circle => room_to(window, circle.shape) > 0.0 or found.has(circle.shape)
    )

    if smallest == drawing.finest_radius() { break }
    smallest = max(min(radius, smallest) / 20.0, drawing.finest_radius())
  }
}

test "the smallest and largest drawings are filled like any other" {
  radius = each(1e-100, 1.0, 1e100 / 3.0)
  shapes = [
    ring(0.0, 0.0, 3.0 * radius),
    disc(2.0 * radius, 0.0, radius),
    disc(0.0, 1.5 * radius, 1.5 * radius),
  ]
  packing = fill_drawing(
    Drawing.new(shapes, radius * 3.1e-12),
    Window.around(Point { x: 0.0, y: 0.0 }, radius * 3.0),
    radius * 0.45,
  )
  expect packing.circles.size == 9
  expect_snug(packing, 3, radius * 3.1e-12)
}

test "a zoom opens few gaps beyond the drawing's own and those that it shows" {
  crescent = trio([-1e6, 1e6 - 1.5, 1.0], [0.0, 0.0, 0.0], 0.0)
  near = fill_drawing(Drawing.new(crescent, 1e-3), Window.around(parts(crescent[2]).0, 1.5), 0.5)
  expect near.circles.size == 5 and near.gaps_opened() < 20
  expect fill_drawing(Drawing.new(crescent, 1e-3), Window.everywhere(), 2.0).gaps_opened() == 2

  hub = fill_drawing(
    Drawing.new(rose, 0.001),
    Window.around(Point { x: 100.0, y: 50.0 }, 5.0),
    0.01,
  )
  expect hub.circles.size == 8 and hub.gaps_opened() == 12
}
