// Drawings of ten thousand circles, which have to take well under ten seconds.

import apollonian { Drawing, Point, Shape, Window, fill_drawing }
import math { tau }

// 100 rows of 100 circles, each resting on two in the row below.
fn panel() -> List<Shape> {
  List.filled_by(10_000, at => {
    (column, row) = (at % 100, at / 100)
    center = Point { x: F64(2 * column + row % 2), y: (F64(row) * 3.0.sqrt()).round_to(6) }
    Shape.disc(center, 1.0)
  })
}

// A ring and a hub, which both touch all of the beads between them.
fn bearing() -> List<Shape> {
  origin = Point { x: 0.0, y: 0.0 }
  step = tau / 10_000.0
  orbit = 1.0 / (step / 2.0).sin()
  beads = List.filled_by(10_000, at => {
    angle = F64(at) * step
    Shape.disc(Point { x: orbit * angle.cos(), y: orbit * angle.sin() }, 1.0)
  })

  [Shape.ring(origin, orbit + 1.0), Shape.disc(origin, orbit - 1.0)] + beads
}

// Each gap has room for one circle of about this radius.
fn check(shapes: [Shape], gap_count: Int, radius: F64, smallest_radius: F64) {
  start = Clock.monotonic()
  drawing = Drawing.new(shapes, 0.00001)
  if drawing.gaps().size != gap_count { panic("there are {drawing.gaps().size} gaps") }

  added = fill_drawing(drawing, Window.everywhere(), smallest_radius).circles[shapes.size..]
  if added.size != gap_count { panic("{added.size} circles were added") }
  if not added.all(circle => circle.radius.is_near(radius, 0.001)) { panic("a radius is wrong") }

  took = Clock.monotonic() - start
  Console.print("{gap_count} gaps in {took}")
  if took > 5s { panic("that's too slow") }
}

fn main() {
  check(panel(), 19_602, 0.155, 0.1)
  check(bearing(), 20_000, 0.25, 0.2)
}
