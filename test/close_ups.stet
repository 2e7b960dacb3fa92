// Times close-ups against the separate fills that they stand for.

import apollonian { Group, Point, Window, fill }

data Request { window: Window, smallest: F64 }

fn square(x: F64, y: F64, reach: F64, smallest: F64) -> Request {
  Request { window: Window.around(Point { x, y }, reach), smallest }
}

// The last close-up has to take at most three times what all the fills do. The extra time allows
// for a busy machine.
fn check(title: Str, first: Request, close_ups: [Request]) {
  group = Group.whole(-1, 2, 2, 3)
  start = Clock.monotonic()
  var packing = fill(group, first.window, first.smallest)
  for request in close_ups { _ = fill(group, request.window, request.smallest) }
  apart = Clock.monotonic() - start

  var last = 0s
  for request in close_ups {
    before = Clock.monotonic()
    packing.add_close_up(request.window, request.smallest)
    last = Clock.monotonic() - before
  }

  Console.print("{title}: {packing.circles.size} circles, in {last} against {apart}")
  if last > apart * 3 + 300ms { panic("that's too slow") }
  if not packing.circles[4..].map(circle => -circle.radius).is_sorted() {
    panic("the radii are out of order")
  }
}

fn main() {
  zoom = square(0.291, 0.094, 0.0005, 1e-6)
  whole = square(0.0, 0.0, 1.0, 3e-5)
  check("a zoom into a large figure", whole, [zoom])
  check("a large figure around a zoom", zoom, [whole])

  // Two circles here have fifty thousand contacts each.
  cusp = square(0.0, 0.0, 2e-5, 1e-10)
  check("the tip of a cusp again", cusp, [cusp])

  spots = List.filled_by(1000, at => square(F64(at).cos(), F64(at).sin(), 0.0005, 1e-5))
  check("a thousand close-ups", square(0.0, 0.0, 1.0, 0.001), spots)
}
