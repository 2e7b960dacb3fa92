// Times the package on large jobs.

import apollonian { Group, Point, Window, fill, whole_groups }

fn time_fill(title: Str, group: Group, window: Window, smallest_radius: F64) {
  start = Clock.monotonic()
  packing = fill(group, window, smallest_radius)
  counts = "{packing.circles.size} circles from {packing.gaps_opened()} gaps"
  Console.print("{title}: {counts} in {Clock.monotonic() - start}")
}

fn square(x: F64, y: F64, reach: F64) -> Window { Window.around(Point { x, y }, reach) }

fn main() {
  classic = Group.whole(-1, 2, 2, 3)
  time_fill("a whole figure", classic, Window.everywhere(), 1.25e-5)
  time_fill("a deep zoom", Group.whole(0, 1, 1, 4), square(0.618034, 0.0, 1e-8), 1e-12)
  time_fill("the tip of a cusp", classic, square(0.0, 0.0, 2e-6), 1e-12)
  time_fill("far along a strip", Group.whole(0, 0, 1, 1), square(9.9e6, 1.0, 2.0), 1e-3)

  start = Clock.monotonic()
  count = whole_groups(1000).size
  Console.print("rings up to 1000: {count} groups in {Clock.monotonic() - start}")
}
