// A fill's time and memory go by the gaps that it opens. Where one circle nearly fills its ring,
// the crescent that's left holds a long chain of them, so opening one too many can lead to
// millions.

import apollonian { Circle, Group, Packing, Point, Window, fill }

fn square_around(circle: Circle, radii: F64) -> Window {
  :disc(center, radius) = circle.shape else panic("it's a ring or a line")
  Window.around(center, radius * radii)
}

fn starting_circles(group: Group) -> List<Circle> { fill(group, Window.everywhere(), 1.0).circles }

test "a zoom into a thin crescent doesn't go on around the ring" {
  group = Group.whole(-10_000, 10_001, 100_010_000, 100_010_001)
  target = starting_circles(group)[2]
  packing = fill(group, square_around(target, 1.5), target.radius / 2.0)
  expect packing.circles.size == 5 and packing.gaps_opened() < 20
}

test "a gap that runs most of the way around a ring isn't opened unless it's seen" {
  group = Group.of_three(-1.0, 1.0001, 1e5)
  packing = fill(group, Window.around(Point { x: 5.0, y: 5.0 }, 1.0), 1e-6)
  expect packing.circles.size == 4 and packing.gaps_opened() <= 4
}
