// Filling a group, with the whole plane in view.

import apollonian { Group, Packing, fill }
import ./helpers { everywhere }
import ./measures { clearance, whole }

fn curvatures(packing: Packing) -> List<Int> { packing.circles.map(whole) }

test "the best-known packing has its published curvatures" {
  expect curvatures(fill(Group.whole(-1, 2, 2, 3), everywhere, 1.0 / 23.0)) == [
    -1, 2, 2, 3, 3, 6, 6, 6, 6, 11, 11, 11, 11, 14, 14, 14, 14, 15, 15, 18, 18, 18, 18, 23, 23, 23,
    23,
  ]
}

test "only the gaps that a group closes in are filled" {
  expect curvatures(fill(Group.whole(2, 3, 6, 23), everywhere, 0.015)) == [2, 3, 6, 23, 50, 59, 62]
  expect curvatures(fill(Group.whole(0, 1, 1, 4), everywhere, 0.07)) == [0, 1, 1, 4, 9, 9, 12]
}

test "the starting group is there whatever its size" {
  expect curvatures(fill(Group.whole(-1, 2, 2, 3), everywhere, 5.0)) == [-1, 2, 2, 3]
}

test "a gap that runs most of the way around a ring is filled largest first" {
  group = Group.whole(-1, 2, 27, 38)
  found = curvatures(fill(group, everywhere, 0.002))
  expect found[4..10] == [2, 3, 3, 6, 6, 6] and found[4..].is_sorted()
  expect found.sorted() == curvatures(fill(Group.whole(-1, 2, 2, 3), everywhere, 0.002))

  // These lie beyond circles that are too small to be included.
  expect curvatures(fill(group, everywhere, 0.3)) == [-1, 2, 27, 38, 2, 3, 3]
}

test "a crescent is filled down to a limit that only its largest circle meets" {
  group = Group.whole(-10, 11, 399, 434)
  expect curvatures(fill(group, everywhere, 1.0 / 110.0))[4..] == [110]
  expect fill(group, everywhere, 1.0 / 109.999).circles.size == 4
}

test "no two circles overlap" {
  group = each(Group.whole(-6, 11, 14, 15), Group.whole(-1, 6, 11, 30), Group.whole(0, 1, 4, 9))
  circles = fill(group, everywhere, 0.001).circles
  expect circles.size > 50
  for index, circle in circles {
    expect circles[..index].all(earlier => clearance(earlier.shape, circle.shape) > -1e-14)
  }
}

test "circles can be added one at a time" {
  var packing = Packing.new(Group.whole(-2, 3, 6, 7), everywhere, 0.1)
  expect packing.add_next()?.whole_curvature == 7
  expect packing.add_next() == packing.circles[5] and packing.circles[5].radius == 0.1
  expect packing.add_next()?.index == 6
  expect packing.add_next() is none and packing.add_next() is none
  expect curvatures(packing) == [-2, 3, 6, 7, 7, 10, 10]
}

test "curvatures are exact up to the size of an Int" {
  n = 600_000_000_000_000_001
  group = Group.whole(-n, 2 * n, 2 * n, 3 * n)
  expect curvatures(fill(group, everywhere, group.finest_radius(everywhere)))
    == [-1, 2, 2, 3, 3, 6, 6, 6, 6, 11, 11, 11, 11, 14, 14, 14, 14, 15, 15].map(k => k * n)
}
