// Making a starting group from three circles.

import apollonian { Group, Packing, Window, fill }
import ./measures { all_touch, clearance }

fn are_near(found: [F64], expected: [F64]) -> Bool {
  4.all_below(at => found[at].is_near(expected[at], expected[at].abs() * 1e-15))
}

test "three equal circles have a circle between them and a ring around them" {
  root = 3.0.sqrt()
  expect are_near(Group.of_three(1.0, 1.0, 1.0).curvatures(), [1.0, 1.0, 1.0, 3.0 + 2.0 * root])
  expect are_near(Group.in_ring(1.0, 1.0, 1.0).curvatures(), [-0.4641016151377546, 1.0, 1.0, 1.0])
}

test "a group is whole only if its fourth curvature is too" {
  expect Group.of_three(6.0, 2.0, 3.0) == Group.whole(2, 3, 6, 23)
  expect Group.in_ring(6.0, 2.0, 3.0) == Group.whole(-1, 2, 3, 6)
  expect Group.of_three(-1.0, 3.0, 6.0) == Group.whole(-1, 2, 3, 6)
  expect Group.of_three(-1.0, 2.0, 2.0) == Group.whole(-1, 2, 2, 3)
  expect Group.of_three(0.0, 0.0, 5.0) == Group.whole(0, 0, 5, 5)

  group = each(Group.of_three(1.0, 1.0, 1.0), Group.of_three(-0.5, 1.0, 1.0))
  expect not group.is_whole and group.whole_curvatures() is none
  expect fill(group, Window.everywhere(), 0.02).circles
    .all(circle => circle.whole_curvature is none)
}

test "whole circles that nearly span their ring are kept as they are" {
  expect Group.of_three(-70_000.0, 70_001.0, 4_900_070_001.0).whole_curvatures()
    == [-70_000, 70_001, 4_900_070_000, 4_900_070_001]
}

type Small = Int where -3 <= it <= 3
type Doublings = Int where 0 <= it <= 22

// -n, n + k, n + m and n + k + m - 2s can touch whenever km = n² + s², and a product of two sums of
// squares is always such a sum. Here n may be far larger than k and s, as it is in a lopsided
// group.
data Seed { u: Small, v: Small, i: Small, j: Small, doublings: Doublings }

fn Seed.curvatures(self) -> List<Int> {
  (u, v) = (Int(@u).abs() + 1, Int(@v))
  (x, y) = (u * 2.pow(@doublings) + @i, v * 2.pow(@doublings) + @j)
  (k, m, n, s) = (u * u + v * v, x * x + y * y, (u * x + v * y).abs(), u * y - v * x)
  [-n, n + k, n + m, n + k + m - 2 * s]
}

test "any three circles of a whole group give a whole group" (seed: Seed) {
  four = seed.curvatures()
  at = each(0..4)
  [a, b, c] = (four[..at] + four[at + 1..]) else panic("there are three")
  (x, y, z) = (F64(a), F64(b), F64(c))

  // These are the two circles that touch all three.
  other = 2 * (a + b + c) - four[at]
  (low, high) = (min(four[at], other), max(four[at], other))
  is_in_ring = [a, b, c].any(k => k < 0)
  expect Group.of_three(x, y, z) == Group.whole(a, b, c, if is_in_ring { low } else { high })
  if low < 0 { expect Group.in_ring(x, y, z) == Group.whole(a, b, c, low) }
}

test "two circles that span a ring fit, though their sizes were rounded" {
  for hundredths in 1..100 {
    radius = F64(hundredths) / 100.0
    group = Group.of_three(-1.0, 1.0 / radius, 1.0 / (1.0 - radius))
    expect all_touch(group.shapes(), 1e-15)
  }
}

test "three circles that can't be completed are refused" {
  expect Group.of_three(-1.0, 1.9, 2.0) fails :cannot_touch
  expect Group.of_three(-1.0, 1.0, 1e30) fails :cannot_touch
  expect Group.of_three(-1.0, -1.0, 5.0) fails :cannot_touch
  expect Group.of_three(-1.0, 0.0, 5.0) fails :cannot_touch
  expect Group.of_three(0.0, 0.0, 0.0) fails :cannot_touch
  expect Group.in_ring(1.0, 1.0, each(4.0, 4.5, 12.0, -0.1)) fails :no_ring
  expect Group.in_ring(0.0, each(0.0, 1.0), 1.0) fails :no_ring
  expect Group.of_three(1.0, 1.0, each(2e9, 1e100, 1e-100)) fails :too_uneven
  expect Group.of_three(1.0, 1.0, each(F64.nan(), F64.infinity(), 1e-101)) fails :out_of_range
}

test "a scaled group gives the same figure, scaled" {
  scale = each(0.3, 1e-98, 1e98)
  plain = fill(Group.whole(-6, 11, 14, 15), Window.everywhere(), 1.0 / 500.5)
  group = Group.in_ring(11.0 * scale, 14.0 * scale, 15.0 * scale)
  scaled = fill(group, Window.everywhere(), 1.0 / 500.5 / scale)
  expect scaled.circles.size == plain.circles.size
  for index, circle in plain.circles {
    expect (scaled.circles[index].curvature / scale).is_near(circle.curvature, 1e-10)
  }
}

// These magnify rounding the most: the circles are tiny beside their ring.
test "a lopsided group's figure still fits together" {
  group = each(
    Group.in_ring(1.0, 1.0, 3.99999997),
    Group.in_ring(1.0, 1.7, 5.3076809),
    Group.of_three(-1.0, 3.3e8, 9.1e8),
  )
  size = 1.0 / -group.curvatures()[0]
  var packing = Packing.new(group, Window.everywhere(), size * 2e-12)
  for _ in 0..200 { expect packing.add_next() is not none }
  for circle in packing.circles {
    for other in packing.contacts(circle) {
      expect clearance(circle.shape, other.shape).abs() < size * 2e-15
    }
  }
}

test "any three floats are refused, or give four circles that touch" (a: F64, b: F64, c: F64) {
  in_ring = each(false, true)
  group = (if in_ring { Group.in_ring(a, b, c) } else { Group.of_three(a, b, c) }) catch _ {
    return
  }

  largest = group.curvatures().first_where(k => k != 0.0) else panic("four lines")
  expect all_touch(group.shapes(), 2e-15 / largest.abs())
}

// These are all within a factor of 2 of each other, so none is refused.
test "a group has the very curvatures that it was given" (i: u16, j: u16, k: u16, power: i8) {
  given = [i, j, k].map(n => (1.0 + F64(n) / 65_537.0) * 3.0.powi(power))
  [a, b, c] = given else panic("there are three")
  expect Group.of_three(a, b, c).curvatures()[..3] == given.sorted()
  expect Group.in_ring(a, b, c).curvatures()[1..] == given.sorted()
}

// The ring's curvature nearly cancels the large circle's, which magnifies its rounding.
test "two tiny circles fit between a large one and its ring" {
  large = each(1.0736742395017207, 1.0000001, 1.01, 1.3, 1.9999)
  tiny = each(1e9, 9.7e8, 8.1e8)
  expect all_touch(Group.in_ring(tiny, tiny, large).shapes(), 5e-16 / large)
}
