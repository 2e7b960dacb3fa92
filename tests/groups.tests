// Making a whole starting group, and where its circles are.

import apollonian { Group, Point }
import ./measures { all_touch }

test "curvatures can come in any order" {
  expect Group.whole(3, 2, -1, 2).whole_curvatures() == [-1, 2, 2, 3]
  expect Group.whole(23, 6, 3, 2).curvatures() == [2.0, 3.0, 6.0, 23.0]
}

test "a ring is centered on the origin" {
  [a, b, c, d] = Group.whole(-1, 2, 2, 3).shapes()
  expect a == :ring(Point { x: 0.0, y: 0.0 }, 1.0)
  expect b == :disc(Point { x: 0.0, y: -0.5 }, 0.5)
  expect c == :disc(Point { x: 0.0, y: 0.5 }, 0.5)
  expect d == :disc(Point { x: 2.0 / 3.0, y: 0.0 }, 1.0 / 3.0)
}

test "lines are horizontal" {
  [a, b, c, d] = Group.whole(0, 0, 2, 2).shapes()
  expect a == :line(0.0) and b == :line(1.0)
  expect c == :disc(Point { x: 0.0, y: 0.5 }, 0.5)
  expect d == :disc(Point { x: 1.0, y: 0.5 }, 0.5)
}

test "every small group that's accepted has four circles that touch" {
  var accepted = 0
  for a in -6..=12 {
    for b in a..=15 {
      for c in b..=20 {
        for d in c..=40 {
          group = Group.whole(a, b, c, d) catch _ { continue }
          expect all_touch(group.shapes(), 1e-15)
          accepted += 1
        }
      }
    }
  }

  expect accepted == 111
}

test "curvatures that can't touch are refused" {
  expect Group.whole(-1, 2, 2, 4) fails :cannot_touch
  expect Group.whole(1, 1, 1, 1) fails :cannot_touch

  // These meet Descartes' equation.
  expect Group.whole(0, 0, 0, 0) fails :cannot_touch
  expect Group.whole(1, -2, -2, -3) fails :cannot_touch
  expect Group.whole(0, 0, -1, -1) fails :cannot_touch
}

test "the largest curvatures are checked exactly" {
  n = Int.max_value() / 3
  expect Group.whole(-n, 2 * n, 2 * n, 3 * n).whole_curvatures() == [-n, 2 * n, 2 * n, 3 * n]
  expect Group.whole(-n, 2 * n, 2 * n, 3 * n - 1) fails :cannot_touch
  expect Group.whole(Int.min_value(), Int.max_value(), 1, 1) fails :cannot_touch
}
