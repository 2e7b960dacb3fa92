// Finding a drawing's gaps: the spaces that three touching circles close in, with no circle there.

import ./plane { Point, Window }
import ./solids { Solid }
import ./trees { Tree }

// The positions of three circles, counterclockwise around a space from the lowest.
pub type Trio = [Int; 3]

// The numbers of a gap's three circles, counterclockwise around it from the lowest.
pub data GapName { first: Int, second: Int, third: Int }

GapName is Shown {
  fn text(self) -> Text { "{@first}-{@second}-{@third}" }
}

pub fn name_of(trio: Trio) -> GapName {
  GapName { first: trio[0] + 1, second: trio[1] + 1, third: trio[2] + 1 }
}

// Whether these lists say which circles each circle touches, in order.
pub spec fn are_contacts(touching: [List<Int>]) -> Bool {
  every a, others in touching {
    is_rising(others)
      and every b in others { 0 <= b < touching.size and b != a and touching[b].has(a) }
  }
}

pub spec fn is_rising(items: [Int]) -> Bool {
  every i in 0..items.size {
    every j in i + 1..items.size { items[i] < items[j] }
  }
}

// Whether three circles all touch, the first is the lowest, and they pass the test for a gap.
pub spec fn names_a_gap(solids: [Solid], tree: Tree, touching: [List<Int>], trio: Trio) -> Bool {
  [a, b, c] = trio
  0 <= a < b < touching.size
    and a < c
    and touching[a].has(b)
    and touching[a].has(c)
    and touching[b].has(c)
    and passes(solids, tree, trio)
}

spec fn passes(solids: [Solid], tree: Tree, trio: Trio) -> Bool {
  opaque

  if is_gap(solids, tree, trio) returns answer { answer }
}

// The order of the first numbers, then the second and then the third.
pub spec fn precedes(x: Trio, y: Trio) -> Bool {
  x[0] < y[0] or (x[0] == y[0] and (x[1] < y[1] or (x[1] == y[1] and x[2] < y[2])))
}

pub spec fn are_in_order(trios: [Trio]) -> Bool {
  every i in 0..trios.size {
    every j in i + 1..trios.size { precedes(trios[i], trios[j]) }
  }
}

pub fn find_gaps(solids: [Solid], tree: Tree, touching: [List<Int>]) -> List<Trio> {
  proved require are_contacts(touching)
  claim are_in_order(result)
  claim every trio: Trio {
    result.has(trio) == names_a_gap(solids, tree, touching, trio)
  }

  var gaps = List<Trio>()
  for a, neighbors in touching {
    for i, b in neighbors {
      invariant are_in_order(gaps) and every trio: Trio {
        gaps.has(trio)
          == ((trio[0] < a or (trio[0] == a and neighbors[..i].has(trio[1])))
            and names_a_gap(solids, tree, touching, trio))
      }

      if b <= a { continue }
      shared = in_both(neighbors, touching[b])
      for j, c in shared {
        invariant are_in_order(gaps) and every trio: Trio {
          gaps.has(trio)
            == ((trio[0] < a
                or (trio[0] == a
                  and (neighbors[..i].has(trio[1]) or (trio[1] == b and shared[..j].has(trio[2])))))
              and names_a_gap(solids, tree, touching, trio))
        }

        if c > a and is_gap(solids, tree, [a, b, c]) { gaps.push([a, b, c]) }
      }
    }
  }

  gaps
}

// It goes through the shorter list, since a ring or a hub may touch thousands of circles.
fn in_both(first: [Int], second: [Int]) -> List<Int> {
  proved require is_rising(first), is_rising(second)
  claim is_rising(result)
  claim every item: Int { result.has(item) == (first.has(item) and second.has(item)) }

  (short, long) = if first.size <= second.size { (first, second) } else { (second, first) }
  short.filter(item => long.get(long.partition_point(other => other < item)) == item)
}

// Three touching circles leave two spaces, one for each way around them. Without a ring, the one
// that isn't convex is the open outside.
fn is_gap(solids: [Solid], tree: Tree, trio: Trio) -> Bool {
  space = Space.between(solids[trio[0]], solids[trio[1]], solids[trio[2]])
  (space.is_convex or space.walls.any(wall => wall.is_ring))
    and not tree.any_near(space.box(), at => not trio.has(at) and space.holds(solids[at]))
}

// A space is fenced by three edges, which join its walls' centers. An edge that would go to a
// ring's center goes the opposite way instead, straight out through the ring. The edges lie within
// the walls, so no other circle's center is close enough to one for rounding to matter.
type Space { walls: [Solid; 3], is_convex: Bool }

fn Space.between(a: Solid, b: Solid, c: Solid) -> Space {
  Space { walls: [a, b, c], is_convex: is_left_of(a, b, c.center) != c.is_ring }
}

// Each corner is on one of the two smaller walls, so it's within three radii of the middle-sized
// wall's center. If the space is convex, a ring bulges past the corners by at most two more.
fn Space.box(self) -> Window {
  if not @is_convex { return Window.everywhere() }
  middle = @walls.sorted_by(wall => wall.radius)[1]
  Window.around(middle.center, 6.0 * middle.radius)
}

fn Space.holds(self, other: Solid) -> Bool {
  [a, b, c] = @walls
  point = other.center
  sides = [is_left_of(a, b, point), is_left_of(b, c, point), is_left_of(c, a, point)]
  not other.is_ring and if @is_convex { not sides.has(false) } else { sides.has(true) }
}

// Whether a point is to the left of the edge from one wall to the next.
fn is_left_of(from: Solid, to: Solid, point: Point) -> Bool {
  (p, q) = (from.center, to.center)
  turn = (q.x - p.x) * (point.y - p.y) - (q.y - p.y) * (point.x - p.x)
  (turn > 0.0) != (from.is_ring or to.is_ring)
}
