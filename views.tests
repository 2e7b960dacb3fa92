// The proofs show that a circle is only skipped if a View turns down that circle, or a gap around
// it. These tests try that, at depths that no whole figure could be filled to.

import ./gaps { Side }
import ./groups { Group }

const samples = [
  Group.whole(-1, 2, 2, 3),
  Group.whole(-6, 11, 14, 15),
  Group.whole(-1, 2, 27, 38),
  Group.whole(-1000, 1001, 1_001_000, 1_001_001),
  Group.whole(0, 0, 1, 1),
  Group.whole(0, 1, 4, 9),
  Group.whole(2, 3, 6, 23),
  Group.of_three(0.0, 0.0, 7e-90),
  Group.of_three(0.0, 0.3, 1000.7),
  Group.of_three(1e-6, 1.0, 1.3),
  Group.of_three(-1.0, 40.1, 77.7),
  Group.of_three(-1e80, 1e80 / 0.3, 1e80 / 0.7),
  Group.in_ring(1.0, 1.1, 1.7),
  Group.in_ring(1.0, 1.0, 3.999),
  Group.in_ring(1e9, 1e9, 1.07),
  Group.of_three(-1.99999, 4.1, 4.2),  // Its bends have the least room to grow.

  // Each of these has a gap that runs almost exactly halfway around its ring.
  Group.of_three(-1.0, 1.00000001, 100_000_010.0),
  Group.of_three(-1.0, 1.001, 1001.00000001),
  Group.of_three(-0.3, 0.9, 1.8),
]

// Cutting off two sides by turns leads into the cusp, or along the strip, that's opposite them.
type Move = part(Side) | turns(Side, u8)
type Moves = List<Move> where it.size <= 40

fn Move.sides(self) -> List<Side> {
  match self {
    :part(side) => [side]
    :turns(kept, count) => List.filled_by(count, at => Side((kept + 1 + at % 2) % 3))
  }
}

// The gaps that lead to a circle, each inside the one before, as far as the finest radius.
fn way_in(group: Group, start: Gap, moves: Moves) -> List<Gap> {
  var way: List<Gap> = [start]
  for side in moves.flat_map(move => move.sides()) {
    inner = way[way.size - 1].part(side)
    spot = Window.around(group.scale.center_of(inner.filler), 0.0)
    if group.scale.radius_of(inner.filler.bend) < group.finest_radius(spot) { break }
    way.push(inner)
  }

  way
}

// The points of a filler that are nearest to leaving its gap, and one more.
fn rim_points(group: Group, gap: Gap, angle: F64) -> List<Point> {
  center = group.scale.center_of(gap.filler)
  radius = group.scale.radius_of(gap.filler.bend)
  toward_walls = gap.walls.map(wall => match group.shape_of(wall) {
    :disc(other, _) => (other.y - center.y).atan2(other.x - center.x)
    :ring(other, _) => (center.y - other.y).atan2(center.x - other.x)
    :line(y) => (y - center.y).atan2(0.0)
  })

  (toward_walls + [angle]).map(turn => {
    Point { x: center.x + radius * turn.cos(), y: center.y + radius * turn.sin() }
  })
}

// Just a point, and each quarter of a large square that's centered on it.
fn windows_at(point: Point, reach: F64) -> [Window; 5] {
  spot = Window.around(point, 0.0)
  wide = Window.around(point, reach)
  [
    spot,
    Window { ..spot, left: wide.left, top: wide.top },
    Window { ..spot, left: wide.left, bottom: wide.bottom },
    Window { ..spot, right: wide.right, top: wide.top },
    Window { ..spot, right: wide.right, bottom: F64.infinity().copysign(-1.0) },
  ]
}

fn expect_in_sight(group: Group, way: [Gap], angle: F64) {
  last = way[way.size - 1]
  for point in rim_points(group, last, angle) {
    for window in windows_at(point, group.largest_radius()) {
      view = group.view(window)
      expect view.sees_circle(last.filler)
      expect way.all(gap => view.sees_gap(gap))
    }
  }
}

test "a window that touches a circle sees each gap around it" (start: u8, moves: Moves, turn: u8) {
  group = each(samples)
  starts = group.figure().starts
  expect_in_sight(group, way_in(group, starts[start % starts.size].gap, moves), F64(turn))
}

test "so it does for every circle of the first few levels" {
  group = each(samples)
  var work = group.figure().starts.map(start => way_in(group, start.gap, []))
  while work.pop() is some(way) {
    expect_in_sight(group, way, 1.0)
    if way.size < 5 {
      work.extend([0, 1, 2].map(side => way + [way[way.size - 1].part(Side(side))]))
    }
  }
}
