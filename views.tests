// The proofs show that a circle is only skipped if a View turns down that circle, or a gap around
// it. These tests try that, at depths that no whole figure could be filled to.

import ./drawings { Drawing }
import ./figures { Figure }
import ./gaps { Side }
import ./groups { Group }
import ./plane { Shape }
import ./tests/sketches { disc, ring }

const sample_groups = [
  Group.whole(-1, 2, 2, 3),
  Group.whole(-6, 11, 14, 15),
  Group.whole(-1, 2, 27, 38),
  Group.whole(-1000, 1001, 1_001_000, 1_001_001),
  Group.whole(0, 0, 1, 1),
  Group.whole(0, 1, 4, 9),
  Group.whole(2, 3, 6, 23),
  Group.of_three(0.0, 0.0, 7e-90),
  Group.of_three(0.0, 0.3, 1000.7),
  Group.of_three(1e-6, 1.0, 1.3),
  Group.of_three(-1.0, 40.1, 77.7),
  Group.of_three(-1e80, 1e80 / 0.3, 1e80 / 0.7),
  Group.in_ring(1.0, 1.1, 1.7),
  Group.in_ring(1.0, 1.0, 3.999),
  Group.in_ring(1e9, 1e9, 1.07),
  Group.of_three(-1.99999, 4.1, 4.2),  // Its bends have the least room to grow.

  // Each of these has a gap that runs almost exactly halfway around its ring.
  Group.of_three(-1.0, 1.00000001, 100_000_010.0),
  Group.of_three(-1.0, 1.001, 1001.00000001),
  Group.of_three(-0.3, 0.9, 1.8),
]

// Each has about the least tolerance that it can. The third is a thin crescent, and the last two
// span their ring, exactly or nearly.
const sample_drawings = [
  Drawing.new([disc(0.0, 0.0, 1.0), disc(3.0, 0.0, 2.0), disc(0.0, 4.0, 3.0)], 1e-11),
  Drawing.new(
    [disc(1e6, -7e5, 2.0), ring(999_996.0, -7e5, 6.0), disc(999_996.0, -699_997.0, 3.0)],
    2e-6,
  ),
  Drawing.new(
    [ring(0.0, 0.0, 1e6), disc(0.6, 0.8, 999_999.0), disc(-599_999.4, -799_999.2, 1.0)],
    2e-6,
  ),
  Drawing.new([ring(5.0, 5.0, 1.0), disc(5.3, 5.4, 0.5), disc(4.7, 4.6, 0.5)], 1e-11),
  Drawing.new([ring(0.0, 0.0, 1.0), disc(0.0, 0.7, 0.3), disc(1e-9, -0.3, 0.7)], 2e-12),
]

type Sample = group(Group) | drawing(Drawing)

const samples = sample_groups.map(group => Sample.group(group))
  + sample_drawings.map(drawing => Sample.drawing(drawing))

fn Sample.figure(self) -> Figure {
  match self {
    :group(group) => group.figure()
    :drawing(drawing) => drawing.figure
  }
}

fn Sample.view(self, window: Window) -> View {
  match self {
    :group(group) => group.view(window)
    :drawing(drawing) => drawing.precision.view(window)
  }
}

fn Sample.finest_radius(self, window: Window) -> F64 {
  match self {
    :group(group) => group.finest_radius(window)
    :drawing(drawing) => drawing.finest_radius()
  }
}

fn Sample.largest_radius(self) -> F64 {
  match self {
    :group(group) => group.largest_radius()
    :drawing(drawing) => drawing.solids.map(solid => solid.radius).max() else panic("it's empty")
  }
}

// Cutting off two sides by turns leads into the cusp, or along the strip, that's opposite them.
type Move = part(Side) | turns(Side, u8)
type Moves = List<Move> where it.size <= 40

fn Move.sides(self) -> List<Side> {
  match self {
    :part(side) => [side]
    :turns(kept, count) => List.filled_by(count, at => Side((kept + 1 + at % 2) % 3))
  }
}

// The gaps that lead to a circle, each inside the one before, as far as the finest radius.
fn way_in(sample: Sample, start: Gap, moves: Moves) -> List<Gap> {
  scale = sample.figure().scale
  var way: List<Gap> = [start]
  for side in moves.flat_map(move => move.sides()) {
    inner = way[way.size - 1].part(side)
    spot = Window.around(scale.center_of(inner.filler), 0.0)
    if scale.radius_of(inner.filler.bend) < sample.finest_radius(spot) { break }
    way.push(inner)
  }

  way
}

// The points of a filler that are nearest to leaving its gap, and one more.
fn rim_points(scale: Scale, gap: Gap, angle: F64) -> List<Point> {
  center = scale.center_of(gap.filler)
  radius = scale.radius_of(gap.filler.bend)
  toward_walls = gap.walls.map(wall => {
    if wall.bend == 0 { return F64(wall.y).atan2(0.0) }
    (other, way) = (scale.center_of(wall), if wall.bend < 0 { -1.0 } else { 1.0 })
    (way * (other.y - center.y)).atan2(way * (other.x - center.x))
  })

  (toward_walls + [angle]).map(turn => {
    Point { x: center.x + radius * turn.cos(), y: center.y + radius * turn.sin() }
  })
}

// Just a point, and each quarter of a large square that's centered on it.
fn windows_at(point: Point, reach: F64) -> [Window; 5] {
  spot = Window.around(point, 0.0)
  wide = Window.around(point, reach)
  [
    spot,
    Window { ..spot, left: wide.left, top: wide.top },
    Window { ..spot, left: wide.left, bottom: wide.bottom },
    Window { ..spot, right: wide.right, top: wide.top },
    Window { ..spot, right: wide.right, bottom: F64.infinity().copysign(-1.0) },
  ]
}

fn expect_in_sight(sample: Sample, way: [Gap], angle: F64) {
  last = way[way.size - 1]
  for point in rim_points(sample.figure().scale, last, angle) {
    for window in windows_at(point, sample.largest_radius()) {
      view = sample.view(window)
      expect view.sees_circle(last.filler)
      expect way.all(gap => view.sees_gap(gap))
    }
  }
}

test "a window that touches a circle sees each gap around it" (start: u8, moves: Moves, turn: u8) {
  sample = each(samples)
  starts = sample.figure().starts
  expect_in_sight(sample, way_in(sample, starts[start % starts.size].gap, moves), F64(turn))
}

test "a window on any circle of the first few levels sees each gap around it" {
  sample = each(samples)
  var work = sample.figure().starts.map(start => way_in(sample, start.gap, []))
  while work.pop() is some(way) {
    expect_in_sight(sample, way, 1.0)
    if way.size < 5 {
      work.extend([0, 1, 2].map(side => way + [way[way.size - 1].part(Side(side))]))
    }
  }
}
