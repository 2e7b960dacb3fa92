// Generated drawings. Each is some of the circles of a group's packing, in any order, so filling
// its gaps has to give back the rest of that packing there.

import apollonian { Drawing, GapName, Group, Point, Shape, Window, fill, fill_drawing }
import random
import ./helpers { by_address, everywhere, filled }
import ./measures { clearance, distance, room_to }
import ./sketches { Motion, parts, placed }

// In each of these the largest circle's radius is 1.
const groups = [
  Group.whole(-1, 2, 2, 3),
  Group.whole(-1, 2, 27, 38),
  Group.of_three(-1.0, 1.13, 17.7),
  Group.of_three(-1.0, 2.9, 4.3),
  Group.of_three(1.0, 1.1, 1.7),
]

type Choice = Int where 0 <= it < 5

data Excerpt { group: Choice, depth: Choice, seed: u16 }

fn Excerpt.whole_packing(self, smallest: F64) -> List<Shape> {
  fill(groups[@group], everywhere, smallest).circles.map(circle => circle.shape)
}

fn Excerpt.shapes(self) -> List<Shape> {
  var rng = random.new(@seed)
  var shapes = @whole_packing(0.4 / 2.0.powi(@depth)).filter(_ => rng.below(6) > 0)
  rng.shuffle(edit shapes)
  shapes
}

// The same as someone might measure them. Each pair that touched is off by up to the tolerance.
fn Excerpt.measured(self, tolerance: F64) -> List<Shape> {
  var rng = random.new(@seed)
  @shapes().map(shape => {
    (center, radius) = parts(shape)
    (angle, error) = (rng.float() * 7.0, F64(rng.below(3) - 1) * tolerance * 0.3)
    shift = tolerance * 0.199
    moved = Point { x: center.x + shift * angle.cos(), y: center.y + shift * angle.sin() }
    placed(shape, moved, radius + error)
  })
}

// Where two circles touch.
fn corner(first: Shape, second: Shape) -> Point {
  ((p, r), (q, s)) = (parts(first), parts(second))
  (j, k) = (if first is :ring(_, _) { -r } else { r }, if second is :ring(_, _) { -s } else { s })
  Point { x: (p.x * k + q.x * j) / (j + k), y: (p.y * k + q.y * j) / (j + k) }
}

// Going counterclockwise around a gap, it's on the left of the circle through its corners.
fn is_in(shapes: [Shape], gap: GapName, point: Point) -> Bool {
  (a, b, c) = (shapes[gap.first - 1], shapes[gap.second - 1], shapes[gap.third - 1])
  corners = [corner(a, b), corner(b, c), corner(c, a)]
  var determinant = 0.0
  for at, here in corners {
    (p, q) = (corners[(at + 1) % 3], corners[(at + 2) % 3])
    area = (p.x - point.x) * (q.y - point.y) - (p.y - point.y) * (q.x - point.x)
    determinant += distance(here, point).powi(2) * area
  }

  determinant > 0.0
}

// Tries every three circles both ways around, and every other circle in each.
fn plain_gaps(shapes: [Shape], tolerance: F64) -> List<GapName> {
  var gaps = List<GapName>()
  touch = shapes.map(a => shapes.map(b => a != b and clearance(a, b).abs() <= tolerance))
  for a in 0..shapes.size {
    for b in a + 1..shapes.size {
      for c in a + 1..shapes.size {
        if not (touch[a][b] and touch[b][c] and touch[c][a]) { continue }
        gap = GapName { first: a + 1, second: b + 1, third: c + 1 }
        is_open = [a, b, c].all(at => shapes[at] is :disc(_, _))
          and is_in(shapes, gap, Point { x: 1e3, y: 1e3 })

        is_taken = shapes.size.any_below(at => {
          not [a, b, c].has(at) and shapes[at] is :disc(center, _) and is_in(shapes, gap, center)
        })

        if not is_open and not is_taken { gaps.push(gap) }
      }
    }
  }

  gaps
}

fn is_about(first: Shape, second: Shape, doubt: F64) -> Bool {
  ((p, r), (q, s)) = (parts(first), parts(second))
  distance(p, q) < doubt and r.is_near(s, doubt)
}

test "the gaps are those that a plain search finds" (excerpt: Excerpt) {
  tolerance = each(1e-11, 1e-4)
  shapes = excerpt.measured(tolerance)
  expect Drawing.new(shapes, tolerance).gaps() == plain_gaps(shapes, tolerance)
}

test "just the packing's own circles are added, each under its gap's name" (excerpt: Excerpt) {
  shapes = excerpt.shapes()
  smallest = 0.0101
  packing = filled(shapes, 1e-11, smallest)
  added = packing.circles[shapes.size..]
  expect added.map(circle => -circle.radius).is_sorted()

  all = excerpt.whole_packing(smallest).filter(shape => not shapes.has(shape))
  var count = 0
  for gap in plain_gaps(shapes, 1e-11) {
    found = added.filter(circle => packing.address(circle).starts_with("{gap}:d"))
    expected = all.filter(shape => shape is :disc(center, _) and is_in(shapes, gap, center))
    expect found.size == expected.size
    expect expected.all(shape => found.any(circle => is_about(circle.shape, shape, 1e-12)))
    count += found.size
  }

  expect count == added.size
}

test "contacts touch to within twice the tolerance, and nothing else is close" (excerpt: Excerpt) {
  tolerance = each(1e-11, 1e-4)
  shapes = excerpt.measured(tolerance)
  packing = filled(shapes, tolerance, 0.015)
  for circle in packing.circles {
    close = packing.circles.filter(other => {
      other.index != circle.index and clearance(circle.shape, other.shape) <= 2.0 * tolerance
    })

    expect packing.contacts(circle) == close
    expect close.all(other => clearance(circle.shape, other.shape) >= -2.0 * tolerance)
  }
}

// An address says which three circles are around its own: the latest with each other letter.
test "each circle touches the three that its address names" (excerpt: Excerpt) {
  shapes = excerpt.measured(1e-4)
  packing = filled(shapes, 1e-4, 0.01)
  named = by_address(packing)
  for address, circle in named {
    (gap, some(letters)) = address.cut(':') else continue
    var latest = gap.split('-').map(number => "{number}") + [""]
    for at, letter in letters.bytes { latest[letter - 'a'] = "{gap}:{letters[..at + 1]}" }
    expect letters.ends_with(circle.letter.name)

    // In a wide gap, one of them may be too small to have been added.
    for wall in latest.filter(other => other != address).filter_map(other => named.get(other)) {
      expect clearance(circle.shape, wall.shape).abs() <= 2e-4
    }
  }
}

// The window is on the rim of one of the circles, where the small ones crowd.
test "a window and a limit only choose among the same circles" (
  excerpt: Excerpt,
  pick: u16,
  turn: u8,
) {
  shapes = excerpt.measured(1e-4)
  drawing = Drawing.new(shapes, 1e-4)
  full = fill_drawing(drawing, everywhere, 0.004)
  if shapes.is_empty() { return }
  (center, radius) = parts(full.circles[pick % full.circles.size].shape)
  spot = Point { x: center.x + radius * F64(turn).cos(), y: center.y + radius * F64(turn).sin() }
  named = by_address(full)
  for (reach, smallest) in [(1e-9, 0.004), (0.02, 0.004), (0.3, 0.03)] {
    window = Window.around(spot, reach)
    packing = fill_drawing(drawing, window, smallest)
    expected = full.circles[shapes.size..].filter(
      circle => circle.radius >= smallest and room_to(window, circle.shape) <= 0.0
    )

    expect packing.circles.size == shapes.size + expected.size
    for address, circle in by_address(packing) { expect named.get(address)?.shape == circle.shape }
    expect packing.circles[shapes.size..].all(circle => room_to(window, circle.shape) <= 0.0)
  }
}

test "an address moves, turns and scales with the drawing" (excerpt: Excerpt, motion: Motion) {
  (shapes, scale) = (excerpt.measured(1e-4), motion.scale())
  before = by_address(filled(shapes, 1e-4, 0.0101))
  moved = Drawing.new(shapes.map(shape => motion.of(shape)), 1e-4 * scale)
  after = by_address(fill_drawing(moved, everywhere, 0.0101 * scale))
  expect after.size == before.size
  for address, circle in before {
    expect after.get(address) is some(other)
      and is_about(other.shape, motion.of(circle.shape), 1e-9 * scale)
  }
}
