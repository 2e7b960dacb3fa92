// A fill's time and memory go by the gaps that it opens. Where one circle nearly fills its ring,
// the crescent that's left holds a long chain of them, so one needless gap can lead to millions.

import apollonian { Circle, Group, Packing, Point, Window, fill }

fn square_around(circle: Circle, radii: F64) -> Window {
  :disc(center, radius) = circle.shape else panic("it's a ring or a line")
  Window.around(center, radius * radii)
}

fn starting_circles(group: Group) -> List<Circle> { fill(group, Window.everywhere(), 1.0).circles }

test "a zoom into a thin crescent doesn't go on around the ring" {
  group = Group.whole(-10_000, 10_001, 100_010_000, 100_010_001)
  target = starting_circles(group)[2]
  packing = fill(group, square_around(target, 1.5), target.radius / 2.0)
  expect packing.circles.size == 5 and packing.gaps_opened() < 20
}

test "a gap that runs most of the way around a ring isn't opened unless it's seen" {
  group = Group.of_three(-1.0, 1.0001, 1e5)
  packing = fill(group, Window.around(Point { x: 5.0, y: 5.0 }, 1.0), 1e-6)
  expect packing.circles.size == 4 and packing.gaps_opened() <= 4
}

test "a gap that runs most of the way around a ring isn't opened if it's too thin" {
  packing = fill(Group.of_three(-1.0, 1.0001, 1e5), Window.everywhere(), 0.01)
  expect packing.circles.size == 4 and packing.gaps_opened() <= 4
}

test "even the thinnest crescents open few gaps" {
  n = 999_999_998
  group = each(
    Group.whole(-n, n + 1, n * (n + 1), n * (n + 1) + 1),
    Group.of_three(-1.0, 1.000000002, 1e9),
  )
  expect fill(group, Window.everywhere(), 0.01 / -group.curvatures()[0]).gaps_opened() <= 4

  // Near the widest part, a fence is so straight that its slack lets some more gaps in.
  target = starting_circles(group)[2]
  packing = fill(group, square_around(target, 1.5), target.radius / 2.0)
  expect packing.circles.size == 5 and packing.gaps_opened() < 3000
}

type Thinness = Int where 5 <= it <= 10
type Stretch = Int where 0 <= it <= 24

// A ring of radius 1, and a crescent that's about 2^-thinness wide. The group is at its widest
// part, or some way toward a tip. It may leave out the large circle, which turns the figure around.
data Crescent { thinness: Thinness, stretch: Stretch, has_large_circle: Bool }

fn Crescent.group(self) -> Group {
  widest = 1.0 + 2.0.powi(@thinness)
  group = Group.of_three(-1.0, widest / (widest - 1.0), widest * (1.0 + F64(@stretch) / 4.0))
  if @has_large_circle { return group }

  [ring, _, c, d] = group.curvatures()
  Group.of_three(ring, d, 2.0 * (ring + c + d) - group.curvatures()[1])
}

// A window may also be drawn out into a long band, across the large circle or away from it.
type Band = square | in_along_x | in_along_y | out_along_x | out_along_y

fn Band.from(self, square: Window) -> Window {
  far = if self is :in_along_x | :in_along_y { 0.0 } else { 9.0 }
  (x, y) = (square.left * far, square.bottom * far)
  match self {
    :square => square
    :in_along_x | :out_along_x => Window {
      ..square,
      left: min(square.left, x),
      right: max(square.right, x),
    }
    :in_along_y | :out_along_y => Window {
      ..square,
      bottom: min(square.bottom, y),
      top: max(square.top, y),
    }
  }
}

// The circles that are shown, and those on the way to them.
fn circles_needed(packing: Packing) -> Int {
  var needed = Set<Text>()
  for circle in packing.circles {
    var address = packing.address(circle)
    while not address.is_empty() and not needed.has(address) {
      needed.add(address)
      _ = address.pop()
    }
  }

  needed.size
}

// Each circle leaves three gaps, and a window may also see a few whose circles it misses.
fn expect_little_waste(packing: Packing) {
  expect packing.gaps_opened() <= 4 * circles_needed(packing)
}

test "a zoom costs only what it shows and the way there" (crescent: Crescent, pick: u16) {
  group = crescent.group()
  large = fill(group, Window.everywhere(), starting_circles(group)[3].radius).circles
    .filter(circle => circle.radius < 0.5)

  for target in [large[0], large[pick % large.size]] {
    for band in Band.all {
      expect_little_waste(fill(group, band.from(square_around(target, 1.5)), target.radius / 5.0))
    }
  }
}

// The limit goes from a little under the crescent's largest circle to far over it.
test "a whole figure costs only what it shows and the way there, whatever the size limit" (
  crescent: Crescent,
  step: u8,
) {
  smallest = 2.0.powi(-crescent.thinness) * 1.02.powi(Int(step) - 30)
  expect_little_waste(fill(crescent.group(), Window.everywhere(), smallest))
}
