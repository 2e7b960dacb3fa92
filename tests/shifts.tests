// How far an error in a drawing's centers shifts the circles that are added to it.

import apollonian { Drawing, Packing, Point, Shape, Window, fill_drawing }
import ./helpers { filled }
import ./measures { distance }
import ./sketches { disc, parts, placed, ring, trio }

fn centers(packing: Packing) -> Map<Text, Point> {
  Map.of(packing.circles, circle => (packing.address(circle), parts(circle.shape).0))
}

// The farthest that any circle shifts, as a multiple of an error in each center at these angles.
fn magnification(shapes: [Shape], error: F64, angles: [F64], smallest: F64) -> F64 {
  measured = List.filled_by(shapes.size, at => {
    (Point { x, y }, radius) = parts(shapes[at])
    center = Point { x: x + error * angles[at].cos(), y: y + error * angles[at].sin() }
    placed(shapes[at], center, radius)
  })

  // The second fill is a little finer, since the sizes change too.
  exact = centers(filled(shapes, 3.0 * error, smallest))
  shifted = centers(filled(measured, 3.0 * error, 0.8 * smallest))
  shifts = exact.map((address, center) => distance(center, shifted[address]))
  (shifts.max() else panic("the drawn circles are there")) / error
}

fn bearing(from: Point, to: Point) -> F64 { (to.y - from.y).atan2(to.x - from.x) }

// From just over 0 to just under 1.
fn share(pick: u8) -> F64 { (F64(pick) + 0.5) / 256.0 }

test "between three discs, an error is at most doubled" (large: u8, middle: u8, turns: [u8; 3]) {
  largest = 1000.0.pow(share(large))
  shapes = trio([largest, largest.pow(share(middle)), 1.0], [0.0; 3], 0.0)
  expect magnification(shapes, 1e-4, turns.map(turn => F64(turn)), 0.02) <= 2.0
}

test "beside a ring, an error is magnified by at most three times the square of the sizes' ratio" (
  large: u8,
  middle: u8,
  turns: [u8; 3],
) {
  ratio = 2.0 * 15.0.pow(share(large))
  shapes = trio([-ratio, (ratio - 1.0).pow(share(middle)), 1.0], [0.0; 3], 0.0)
  expect magnification(shapes, 1e-4, turns.map(turn => F64(turn)), 0.05) <= 3.0 * ratio * ratio
}

test "two equal discs, one too far out and one too far in, magnify an error nearly to the limit" {
  (ratio, smallest, least) =
    each((3.0, 0.002, 2.0), (10.0, 0.01, 2.0), (100.0, 0.05, 1.8), (1000.0, 0.2, 1.5))
  shapes = trio([-ratio, 1.0, 1.0], [0.0; 3], 0.0)
  (hub, first, second) = (parts(shapes[0]).0, parts(shapes[1]).0, parts(shapes[2]).0)
  angles = [bearing(first, second), bearing(hub, first), bearing(second, hub)]
  expect least <= magnification(shapes, 1e-8, angles, smallest) / (ratio * ratio) <= 3.0
}

fn pair_in_ring(radius: F64, first: (F64, F64), second: (F64, F64)) -> List<Shape> {
  [ring(0.0, 0.0, 1000.0), disc(first.0, first.1, radius), disc(second.0, second.1, radius)]
}

const uneven = pair_in_ring(1.0, (999.0, -1.0), (999.0, 1.0))

test "an uneven drawing keeps its picture when it's turned exactly" {
  before = centers(filled(uneven, 0.01, 0.4))
  after = centers(filled(pair_in_ring(1.0, (600.2, 798.6), (598.6, 799.8)), 0.01, 0.4))
  expect before.size == 2450 and after.size == 2450
  for address, Point { x, y } in before {
    turned = Point { x: 0.6 * x - 0.8 * y, y: 0.8 * x + 0.6 * y }
    expect after.get(address) is some(center) and distance(center, turned) <= 0.000001
  }
}

test "when an uneven drawing is turned and rounded, its gaps go by the centers as they're given" {
  rounded = pair_in_ring(1.0, (960.58, 274.4), (960.02, 276.32))
  expect filled(uneven, 0.01, 2.0).circles[3..].size == 1
  expect filled(rounded, 0.01, 2.0).circles[3..].size == 687
}

test "at the greatest ratio, even an F64's rounding changes the address at a point" {
  (shapes, point, letters) = each(
    (
      pair_in_ring(0.001, (999.999, -0.001), (999.999, 0.001)),
      Point { x: -0.0005, y: 999.9995 },
      1_000_000,
    ),
    (
      pair_in_ring(0.001, (600.0002, 799.9986), (599.9986, 799.9998)),
      Point { x: -799.9999, y: 599.9993 },
      1_000_034,
    ),
  )

  packing = fill_drawing(Drawing.new(shapes, 0.00001), Window.around(point, 0.0), 0.0004)
  expect packing.address(packing.circles[3]).trim_prefix("1-2-3:").size == letters
}
