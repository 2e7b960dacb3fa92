// Windows and fills that several tests use, and ways to read a packing by its addresses.

import apollonian { Circle, Drawing, Group, Packing, Point, Shape, Window, fill, fill_drawing }

pub const everywhere: Window = Window.everywhere()

pub fn rectangle(left: F64, bottom: F64, right: F64, top: F64) -> Window {
  Window { left, bottom, right, top }
}

pub fn square(x: F64, y: F64, reach: F64) -> Window { Window.around(Point { x, y }, reach) }

// The group, the whole figure and the close-up's window in README.md's example.
pub const classic: Group = Group.whole(-1, 2, 2, 3)

pub fn overview() -> Packing { fill(classic, everywhere, 0.15) }

pub const beside_d: Window = rectangle(0.19, -0.1, 0.4, 0.1)

pub fn filled(shapes: [Shape], tolerance: F64, smallest: F64) -> Packing {
  fill_drawing(Drawing.new(shapes, tolerance), everywhere, smallest)
}

pub fn circle_at(packing: Packing, address: Str) -> Circle {
  packing.circles.first_where(circle => packing.address(circle) == address)
    else panic("no circle at {address}")
}

// It also checks that no address is used twice.
pub fn by_address(packing: Packing) -> Map<Text, Circle> {
  named = Map.of(packing.circles, circle => (packing.address(circle), circle))
  expect named.size == packing.circles.size
  named
}

// These two keep the circles' order.
pub fn addresses(packing: Packing, circles: [Circle]) -> List<Text> {
  circles.map(circle => packing.address(circle))
}

pub fn contacts_of(packing: Packing, address: Str) -> List<Text> {
  addresses(packing, packing.contacts(circle_at(packing, address)))
}

// For a test that's about which circles there are, and not their order.
pub fn alphabetical(names: [Text]) -> Text { names.sorted().join(" ") }
