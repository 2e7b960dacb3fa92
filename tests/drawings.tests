// Filling a drawing.

import apollonian { Drawing, Packing, Point, Window, fill_drawing }
import ./helpers { addresses, circle_at, contacts_of, everywhere, filled }
import ./measures { distance }
import ./sketches { disc, halves, parts, rose, square_of_four, three_discs, two_in_ring }

fn is_at(packing: Packing, address: Str, x: F64, y: F64, radius: F64) -> Bool {
  (center, found) = parts(circle_at(packing, address).shape)
  distance(center, Point { x, y }) < 0.005 and found.is_near(radius, 0.005)
}

test "the rose's gaps are filled together, largest first" {
  packing = filled(rose, 0.001, 1.5)
  expected = List.filled(6, 3.544) + List.filled(12, 1.673) + List.filled(6, 1.547)
  expect packing.circles.size == 8 + expected.size
  for at, radius in expected { expect packing.circles[8 + at].radius.is_near(radius, 0.005) }
  expect is_at(packing, "1-4-3:d", 122.911, 63.228, 3.544)
  expect is_at(packing, "1-4-3:db", 126.653, 59.592, 1.673)
}

test "the drawn circles come first, exactly as given, whatever the window and the limit" {
  far = Window.around(Point { x: 0.0, y: 0.0 }, 1.0)
  packing = fill_drawing(Drawing.new(rose, 0.001), each(everywhere, far), each(1.5, 99.0))
  drawn = packing.circles[..8]
  expect drawn.map(circle => circle.shape) == rose
  expect addresses(packing, drawn).join(" ") == "1 2 3 4 5 6 7 8"
  expect drawn.map(circle => circle.radius) == [30.0] + List.filled(7, 10.0)
  expect drawn.map(circle => circle.curvature) == [-1.0 / 30.0] + List.filled(7, 0.1)
}

test "a drawn circle lists the drawn ones that it touches, and added ones from all its gaps" {
  contacts = contacts_of(filled(rose, 0.001, 1.5), "3")
  expect contacts[..4] == ["1", "2", "4", "8"]
  expect contacts[4..].sorted()
    == ["1-3-8:d", "1-3-8:dc", "1-4-3:d", "1-4-3:db", "2-3-4:d", "2-8-3:d"]
}

test "one window serves all the gaps" {
  window = Window { left: 108.0, bottom: 54.0, right: 122.0, top: 62.0 }
  packing = fill_drawing(Drawing.new(rose, 0.001), window, 0.9)
  expect addresses(packing, packing.circles[8..]) == ["1-4-3:d", "2-3-4:d", "1-4-3:da"]
  expect is_at(packing, "2-3-4:d", 110.0, 55.774, 1.547)
  expect is_at(packing, "1-4-3:da", 118.973, 60.955, 1.002)
  expect contacts_of(packing, "1-4-3:da") == ["3", "4", "1-4-3:d"]
}

test "both gaps of a ring and two circles are filled, with no whole curvatures" {
  packing = filled(two_in_ring, 1e-9, 0.9)
  expect packing.circles.size == 9
  expect addresses(packing, packing.circles[3..5]) == ["1-2-3:d", "1-2-3:db"]
  expect is_at(packing, "1-2-3:d", 0.0, -3.0, 3.0) and is_at(packing, "1-2-3:db", -4.0, 0.0, 2.0)
  expect is_at(packing, "1-2-3:dc", 4.0, -3.0, 1.0) and is_at(packing, "1-2-3:dbc", -4.0, -3.0, 1.0)
  expect is_at(packing, "1-2-3:dbd", -4.0, 3.0, 1.0) and is_at(packing, "1-3-2:d", 4.0, 3.0, 1.0)
  expect packing.circles.all(circle => circle.whole_curvature is none)
}

test "two circles that span a ring to within the tolerance leave a gap on each side" {
  packing = filled(halves, 0.001, 0.3)
  expect packing.circles.size == 5
  expect is_at(packing, "1-2-3:d", 0.667, 0.0, 0.333)
    and is_at(packing, "1-3-2:d", -0.667, 0.0, 0.333)
  expect filled(halves, 0.00001, 0.3).circles.map(circle => circle.shape) == halves
}

test "three discs' gap is filled unless a drawn circle is in it" {
  shapes = each(three_discs, three_discs + [disc(10.0, 10.0, 1.0)])
  packing = filled(shapes, 1e-9, 0.11)
  expect addresses(packing, packing.circles[shapes.size..]) == ["1-2-3:d", "1-2-3:da"]
  expect is_at(packing, "1-2-3:d", 0.913, 0.870, 0.261)
    and is_at(packing, "1-2-3:da", 1.2, 1.12, 0.12)
  expect filled(three_discs + [disc(0.9, 0.9, 0.1)], 1e-9, 0.01).circles.size == 4
}

test "a drawing with no gap still has its contacts" {
  packing = filled(square_of_four, 0.001, 0.01)
  expect packing.circles.size == 4 and contacts_of(packing, "1") == ["2", "4"]
  expect filled([], 0.001, 0.01).circles.is_empty()
}

test "a drawing can be filled a circle at a time" {
  var packing = Packing.of_drawing(Drawing.new(rose, 0.001), everywhere, 1.5)
  expect packing.circles.size == 8 and contacts_of(packing, "3") == ["1", "2", "4", "8"]
  for circle in filled(rose, 0.001, 1.5).circles[8..] { expect packing.add_next() == circle }
  expect packing.add_next() is none
}
