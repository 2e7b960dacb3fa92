// Adding close-ups to a packing. unions.tests has the generated ones.

import apollonian { Drawing, Group, Packing, fill, fill_drawing }
import ./helpers {
  addresses, alphabetical, beside_d, circle_at, classic, contacts_of, everywhere, overview,
  rectangle, square,
}
import ./measures { whole }
import ./sketches { rose, two_in_ring }

fn rose_overview() -> Packing { fill_drawing(Drawing.new(rose, 0.001), everywhere, 1.5) }

test "a close-up adds its circles, and the contact lists take them in" {
  var packing = overview()
  expect alphabetical(addresses(packing, packing.circles)) == "A B C D b c d db dc"
  packing.add_close_up(beside_d, 0.025)
  expect packing.circles[..9] == overview().circles
  expect packing.circles[9..].map(circle => (whole(circle), packing.address(circle))).sorted()
    == [(15, "a"), (35, "ad"), (38, "ab"), (38, "ac")]
  expect alphabetical(contacts_of(packing, "D")) == "A B C a ab ac b c"
}

test "a second close-up can be added after the first" {
  var packing = overview()
  packing.add_close_up(beside_d, 0.025)
  packing.add_close_up(rectangle(0.1, -0.02, 0.13, 0.02), 0.015)
  expect packing.circles.size == 14
  expect packing.address(packing.circles[13]) == "ada" and whole(packing.circles[13]) == 63
  expect alphabetical(contacts_of(packing, "ada")) == "B C ad"
}

test "a close-up with nothing new to show is no error" {
  (spot, smallest) =
    each((rectangle(-0.1, 0.4, 0.1, 0.6), 0.001), (rectangle(0.0, 0.0, 1.0, 1.0), 0.3))
  var packing = overview()
  packing.add_close_up(spot, smallest)
  expect packing.circles == overview().circles
}

test "a close-up finishes a part-filled packing" {
  var packing = Packing.new(classic, everywhere, 0.15), expected = overview()
  for _ in 0..each(0, 1, 5) { _ = packing.add_next() }
  packing.add_close_up(beside_d, 0.025)
  expected.add_close_up(beside_d, 0.025)
  expect packing.circles.size == 13 and packing.circles == expected.circles
  expect packing.add_next() is none
}

test "a drawing can have a close-up" {
  var packing = rose_overview()
  expect packing.circles.size == 32
  packing.add_close_up(rectangle(108.0, 54.0, 122.0, 62.0), 0.9)
  expect alphabetical(addresses(packing, packing.circles[32..])) == "1-4-3:da"
  expect alphabetical(contacts_of(packing, "1-4-3:d")) == "1 1-4-3:da 1-4-3:db 1-4-3:dc 3 4"
}

test "a deep close-up opens few gaps" {
  var packing = fill(classic, everywhere, 0.01)
  expect packing.circles.size == 169
  packing.add_close_up(rectangle(0.2905, 0.0935, 0.2915, 0.0945), 0.000001)
  expect packing.circles.size == 247 and packing.gaps_opened() < 300
}

test "a close-up's larger circles go before the first window's smaller ones" {
  var packing = fill(classic, beside_d, 0.025)
  packing.add_close_up(everywhere, 0.15)
  expect packing.circles.map(whole) == [-1, 2, 2, 3, 3, 6, 6, 6, 6, 15, 35, 38, 38]
  expect alphabetical(contacts_of(packing, "D")) == "A B C a ab ac b c"
  for at, circle in packing.circles { expect circle.index == at }
}

test "a close-up is refused as a fill is, and the packing stays as it was" {
  var packing = overview(), drawn = rose_overview()
  (limit, drawn_limit) = (1e-12, 0.01)
  expect packing.add_close_up(rectangle(0.0, 0.0, 1.0, 1.0), 1e-13) fails :too_fine(limit)
  expect packing.add_close_up(rectangle(1.0, 0.0, 0.0, 1.0), 0.01) fails :bad_window
  expect packing.add_close_up(everywhere, each(0.0, -1.0, F64.nan())) fails :bad_smallest_radius
  expect packing.circles == overview().circles

  expect drawn.add_close_up(everywhere, each(0.005, 0.0, F64.nan())) fails :too_fine(drawn_limit)
  expect drawn.add_close_up(rectangle(1.0, 0.0, 0.0, 1.0), 1.0) fails :bad_window
  expect drawn.circles == rose_overview().circles
}

test "a refused close-up leaves a part-filled packing part-filled" {
  var packing = Packing.new(classic, everywhere, 0.15)
  expect packing.add_close_up(everywhere, 1e-13) fails :too_fine(_)
  expect packing.circles.size == 4
  for circle in overview().circles[4..] { expect packing.add_next() == circle }
}

test "between two lines, a close-up's limits go by its own window" {
  (near, far) = (rectangle(0.9, 0.9, 0.95, 0.95), rectangle(4095.0, 0.0, 4096.0, 1.0))
  var packing = fill(Group.whole(0, 0, 1, 1), each(near, far), 0.5)
  limit = 4096e-12
  expect packing.add_close_up(everywhere, 0.5) fails :too_far_along_strip
  expect packing.add_close_up(far, 1e-9) fails :too_fine(limit)
  expect packing.add_close_up(rectangle(0.0, 1.0, 0.1, 1.1), 1e-12) succeeds
}

fn in_order(packing: Packing) -> List<Text> { addresses(packing, packing.circles) }

test "in a drawing, an earlier circle stays before a close-up's of the same size" {
  (lower, upper) = (rectangle(3.9, -3.1, 4.1, -2.9), rectangle(3.9, 2.9, 4.1, 3.1))
  (first, second, pair) =
    each((lower, upper, "1-2-3:dc 1-3-2:d"), (upper, lower, "1-3-2:d 1-2-3:dc"))

  var packing = fill_drawing(Drawing.new(two_in_ring, 1e-9), first, 0.9)
  packing.add_close_up(second, 0.9)
  expect in_order(packing).join(" ") == "1 2 3 {pair}" and packing.circles[3].index == 3
  expect packing.circles[3..].all(circle => circle.radius == 1.0)

  packing.add_close_up(everywhere, 0.9)
  expect in_order(packing)[3..7].join(" ") == "1-2-3:d 1-2-3:db {pair}"
  expect alphabetical(addresses(packing, packing.circles[7..])) == "1-2-3:dbc 1-2-3:dbd"
}

test "in a group that isn't whole, an earlier circle stays before a close-up's of the same size" {
  (upper, lower) = (rectangle(-5.5, 7.2, -5.4, 7.3), rectangle(5.4, -7.3, 5.5, -7.2))
  (first, second, pair) = each((upper, lower, "dbd cd"), (lower, upper, "cd dbd"))
  var packing = fill(Group.of_three(-0.1, 0.2, 0.3), first, 0.9)
  packing.add_close_up(second, 0.9)
  expect in_order(packing).join(" ") == "A B C D {pair}" and packing.circles[4].index == 4
}

test "a close-up's circle goes first if only its whole curvature shows that it's larger" {
  group = Group.whole(-999_999_998, 999_999_999, 999_999_997_000_000_002, 999_999_997_000_000_003)
  var packing = fill(group, rectangle(4e-18, 0.0, 4e-18, 1.0), 9e-19)
  expect in_order(packing).join(" ") == "A B C D c"
  packing.add_close_up(rectangle(-2e-18, 0.0, -2e-18, 1.0), 9e-19)
  expect in_order(packing).join(" ") == "A B C D d c"

  (c, d) = (circle_at(packing, "c"), circle_at(packing, "d"))
  expect whole(c) == 999_999_997_000_000_006 and whole(d) == 999_999_997_000_000_003
  expect c.radius == d.radius and c.curvature == d.curvature
  expect d.index == 4 and c.index == 5
}

test "contact lists follow the packing's order when a close-up adds a circle's parent" {
  var packing = fill(Group.whole(0, 0, 1, 1), square(6.0, 1.0, 0.0), 0.5)
  expect in_order(packing).join(" ") == "A B C D cd" and contacts_of(packing, "cd") == ["A", "B"]
  packing.add_close_up(square(4.0, 1.0, 0.0), 0.5)
  expect in_order(packing).join(" ") == "A B C D cd c"
  expect contacts_of(packing, "cd") == ["A", "B", "c"]
  expect contacts_of(packing, "c") == ["A", "B", "D", "cd"]
}

test "a figure that was stopped by count gets a close-up as the README shows" {
  var counted = Packing.new(classic, everywhere, 1e-12), reached = F64.infinity()
  for _ in 0..5 {
    if counted.add_next() is some(circle) { reached = circle.radius }
  }

  var packing = fill(classic, everywhere, reached)
  packing.add_close_up(beside_d, 0.025)
  expect in_order(packing).join(" ") == "A B C D d c b dc db a ad ac ab"
  expect packing.gaps_opened() < 20
}
