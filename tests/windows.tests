// Which of a group's circles a window gets.

import apollonian { Group, Packing, Point, Shape, Window, fill }
import ./helpers { addresses, everywhere, square }
import ./measures { clearance, room_to, whole }

fn added(packing: Packing) -> List<Text> { addresses(packing, packing.circles[4..]).sorted() }

test "a window gets the circles that reach it, wherever it is" {
  (group, size) = each(
    (Group.whole(-1, 2, 2, 3), 1.0),
    (Group.whole(-1, 2, 27, 38), 1.0),
    (Group.whole(-6, 7, 42, 43), 0.15),
    (Group.whole(0, 1, 4, 9), 0.8),
  )

  full = fill(group, everywhere, size / 200.0)
  for column in -7..=7 {
    for row in -7..=7 {
      window = square(F64(column) * size / 7.0, F64(row) * size / 7.0, size / 11.0)
      expected = full.circles[4..].filter(circle => room_to(window, circle.shape) <= 1e-15)
      expect added(fill(group, window, size / 200.0))
        == expected.map(circle => full.address(circle)).sorted()
    }
  }
}

test "a circle that only touches the window, or covers all of it, reaches it" {
  group = Group.whole(-1, 2, 2, 3)
  expect added(fill(group, square(-1.0 / 3.0, 0.0, 0.0), 0.001)) == ["d", "da"]
  expect added(fill(group, square(-0.6, 0.0, 0.01), 0.001)) == ["d"]
}

test "gaps that the window can't see aren't opened" {
  group = Group.whole(-1, 2, 2, 3)

  // Far away, inside a circle but close to a cusp, and just outside the ring.
  window = each(square(5.0, 5.0, 1.0), square(0.0, 1e-6, 1e-7), square(0.6, 0.81, 0.001))
  packing = fill(group, window, 1e-12)
  expect packing.circles.size == 4 and packing.gaps_opened() <= 4
}

test "a strip is filled as far as the window goes" {
  x = each(-1000.0, 0.0, 1000.0)
  window = Window { left: x + 4.5, bottom: 0.9, right: x + 9.5, top: 1.1 }
  expect fill(Group.whole(0, 0, 1, 1), window, 0.01).circles[4..]
      .map(circle => circle.shape)
      .sorted_by(shape => room_to(square(x, 1.0, 0.0), shape))
    == [4.0, 6.0, 8.0, 10.0].map(along => Shape.disc(Point { x: x + along, y: 1.0 }, 1.0))
}

// The circles on the line are Ford's: one of curvature q^2 at 2p/q, for each fraction p/q.
test "a deep zoom has every Ford circle, and opens few other gaps" {
  x = each(0.6180339887498949, 1.4142135623730951)
  window = Window { left: x, bottom: 0.0, right: x + 1e-9, top: 2e-10 }
  packing = fill(Group.whole(0, 1, 1, 4), window, 1e-11)

  var expected = List<Int>()
  for q in 3..=316_227 {
    p = (x / 2.0 * F64(q)).round()
    radius = 1.0 / F64(q * q)
    if room_to(window, :disc(Point { x: 2.0 * p / F64(q), y: radius }, radius)) <= 0.0
        and p.to_int()?.gcd(q) == 1 {
      expected.push(q * q)
    }
  }

  on_line = packing.contacts(packing.circles[0]).filter(circle => circle.index >= 4)
  expect expected.size > 10 and on_line.map(whole) == expected
  expect packing.gaps_opened() < packing.circles.size + 100
}

test "rounding doesn't lose a circle whose rim the window is on" {
  group = each(Group.in_ring(1.0, 1.1, 1.7), Group.whole(-6, 11, 14, 15))
  full = fill(group, everywhere, 1.0 / group.curvatures()[1] / 20.0)
  for circle in full.circles[4..] {
    :disc(center, radius) = circle.shape else panic("only discs are added to gaps")
    for turn in 0..8 {
      angle = F64(turn * 45).to_radians()
      point = square(center.x + radius * angle.cos(), center.y + radius * angle.sin(), 0.0)
      expect added(fill(group, point, radius)).has(full.address(circle))
    }
  }
}

test "zooming in to the finest radius, circles still touch and none is lost" {
  group = each(
    Group.in_ring(1.0, 1.1, 1.7),
    Group.of_three(0.7, 0.7, 0.9),
    Group.of_three(0.0, 0.0, 0.3),
    Group.of_three(-1.99999, 4.1, 4.2),
    Group.of_three(-1.0, 40.1, 77.7),
    Group.whole(-6_000_000, 11_000_000, 14_000_000, 15_000_000),
  )

  size = 1.0 / (group.curvatures().first_where(k => k != 0.0) else panic("four lines")).abs()
  var window = square(0.0, 0.0, size), smallest = size / 50.0
  loop {
    packing = fill(group, window, smallest)
    for circle in packing.circles[4..] {
      expect packing.contacts(circle)
        .all(other => { clearance(circle.shape, other.shape).abs() < size * 2e-15 })
    }

    if smallest == group.finest_radius(window) { break }

    // The next window is on the rim of a middling circle, away from the cusps.
    :disc(center, radius) = packing.circles[4 + (packing.circles.size - 4) / 4].shape
      else panic("only discs are added to gaps")

    window = square(center.x + radius * 1.0.cos(), center.y + radius * 1.0.sin(), radius)
    found = added(fill(group, window, smallest))
    expect packing.circles[4..].all(circle => {
      room_to(window, circle.shape) > 0.0 or found.has(packing.address(circle))
    })

    smallest = max(radius / 50.0, group.finest_radius(window))
  }
}

test "a window has its edges and corners" {
  window = Window { left: -1.0, bottom: 2.0, right: 3.0, top: 4.0 }
  expect window.has(Point { x: each(-1.0, 0.0, 3.0), y: each(2.0, 3.0, 4.0) })
  expect not window.has(Point { x: each(-1.01, 3.01), y: 3.0 })
  expect not window.has(Point { x: 0.0, y: each(1.99, 4.01) })
}
