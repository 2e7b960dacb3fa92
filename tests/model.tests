// Compares the package with a plain version, which works in floats, ignores the window until the
// end, and has no queue.

import apollonian { Group, Point, Shape, Window, fill, whole_groups }
import ./measures { clearance, distance, room_to }

// A circle's curvature, and its curvature times its center.
data Plain { k: F64, x: F64, y: F64 }

fn plain(shape: Shape) -> Plain {
  match shape {
    :disc(center, r) => Plain { k: 1.0 / r, x: center.x / r, y: center.y / r }
    :ring(center, r) => Plain { k: -1.0 / r, x: -center.x / r, y: -center.y / r }
    :line(y) => Plain { k: 0.0, x: 0.0, y: if y == 0.0 { -1.0 } else { 1.0 } }
  }
}

fn Plain.center(self) -> Point { Point { x: @x / @k, y: @y / @k } }

// Every circle down to a radius, by address. A strip is followed for ten circles each way.
fn plain_fill(group: Group, smallest: F64) -> Map<Text, Plain> {
  start = group.shapes().map(plain)
  is_open = start[0].k >= 0.0 and start[1].k > 0.0
  var found = Map<Text, Plain>(), work: List<(Text, List<Plain>)> = [("", start)]
  while work.pop() is some((address, four)) {
    for at, letter in ["a", "b", "c", "d"] {
      if address.ends_with(letter) or (is_open and address == "" and letter == "d") { continue }
      gone = four[at]
      fresh = Plain {
        k: 2.0 * four.sum(c => c.k) - 3.0 * gone.k,
        x: 2.0 * four.sum(c => c.x) - 3.0 * gone.x,
        y: 2.0 * four.sum(c => c.y) - 3.0 * gone.y,
      }

      if start[1].k == 0.0 and fresh.center().x.abs() * start[2].k > 21.0 { continue }
      if 1.0 / fresh.k >= smallest { found[address + letter] = fresh }
      if 1.0 / fresh.k >= smallest or fresh.k < gone.k {
        var next = copy four
        next[at] = fresh
        work.push((address + letter, next))
      }
    }
  }

  found
}

type Step = Int where 0 <= it <= 60
type Start = listed(Step) | between(Step, Step) | around(Step, Step) | in_ring(Step, Step) | strip

fn Start.group(self) -> Group {
  match self {
    :listed(at) => whole_groups(16)[at % 50]
    :between(i, j) => Group.of_three(F64(i) / 70.0, 1.0, 1.0 + F64(j) / 30.0)
    :around(i, j) => Group.in_ring(1.0, 1.0 + F64(i) / 30.0, 1.0 + F64(j) / 30.0)
    :in_ring(i, j) => Group.of_three(-1.0, 2.0 + F64(i) / 7.0, 2.0 + F64(j) / 1.5)
    :strip => Group.of_three(0.0, 0.0, 0.7)
  }
}

type Span = dot | small | medium | large

table reach(span: Span) -> F64 {
  :dot    => 0.0
  :small  => 0.013
  :medium => 0.21
  :large  => 3.0
}

// The window is centered on the rim of one of the circles, where the small ones crowd.
test "a fill agrees with a plain version" (
  start: Start,
  pick: u16,
  turn: u8,
  wide: Span,
  tall: Span,
) {
  group = start.group()
  size = 1.0 / (group.curvatures().first_where(k => k != 0.0) else panic("four lines")).abs()
  size_limit = min(size / 70.3, 1.0 / group.curvatures()[2] / 9.1)
  smallest = max(size_limit, size / 300.7)
  everything = plain_fill(group, smallest)
  anchors = everything.values() + [plain(group.shapes()[3])]
  anchor = anchors[pick % anchors.size]
  x = anchor.center().x % (size * 15.0) + F64(turn).cos() / anchor.k
  y = anchor.center().y + F64(turn).sin() / anchor.k
  (across, up) = (reach(wide) * size, reach(tall) * size)
  window = Window { left: x - across, bottom: y - up, right: x + across, top: y + up }

  packing = fill(group, window, smallest)
  added = Map.of(packing.circles[4..], circle => (packing.address(circle), circle))
  expect added.size == packing.circles.size - 4
  expect packing.circles[4..].map(circle => -circle.radius).is_sorted()

  // The plain version's rounding leaves it undecided about a circle that only grazes the window.
  doubt = size * 1e-9
  for address, circle in everything {
    if room_to(window, :disc(circle.center(), 1.0 / circle.k)) < -doubt {
      expect added.has(address)
    }
  }

  for address, circle in added {
    expected = everything.get(address) else panic("{address} isn't in the plain version")
    expect distance(plain(circle.shape).center(), expected.center()) < doubt
    expect circle.radius.is_near(1.0 / expected.k, doubt)
    expect room_to(window, circle.shape) < size * 1e-12
    expect packing.contacts(circle)
      .all(other => { clearance(circle.shape, other.shape).abs() < size * 1e-13 })
  }
}
