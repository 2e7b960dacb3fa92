// `==` and `has`, and what a packing answers for a kept circle or another fill's.

import apollonian { Group, Packing, Shape, Window, fill }
import sim
import tasks
import ./helpers {
  addresses, alphabetical, beside_d, by_address, circle_at, classic, everywhere, filled, overview,
  rectangle,
}
import ./measures { distance, looks }
import ./sketches { disc, parts, ring }
import ./subjects { History, Subject }

fn drawn(shapes: [Shape]) -> Packing { filled(shapes, 0.001, 1.0) }

// What one drawing calls the circles of another.
fn addresses_in(shapes: [Shape], of: [Shape]) -> List<Text> {
  drawn(of).circles.map(circle => drawn(shapes).address(circle))
}

test "a packing doesn't mistake another's circle for its own" {
  first = fill(Group.whole(-1, 2, 2, 3), everywhere, 0.1)
  second = fill(Group.whole(-2, 3, 6, 7), everywhere, 0.1)
  expect first.has(first.circles[4]) and not first.has(second.circles[4])
}

test "a packing doesn't have a circle of the same size and index that's somewhere else" {
  group = Group.whole(-1, 2, 2, 3)
  upper = fill(group, Window { left: 0.5, bottom: 0.1, right: 1.0, top: 1.0 }, 0.1)
  lower = fill(group, Window { left: 0.5, bottom: -1.0, right: 1.0, top: -0.1 }, 0.1)
  stranger = lower.circles[4]
  expect upper.circles[4].curvature == stranger.curvature
  expect not upper.has(stranger)
  expect upper.has(lower.circles[3])
}

test "a ring and a disc with the same center and radius are told apart" {
  (hub, rim) = (disc(0.0, 0.0, 1.0), ring(0.0, 0.0, 1.0))
  expect addresses_in([hub, rim], of: [rim, hub]) == ["2", "1"]
}

test "another fill's ring, and its circle on the ring's center, are both found" {
  group = Group.in_ring(1.0, 1.0, 1.0)
  middle = fill(group, rectangle(0.0, 0.0, 0.0, 0.0), 0.15)
  expect addresses(middle, middle.circles[4..]) == ["a"]
  (rim, hub) = (circle_at(middle, "A"), circle_at(middle, "a"))
  expect distance(parts(hub.shape).0, parts(rim.shape).0) < 1e-15
  expect hub.radius.to_fixed(4) == "0.1547"

  packing = fill(group, everywhere, 0.15)
  expect packing.circles.size == 14 and packing.has(rim) and packing.has(hub)
  expect addresses(packing, [rim, hub]) == ["A", "a"]
  expect addresses(packing, packing.contacts(hub)) == ["B", "C", "D"]
}

test "a packing doesn't have a circle that differs only in its letter or its whole curvature" {
  (packing, other) = (overview(), fill(Group.whole(-1, 2, 3, 6), everywhere, 0.3))
  expect other.circles.size == 6
  expect addresses(other, other.circles.filter(circle => packing.has(circle))) == ["A", "B"]
  for circle in other.circles[2..] {
    expect packing.circles.any(own => own.shape == circle.shape and own.letter != circle.letter)
  }

  rim = drawn([ring(0.0, 0.0, 1.0)]).circles[0]
  expect rim.shape == packing.circles[0].shape and not packing.has(rim)
}

test "a center at -0 is the same as one at 0" {
  far = disc(5.0, 0.0, 1.0)
  expect addresses_in([far, disc(0.0, -0.0, 1.0)], of: [disc(-0.0, 0.0, 1.0)]) == ["2"]
}

test "a circle of another size on the same center isn't the packing's" {
  expect not drawn([disc(1.0, 2.0, 1.0)]).has(drawn([disc(1.0, 2.0, 3.0)]).circles[0])
}

test "asking about a circle that the packing doesn't have panics" {
  sim.allow_panics(2)
  group = Group.whole(-1, 2, 2, 3)
  packing = fill(group, everywhere, 0.15)
  too_small = fill(group, everywhere, 0.05).circles[9]
  expect tasks.isolated(() => packing.address(too_small)) fails tasks.StopReport { .. }
  expect tasks.isolated(() => packing.contacts(too_small)) fails tasks.StopReport { .. }
}

test "a circle that was kept from before a close-up still has its address and contacts" {
  var packing = fill(classic, beside_d, 0.025)
  kept = packing.circles[4]
  packing.add_close_up(everywhere, 0.15)
  packing.add_close_up(everywhere, 0.07)
  expect packing.circles[kept.index] != kept
  expect packing.has(kept) and packing.address(kept) == "a"
  expect alphabetical(addresses(packing, packing.contacts(kept))) == "B C D ab ac ad"
}

test "a packing with a close-up doesn't mistake another's circle for its own" {
  var packing = overview(), other = overview()
  packing.add_close_up(rectangle(0.5, 0.1, 1.0, 1.0), 0.05)
  other.add_close_up(rectangle(0.5, -1.0, 1.0, -0.1), 0.01)
  expect packing.circles.all(circle => packing.has(circle))
  expect other.circles[..9].all(circle => packing.has(circle))
  expect other.circles.size > packing.circles.size
    and not other.circles[9..].any(circle => packing.has(circle))
}

test "a kept circle is still equal to itself, and its neighbors list it" {
  var packing = fill(classic, beside_d, 0.025)
  kept = packing
  packing.add_close_up(everywhere, 0.15)
  expect kept.circles.size == 8 and packing.circles.size == 13
  for circle in kept.circles {
    expect alphabetical(addresses(packing, packing.circles.filter(own => own == circle)))
      == kept.address(circle)
  }

  touching = packing.contacts(circle_at(packing, "D"))
  for address in ["a", "ab", "ac"] { expect touching.has(circle_at(kept, address)) }
  expect not touching.has(circle_at(kept, "ad"))

  (b, db) = (circle_at(packing, "b"), circle_at(packing, "db"))
  expect b.radius == db.radius and b.letter == db.letter and b != db
}

test "a packing with a close-up has the separate fill's circles" {
  var packing = overview()
  packing.add_close_up(beside_d, 0.025)
  inset = fill(classic, beside_d, 0.025)
  expect inset.circles.size == 8
  for circle in inset.circles {
    expect packing.has(circle) and packing.address(circle) == inset.address(circle)
  }

  expect alphabetical(addresses(packing, packing.contacts(circle_at(inset, "ad")))) == "B C a"
}

test "without a close-up, a packing has another fill's circle just if it has an equal one" {
  early = circle_at(fill(classic, beside_d, 0.025), "a")
  packing = fill(classic, everywhere, 0.025)
  expect packing.circles.size == 57 and packing.has(early) and not overview().has(early)
  expect alphabetical(addresses(packing, packing.contacts(early))) == "B C D ab ac ad"
  for stranger in fill(Group.whole(-2, 3, 6, 7), everywhere, 0.05).circles {
    expect not packing.has(stranger) and not overview().has(stranger)
  }
}

test "circles are equal just when they read the same, wherever they came from" (
  first: History,
  second: History,
  other: Subject,
) {
  subject = each(Subject.all)
  others = subject.after(second).circles + other.after(second).circles
  for circle in subject.after(first).circles {
    expect others.all(another => (circle == another) == (looks(circle) == looks(another)))
  }
}

test "an address names equal circles in every fill of a figure" (first: History, second: History) {
  subject = each(Subject.all)
  (packing, named) = (subject.after(first), by_address(subject.after(second)))
  for address, circle in by_address(packing) {
    expect named.all((other_address, other) => (circle == other) == (address == other_address))
  }
}

test "a packing answers for just the circles that read the same as one of its own" (
  first: History,
  second: History,
  other: Subject,
) {
  subject = each(Subject.all)
  packing = subject.after(first)
  for circle in subject.after(second).circles + other.after(second).circles {
    same = packing.circles.filter(own => looks(own) == looks(circle))
    expect same.size == Int(packing.has(circle))
    for own in same {
      expect packing.address(circle) == packing.address(own)
      expect packing.contacts(circle) == packing.contacts(own)
    }
  }
}
