import apollonian { Drawing, Group, Packing, Shape, Window, fill, fill_drawing }
import sim
import tasks
import ./helpers { contacts_of, everywhere, filled }
import ./measures { clearance, whole }
import ./sketches { disc, ring }

fn curvatures_by_address(packing: Packing) -> Map<Text, Int> {
  Map.of(packing.circles, circle => (packing.address(circle), whole(circle)))
}

fn drawn(shapes: [Shape]) -> Packing { filled(shapes, 0.001, 1.0) }

// What one drawing calls the circles of another.
fn addresses_in(shapes: [Shape], of: [Shape]) -> List<Text> {
  drawn(of).circles.map(circle => drawn(shapes).address(circle))
}

test "an address spells the way to its circle" {
  expect curvatures_by_address(fill(Group.whole(-1, 2, 2, 3), everywhere, 0.15)) == Map.of_pairs([
    ("A", -1),
    ("B", 2),
    ("C", 2),
    ("D", 3),
    ("d", 3),
    ("b", 6),
    ("c", 6),
    ("db", 6),
    ("dc", 6),
  ])
}

test "no address is used twice, or changes with the size limit" {
  group = each(Group.whole(-2, 3, 6, 7), Group.whole(-1, 2, 27, 38))
  fine = fill(group, everywhere, 0.002)
  named = curvatures_by_address(fine)
  expect named.size == fine.circles.size
  for address, curvature in curvatures_by_address(fill(group, everywhere, 0.1)) {
    expect named.get(address) == curvature
  }
}

test "a contact list grows as circles are added" {
  var packing = Packing.new(Group.whole(-1, 2, 2, 3), everywhere, 0.01)
  expect contacts_of(packing, "B") == ["A", "C", "D"]
  _ = packing.add_next()
  expect contacts_of(packing, "B") == ["A", "C", "D", "d"]
  expect contacts_of(packing, "d") == ["A", "B", "C"]
}

test "contacts are exactly the circles that touch, and have other letters" {
  group = each(Group.whole(-6, 11, 14, 15), Group.whole(-1, 2, 27, 38), Group.whole(0, 1, 1, 4))
  packing = fill(group, everywhere, each(0.1, 0.003))
  for circle in packing.circles {
    touching = packing.circles.filter(other => {
      other != circle and clearance(other.shape, circle.shape).abs() < 1e-12
    })

    expect packing.contacts(circle) == touching
    expect touching.all(other => other.letter != circle.letter)
  }
}

test "a packing doesn't mistake another's circle for its own" {
  first = fill(Group.whole(-1, 2, 2, 3), everywhere, 0.1)
  second = fill(Group.whole(-2, 3, 6, 7), everywhere, 0.1)
  expect first.has(first.circles[4]) and not first.has(second.circles[4])
}

test "nor one of the same size and index that's somewhere else" {
  group = Group.whole(-1, 2, 2, 3)
  upper = fill(group, Window { left: 0.5, bottom: 0.1, right: 1.0, top: 1.0 }, 0.1)
  lower = fill(group, Window { left: 0.5, bottom: -1.0, right: 1.0, top: -0.1 }, 0.1)
  stranger = lower.circles[4]
  expect upper.circles[4].curvature == stranger.curvature
  expect not upper.has(stranger)
  expect upper.has(lower.circles[3])
}

test "a ring and a disc with the same center and radius are told apart" {
  (hub, rim) = (disc(0.0, 0.0, 1.0), ring(0.0, 0.0, 1.0))
  expect addresses_in([hub, rim], of: [rim, hub]) == ["2", "1"]
}

test "a center at -0 is the same as one at 0" {
  far = disc(5.0, 0.0, 1.0)
  expect addresses_in([far, disc(0.0, -0.0, 1.0)], of: [disc(-0.0, 0.0, 1.0)]) == ["2"]
}

test "a circle of another size on the same center isn't the packing's" {
  expect not drawn([disc(1.0, 2.0, 1.0)]).has(drawn([disc(1.0, 2.0, 3.0)]).circles[0])
}

test "asking about a circle that the packing doesn't have panics" {
  sim.allow_panics(2)
  group = Group.whole(-1, 2, 2, 3)
  packing = fill(group, everywhere, 0.15)
  too_small = fill(group, everywhere, 0.05).circles[9]
  expect tasks.isolated(() => packing.address(too_small)) fails tasks.StopReport { .. }
  expect tasks.isolated(() => packing.contacts(too_small)) fails tasks.StopReport { .. }
}
