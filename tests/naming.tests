// A group's addresses and contact lists. drawings.tests has a drawing's.

import apollonian { Group, Packing, fill }
import ./helpers { contacts_of, everywhere }
import ./measures { clearance, whole }

fn curvatures_by_address(packing: Packing) -> Map<Text, Int> {
  Map.of(packing.circles, circle => (packing.address(circle), whole(circle)))
}

test "an address spells the way to its circle" {
  expect curvatures_by_address(fill(Group.whole(-1, 2, 2, 3), everywhere, 0.15)) == Map.of_pairs([
    ("A", -1),
    ("B", 2),
    ("C", 2),
    ("D", 3),
    ("d", 3),
    ("b", 6),
    ("c", 6),
    ("db", 6),
    ("dc", 6),
  ])
}

test "no address is used twice, or changes with the size limit" {
  group = each(Group.whole(-2, 3, 6, 7), Group.whole(-1, 2, 27, 38))
  fine = fill(group, everywhere, 0.002)
  named = curvatures_by_address(fine)
  expect named.size == fine.circles.size
  for address, curvature in curvatures_by_address(fill(group, everywhere, 0.1)) {
    expect named.get(address) == curvature
  }
}

test "a contact list grows as circles are added" {
  var packing = Packing.new(Group.whole(-1, 2, 2, 3), everywhere, 0.01)
  expect contacts_of(packing, "B") == ["A", "C", "D"]
  _ = packing.add_next()
  expect contacts_of(packing, "B") == ["A", "C", "D", "d"]
  expect contacts_of(packing, "d") == ["A", "B", "C"]
}

test "contacts are exactly the circles that touch, and have other letters" {
  group = each(Group.whole(-6, 11, 14, 15), Group.whole(-1, 2, 27, 38), Group.whole(0, 1, 1, 4))
  packing = fill(group, everywhere, each(0.1, 0.003))
  for circle in packing.circles {
    touching = packing.circles.filter(other => {
      other != circle and clearance(other.shape, circle.shape).abs() < 1e-12
    })

    expect packing.contacts(circle) == touching
    expect touching.all(other => other.letter != circle.letter)
  }
}
