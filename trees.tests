import ./plane { Point }

fn solid(x: i8, y: i8, size: u8) -> Solid {
  center = Point { x: F64(x), y: F64(y) }
  Solid { center, radius: F64(size % 16 + 1), is_ring: size == 255 }
}

test "each circle whose box meets an area is found once" (seeds: List<(i8, i8, u8)>) {
  // Each seed makes three circles, so that the tree has a few levels.
  solids = seeds.flat_map(((x, y, size)) => [solid(x, y, size), solid(y, x, 3), solid(x, x, 0)])
  tree = Tree.new(solids)
  for area in solids.map(solid => solid.box()) {
    found = tree.near(area)
    for at, other in solids {
      if not other.box().overlap(area).is_empty() {
        expect found.count(hit => hit == at) == 1 and tree.any_near(area, hit => hit == at)
      }
    }
  }
}

test "few circles are found whose boxes don't meet the area" {
  solids = List.filled_by(2500, at => solid(i8(at * 7 % 50 * 2), i8(at / 50 * 2), 0))
  tree = Tree.new(solids)
  expect solids.all(solid => tree.near(solid.box()).size < 60)
}
