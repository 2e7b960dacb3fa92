// From the packing -1, 2, 2, 3, with the ring centered on the origin.
const ring = IntCircle { bend: -1, x: 0, y: 0 }
const left = IntCircle { bend: 2, x: -1, y: 0 }
const right = IntCircle { bend: 2, x: 1, y: 0 }
const top = IntCircle { bend: 3, x: 0, y: 2 }
const upper_half = Gap { walls: [ring, left, right], filler: top }

expect other_circle(ring, left, right, top) == IntCircle { bend: 3, x: 0, y: -2 }

test "a filled gap leaves three smaller ones" {
  expect upper_half.part(0)
    == Gap { walls: [top, left, right], filler: IntCircle { bend: 15, x: 0, y: 4 } }

  expect upper_half.part(1).filler == IntCircle { bend: 6, x: 3, y: 4 }
  expect upper_half.part(2).filler == IntCircle { bend: 6, x: -3, y: 4 }
}

test "a gap is narrow until it runs more than halfway around the ring" {
  expect upper_half.is_narrow()
  expect not Gap { walls: [ring, left, top], filler: right }.is_narrow()
}

test "the space outside three circles isn't narrow" {
  expect not Gap { walls: [left, right, top], filler: ring }.is_narrow()
}

test "a fence holds a narrow gap in, and a wide one out" {
  expect upper_half.fence() == IntCircle { bend: 0, x: 0, y: -1 }
  expect upper_half.part(1).fence() == IntCircle { bend: -1, x: -1, y: -1 }
  expect Gap { walls: [ring, right, top], filler: left }.fence()
    == IntCircle { bend: 1, x: 1, y: 1 }
}

type Route = List<Side> where it.size <= 20

test "a filler touches its three walls exactly, at any depth" (route: Route) {
  var gap = upper_half
  for side in route { gap = gap.part(side) }

  // The distance between the centers is the sum of the radii, with the fractions cleared.
  for wall in gap.walls {
    across = wall.x * gap.filler.bend - gap.filler.x * wall.bend
    up = wall.y * gap.filler.bend - gap.filler.y * wall.bend
    sum = wall.bend + gap.filler.bend
    expect across * across + up * up == sum * sum
  }
}
