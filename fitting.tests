import ./gaps { Side }
import ./plane { Point }

fn solid(x: F64, y: F64, signed_radius: F64) -> Solid {
  Solid { center: Point { x, y }, radius: signed_radius.abs(), is_ring: signed_radius < 0.0 }
}

fn seen(circle: IntCircle, reach: F64) -> Solid {
  scale = scale_for(reach)
  point = scale.center_of(circle)
  solid(point.x, point.y, 1.0 / scale.curvature_of(circle.bend))
}

fn Solid.is_about(self, other: Solid) -> Bool {
  @center.distance_to(other.center) < 1e-14
    and @radius.is_near(other.radius, 1e-14)
    and @is_ring == other.is_ring
}

test "the order of a ring and two circles picks one of their gaps, whichever is first" {
  (ring, small, large) = (solid(0.0, 0.0, -6.0), solid(4.0, 0.0, 2.0), solid(0.0, 3.0, 3.0))
  for circles in [[ring, small, large], [small, large, ring], [large, ring, small]] {
    expect seen(fit(circles, 6.0).filler, 6.0).is_about(solid(0.0, -3.0, 3.0))
  }

  expect seen(fit([ring, large, small], 6.0).filler, 6.0).is_about(solid(4.0, 3.0, 1.0))
}

test "walls keep their centers, and are resized to touch" {
  gap = fit([solid(0.0, 0.0, -1.0), solid(0.0, 0.5, 0.4999), solid(0.0, -0.5, 0.4999)], 1.0)
  expect seen(gap.walls[0], 1.0).is_about(solid(0.0, 0.0, -1.0))
  expect seen(gap.walls[1], 1.0).is_about(solid(0.0, 0.5, 0.5))
  expect seen(gap.filler, 1.0).is_about(solid(2.0 / 3.0, 0.0, 1.0 / 3.0))
}

// Each has a reach of about 1.
const extremes = [
  [solid(0.0, 0.0, -1.0), solid(0.0, 0.7, 0.3), solid(1e-9, -0.3, 0.7)],
  [solid(0.0, 0.0, -1.0), solid(1.1e-6, 0.0, 0.9999989), solid(-0.9999989, 1e-4, 1.1e-6)],
  [solid(-0.5, 0.0, 0.5), solid(0.5, 0.0, 0.5), solid(0.0, 1e-3, 1e-6)],
  [solid(0.7, 0.7, 1e-10), solid(0.7 + 2e-10, 0.7, 1e-10), solid(0.7, 0.7 + 2e-10, 1.8e-10)],
]

test "circles still touch far along a chain, in the most uneven gaps" {
  var gap = fit(each(extremes), 1.0)
  kept = each(0, 1, 2)
  for step in 0..100_000 {
    filler = seen(gap.filler, 1.0)
    if filler.radius < 1e-11 { break }
    expect gap.walls.all(wall => filler.room_to(seen(wall, 1.0)).abs() < 2e-15)
    gap = gap.part(Side((kept + 1 + step % 2) % 3))
  }
}
