// Turns three measured circles into a gap whose walls touch exactly. A gap's arithmetic magnifies
// any misfit, so this is done in big integers, to far more bits than are kept.

import big { Integer }
import ./gaps { Gap, IntCircle }
import ./scales { Scale, bend_bits, fraction_bits }
import ./solids { Solid }

// A length as great as the drawing's reach has this many bits.
const working_bits = 2 * bend_bits

data Center { x: Integer, y: Integer, is_ring: Bool }

// The units for a drawing that reaches this far from the origin.
pub fn scale_for(reach: F64) -> Scale { Scale { unit: 1.0.ldexp(bend_bits + reach.frexp().1) } }

// The gap that three circles go counterclockwise around. They keep their centers, and there's just
// one way to resize them so that they touch. Each radius changes by half of each of the three
// misses, so by at most one and a half times the tolerance.
pub fn fit(circles: [Solid; 3], reach: F64) -> Gap {
  shift = working_bits - reach.frexp().1
  (a, b, c) = (center(circles[0], shift), center(circles[1], shift), center(circles[2], shift))
  (ab, bc, ca) = (sum_of_radii(a, b), sum_of_radii(b, c), sum_of_radii(c, a))
  half = ab.add(bc).add(ca).shr(1)
  radii = [half.sub(bc), half.sub(ca), half.sub(ab)]

  walls = [wall(a, radii[0]), wall(b, radii[1]), wall(c, radii[2])]
  corners = through_corners(a, b, c, radii)
  filler = IntCircle {
    bend: walls.sum(circle => circle.bend) + 2 * corners.bend,
    x: walls.sum(circle => circle.x) + 2 * corners.x,
    y: walls.sum(circle => circle.y) + 2 * corners.y,
  }

  Gap { walls, filler }
}

fn center(circle: Solid, shift: Int) -> Center {
  Center {
    x: nearest(circle.center.x.ldexp(shift)),
    y: nearest(circle.center.y.ldexp(shift)),
    is_ring: circle.is_ring,
  }
}

fn nearest(length: F64) -> Integer {
  Integer.from_float(length.round()) else panic("a drawing's centers are finite")
}

// For two circles that touch. Here a ring's radius is negative, like its bend.
fn sum_of_radii(p: Center, q: Center) -> Integer {
  (across, up) = (q.x.sub(p.x), q.y.sub(p.y))
  distance = across.mul(across).add(up.mul(up)).magnitude.sqrt().to_integer()
  if p.is_ring or q.is_ring { distance.neg() } else { distance }
}

fn wall(center: Center, radius: Integer) -> IntCircle {
  from_fractions(radius, Integer.from_int(1), center.x, center.y)
}

// The circle through the gap's corners, with the gap on its solid side. Its curvature is the area
// of the centers' triangle over the product of the radii. Descartes' equation gives that as a
// square root, but then neither the sign nor the size can be trusted where two circles nearly span
// a ring.
fn through_corners(a: Center, b: Center, c: Center, radii: [Integer; 3]) -> IntCircle {
  (across, up) = (b.x.sub(a.x), b.y.sub(a.y))
  twice_area = across.mul(c.y.sub(a.y)).sub(up.mul(c.x.sub(a.x)))
  twice_product = radii[0].mul(radii[1]).mul(radii[2]).shl(1)
  ab = radii[0].add(radii[1])

  // It passes through the point where a and b touch, and its center is straight to the left of the
  // line from a to b.
  x = twice_area.mul(a.x.mul(radii[1]).add(b.x.mul(radii[0]))).sub(twice_product.mul(up))
  y = twice_area.mul(a.y.mul(radii[1]).add(b.y.mul(radii[0]))).add(twice_product.mul(across))
  from_fractions(twice_product.mul(ab), twice_area.mul(ab), x, y)
}

// An IntCircle from three fractions with the same denominator.
fn from_fractions(bottom: Integer, curvature: Integer, x: Integer, y: Integer) -> IntCircle {
  IntCircle {
    bend: quotient(curvature.shl(bend_bits + working_bits), bottom),
    x: quotient(x.shl(fraction_bits), bottom),
    y: quotient(y.shl(fraction_bits), bottom),
  }
}

fn quotient(top: Integer, bottom: Integer) -> i128 {
  top.div_rounded(bottom, :half_even)?.to_i128()
    else panic("no drawn radius is under 1e-10 of the reach")
}
