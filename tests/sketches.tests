// Drawings that several tests use.

import apollonian { Point, Shape }

pub fn disc(x: F64, y: F64, radius: F64) -> Shape { :disc(Point { x, y }, radius) }

pub fn ring(x: F64, y: F64, radius: F64) -> Shape { :ring(Point { x, y }, radius) }

// A ring, a hub and six petals, measured to within 0.001.
pub const rose: List<Shape> = [
  ring(100.0, 50.0, 30.0),
  disc(100.0, 50.0, 10.0),
  disc(120.0, 50.0, 10.0),
  disc(110.0, 67.321, 10.0),
  disc(90.0, 67.321, 10.0),
  disc(80.0, 50.0, 10.0),
  disc(90.0, 32.679, 10.0),
  disc(110.0, 32.679, 10.0),
]

// These touch exactly. The first has a ring, which the discs don't span.
pub const two_in_ring: List<Shape> = [ring(0.0, 0.0, 6.0), disc(4.0, 0.0, 2.0), disc(0.0, 3.0, 3.0)]
pub const three_discs: List<Shape> = [disc(0.0, 0.0, 1.0), disc(3.0, 0.0, 2.0), disc(0.0, 4.0, 3.0)]

// Two discs that span their ring. Each misses it by 0.0001, and the other by twice that.
pub const halves: List<Shape> = [
  ring(0.0, 0.0, 1.0),
  disc(0.0, 0.5, 0.4999),
  disc(0.0, -0.5, 0.4999),
]

pub const square_of_four: List<Shape> = [
  disc(0.0, 0.0, 1.0),
  disc(2.0, 0.0, 1.0),
  disc(2.0, 2.0, 1.0),
  disc(0.0, 2.0, 1.0),
]

// Three circles, each pair of which misses by a given length. A negative first radius is a ring's.
pub fn trio(radii: [F64; 3], misses: [F64; 3], origin: F64) -> List<Shape> {
  [a, b, c] = radii
  (ab, ac, bc) = ((a + b + misses[0]).abs(), (a + c + misses[1]).abs(), b + c + misses[2])

  // The angle at the first center, by a formula that keeps its accuracy in a thin triangle.
  half = (ab + ac + bc) / 2.0
  angle = 2.0 * ((half - ab) * (half - ac)).sqrt().atan2((half * (half - bc)).sqrt())
  [
    if a < 0.0 { ring(origin, origin, -a) } else { disc(origin, origin, a) },
    disc(origin + ab * 0.6, origin + ab * 0.8, b),
    disc(
      origin + ac * (angle + 0.8.atan2(0.6)).cos(),
      origin + ac * (angle + 0.8.atan2(0.6)).sin(),
      c,
    ),
  ]
}

pub fn parts(shape: Shape) -> (Point, F64) {
  match shape {
    :disc(center, radius) | :ring(center, radius) => (center, radius)
    :line(_) => panic("a drawing has no lines")
  }
}

pub fn placed(shape: Shape, center: Point, radius: F64) -> Shape {
  if shape is :ring(_, _) { :ring(center, radius) } else { :disc(center, radius) }
}

// A turn about the origin, then a shift, and then a change of scale.
pub data Motion { degrees: u16, x: i16, y: i16, power: i8 }

pub fn Motion.scale(self) -> F64 { 5.0.powi(@power) }

pub fn Motion.of(self, shape: Shape) -> Shape {
  (center, radius) = parts(shape)
  angle = F64(@degrees).to_radians()
  x = center.x * angle.cos() - center.y * angle.sin() + F64(@x) / 70.0
  y = center.x * angle.sin() + center.y * angle.cos() + F64(@y) / 70.0
  placed(shape, Point { x: x * @scale(), y: y * @scale() }, radius * @scale())
}
