// Drawings that several tests use.

import apollonian { Point, Shape }

pub fn disc(x: F64, y: F64, radius: F64) -> Shape { :disc(Point { x, y }, radius) }

pub fn ring(x: F64, y: F64, radius: F64) -> Shape { :ring(Point { x, y }, radius) }

// A ring, a hub and six petals, measured to within 0.001.
pub const rose: List<Shape> = [
  ring(100.0, 50.0, 30.0),
  disc(100.0, 50.0, 10.0),
  disc(120.0, 50.0, 10.0),
  disc(110.0, 67.321, 10.0),
  disc(90.0, 67.321, 10.0),
  disc(80.0, 50.0, 10.0),
  disc(90.0, 32.679, 10.0),
  disc(110.0, 32.679, 10.0),
]
