// The units of a figure's IntCircles, which turn them into the caller's own lengths.

import ./gaps { IntCircle }
import ./plane { Point }

// An IntCircle's x and y are counted in steps of 2^-80, and unless the figure is whole, a circle as
// large as the figure has a bend of 84 bits. An i128 then has room for circles a trillionth the
// size of the figure, which is also about as fine as an F64 can place them.
pub const fraction_bits = 80
pub const bend_bits = 84
pub const one: i128 = 1 << fraction_bits

pub type Unit = F64 where 0.0 < it <= F64.max_value()

// The unit is the bend that stands for a curvature of 1.
pub data Scale { unit: Unit }

pub fn Scale.curvature_of(self, bend: i128) -> F64 { F64(bend) / @unit }

pub fn Scale.radius_of(self, bend: i128) -> F64 { @unit / F64(bend).abs() }

pub fn Scale.center_of(self, circle: IntCircle) -> Point {
  divisor = @curvature_of(circle.bend) * F64(one)
  Point { x: F64(circle.x) / divisor, y: F64(circle.y) / divisor }
}

// Rounding never puts two integers out of order. The prover knows that only of those that fit in an
// Int, so claims about larger ones suppose it, and scales.tests tries it.
pub spec fn rounding_keeps_order() -> Bool {
  every low: i128 {
    every high: i128 {
      if 0 <= low <= high { 0.0 <= F64(low) <= F64(high) }
    }
  }
}

pub proof fn Scale.sizes_follow_bends(self, low: i128, high: i128) {
  require 0 <= low <= high, high <= Int.max_value() or rounding_keeps_order()
  claim @radius_of(low) >= @radius_of(high) and @curvature_of(low) <= @curvature_of(high)
}
