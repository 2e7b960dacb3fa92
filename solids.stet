// Solid shapes: the room between two, and whether several cover all of a window's outline.

import ./plane { Point, Shape, Window }

// The inside of a circle, or for a ring the outside.
pub data Solid { center: Point, radius: F64, is_ring: Bool }

// It's 0 if they touch, and negative if they overlap. They can't both be rings.
pub fn Solid.room_to(self, other: Solid) -> F64 {
  distance = @center.distance_to(other.center)
  if @is_ring { return @radius - other.radius - distance }
  if other.is_ring { return other.radius - @radius - distance }
  distance - (@radius + other.radius)
}

pub fn Solid.shape(self) -> Shape {
  if @is_ring { :ring(@center, @radius) } else { :disc(@center, @radius) }
}

pub fn Solid.box(self) -> Window {
  if @is_ring { Window.everywhere() } else { Window.around(@center, @radius) }
}

// One of the solids has to be a ring, since the window may be endless.
pub fn cover_outline(solids: [Solid], window: Window) -> Bool {
  mirrored =
    solids.map(solid => Solid { ..solid, center: Point { x: solid.center.y, y: solid.center.x } })

  [window.bottom, window.top].all(y => cover_row(solids, y, window.left, window.right))
    and [window.left, window.right].all(x => cover_row(mirrored, x, window.bottom, window.top))
}

// Moves along the row from solid to solid, and stops at a point that's in none of them.
fn cover_row(solids: [Solid], y: F64, left: F64, right: F64) -> Bool {
  var x = left
  while x <= right {
    start = x
    for solid in solids { x = solid.way_out(x, y) else return true }
    if x == start { return false }
  }

  true
}

// The least x, from this one on, that's clear of the solid at this height.
fn Solid.way_out(self, x: F64, y: F64) -> F64? {
  rise = (y - @center.y).abs()
  if rise > @radius {
    return if @is_ring { none } else { x }
  }

  half_chord = ((@radius - rise) * (@radius + rise)).sqrt()
  (left, right) = (@center.x - half_chord, @center.x + half_chord)
  if @is_ring {
    return if x > right { none } else { max(x, left) }
  }

  if left < x < right { right } else { x }
}
