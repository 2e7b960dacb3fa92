import ./apollonian { Drawing, Group, fill_drawing }
import ./plane { Shape }

// Any circle that a fill would add could have been drawn there instead.
test "a space holds each circle in its gap and no other, and its box has them" {
  group = each(
    Group.whole(-1, 2, 2, 3),
    Group.whole(-1, 2, 27, 38),
    Group.whole(-10, 11, 399, 434),
    Group.of_three(-1.0, 40.1, 77.7),
    Group.of_three(1.0, 1.0, 1.0),
    Group.of_three(1.0, 1.5, 900.0),
  )

  var shapes: List<Shape> = copy group.shapes()[..]
  shapes.remove(each(0, 1, 2, 3))
  drawing = Drawing.new(shapes, 1e-9)
  smallest = 0.02 / group.curvatures()[3]
  packing = fill_drawing(drawing, Window.everywhere(), max(smallest, 1e-4))
  for start in drawing.figure.starts {
    [a, b, c] = start.walls
    space = Space.between(drawing.solids[a], drawing.solids[b], drawing.solids[c])
    for circle in packing.circles[3..] {
      :disc(center, radius) = circle.shape else panic("only discs are added to gaps")
      is_inside = packing.address(circle).starts_with("{name_of(start.walls)}:")
      expect space.holds(Solid { center, radius, is_ring: false }) == is_inside
      if is_inside { expect space.box().has(center) }
    }
  }
}
