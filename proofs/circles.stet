// What the bookkeeping of other modules needs to say about a Circle.

part of circles

// Whether it has its exact bend as a whole curvature, just when the figure is whole.
internal spec fn Circle.is_exact(self, figure: Figure) -> Bool {
  if @whole_curvature is some(whole) {
    figure.is_whole and whole == @bend
  } else {
    not figure.is_whole
  }
}

internal spec fn Circle.is_no_smaller(self, other: Circle) -> Bool {
  @radius >= other.radius
    and @curvature <= other.curvature
    and (@whole_curvature else 0) <= (other.whole_curvature else 0)
}

internal spec fn Circle.moved_to(self, index: Int) -> Circle { Circle { ..self, index } }

internal spec fn Circle.is_moved(self, earlier: Circle) -> Bool {
  identical(self, earlier.moved_to(@index))
}
