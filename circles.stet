// A circle as a caller sees it: making one, and comparing two.

part proofs/circles

import ./family { Family, Id, Letter }
import ./figures { Figure }
import ./gaps { IntCircle }
import ./groups { Group }
import ./plane { Shape }
import ./scales { Scale }
import ./solids { Solid }

pub type Circle {
  pub readonly index: Int,      // Its position in its Packing's circles.
  pub readonly letter: Letter,  // It can pick a color. A drawn circle's is :a, and means nothing.
  pub readonly shape: Shape,
  pub readonly radius: F64,            // A line's is infinite.
  pub readonly curvature: F64,         // One over the radius, and negative for a ring.
  pub readonly whole_curvature: Int?,  // The exact curvature, if the starting group is whole.
  internal readonly id: Id,

  // Circles that read the same size may differ in this, so no answer can go by it. A drawn circle
  // has no one bend, and this is 0.
  internal readonly bend: ProofOnly<i128>,
}

// A circle is the same whichever fill it came from, so this goes by all that a caller can read,
// apart from the index.
pub Circle is Equal {
  fn equals(self, other: Self) -> Bool {
    @letter == other.letter and @shape == other.shape and @is_same_size(other)
  }
}

fn Circle.is_same_size(self, other: Circle) -> Bool {
  @radius == other.radius
    and @curvature == other.curvature
    and @whole_curvature == other.whole_curvature
}

// For two discs. Sizes that are very close may differ in only one of these.
internal fn Circle.is_larger(self, other: Circle) -> Bool {
  @radius > other.radius
    or @curvature < other.curvature
    or (@whole_curvature is some(own) and other.whole_curvature is some(theirs) and own < theirs)
}

// The fields of a Circle that say where it is and how large.
pub data Measures {
  shape: Shape,
  radius: F64,
  curvature: F64,
  whole_curvature: Int?,
  bend: ProofOnly<i128>,
}

pub fn Measures.of(figure: Figure, circle: IntCircle, shape: Shape) -> Measures {
  claim result.bend == circle.bend and identical(result.radius, figure.scale.radius_of(circle.bend))
  claim if result.whole_curvature is some(whole) {
    figure.is_whole and whole == circle.bend
  } else {
    not figure.is_whole
  }

  Measures {
    shape,
    radius: figure.scale.radius_of(circle.bend),
    curvature: figure.scale.curvature_of(circle.bend),
    whole_curvature: if figure.is_whole { Int(circle.bend) } else { none },
    bend: proof_only(circle.bend),
  }
}

// A drawn circle is just as the caller gave it.
pub fn Measures.of_drawn(solid: Solid) -> Measures {
  Measures {
    shape: solid.shape(),
    radius: solid.radius,
    curvature: (if solid.is_ring { -1.0 } else { 1.0 }) / solid.radius,
    whole_curvature: none,
    bend: proof_only(0),
  }
}

// Makes the Circle that the caller sees, and notes its position for the contact lists. It's inline
// so that a fill doesn't copy each circle's measures.
pub inline fn show(edit family: Family, id: Id, index: Int, measures: Measures) -> Circle {
  claim result.index == index and result.id == id
  claim family.places == old family.places and (old family).positions().get(Int(id)) is some(none)
  claim family.positions() == (old family).positions().with_item_at(Int(id), index)

  Measures { shape, radius, curvature, whole_curvature, bend } = measures
  family.show(id, index, shape.location())
  Circle { index, letter: family.letter(id), shape, radius, curvature, whole_curvature, id, bend }
}

// Gives a circle another position, and notes that one.
internal fn Circle.move_to(edit self, edit family: Family, index: Int) {
  @index = index
  family.move(@id, index)
}

// The rest are terms of the laws in proved.stet, and of the public claims.

// Whether this is how a caller sees a disc.
internal spec fn Circle.shows(self, scale: Scale, int_circle: IntCircle) -> Bool {
  opaque

  @bend == int_circle.bend
    and identical(@shape, :disc(scale.center_of(int_circle), scale.radius_of(int_circle.bend)))
    and identical(@radius, scale.radius_of(int_circle.bend))
    and identical(@curvature, scale.curvature_of(int_circle.bend))
}

// The same for one of a group's four circles, which may be a ring or a line.
internal spec fn Circle.is_starter(self, group: Group, at: Int) -> Bool {
  require 0 <= at < 4

  @bend == group.bends[at]
    and (if group.int_circles() returns int_circles {
      identical(@shape, group.shape_of(int_circles[at]))
    })
    and identical(@radius, group.scale.radius_of(@bend))
    and identical(@curvature, group.scale.curvature_of(@bend))
}

internal spec fn Circle.looks_like(self, other: Circle) -> Bool {
  identical(@shape, other.shape)
    and identical(@radius, other.radius)
    and identical(@curvature, other.curvature)
    and @whole_curvature == other.whole_curvature
}
