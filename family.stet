// Which gap each circle came from, and so its address and the circles that it touches.

import ./gaps { Disc, Gap, misfit }

// The starting circles are a to d, and every other has the letter that its three walls lack. So
// circles that touch never share a letter.
pub type Letter = a | b | c | d

pub type Id = index of Family.members

// Every circle that has been worked out, including those that aren't shown to the caller.
pub type Family { members: List<Member>, pub readonly places: ProofOnly<List<Place>> }
  claim @members.size == @places.size >= group_size
  claim every place in @places { is_walled(@places, place) }
  claim every at, place in @places {
    every wall in place.walls { Int(wall) < max(at, group_size) and Int(wall) != at }
  }

  // The lists have the circles that touch, and no others.
  claim every at, member in @members {
    every other in member.touching { touch(@places, at, Int(other)) }
  }
  claim every at, place in @places {
    every wall in place.walls {
      @members[at].touching.has(wall) and any other in @members[wall].touching { Int(other) == at }
    }
  }

// The gap that a circle fills, and the ids of its walls. A starting circle's are the other three.
pub data Place { gap: Gap, walls: [Id; 3] }

// Whether a place's ids are those of three different circles, which are its gap's walls.
pub spec fn is_walled(places: [Place], place: Place) -> Bool {
  are_walls(places, [Int(place.walls[0]), Int(place.walls[1]), Int(place.walls[2])], place.gap)
}

pub spec fn are_walls(places: [Place], ids: [Int; 3], gap: Gap) -> Bool {
  [a, b, c] = ids
  a != b and a != c and b != c and every side, id in ids {
    0 <= id < places.size and places[id].gap.filler == gap.walls[side]
  }
}

// Two circles touch if either is a wall of the other's gap.
pub spec fn touch(places: [Place], first: Int, second: Int) -> Bool {
  0 <= first < places.size
    and 0 <= second < places.size
    and (places[first].has_wall(second) or places[second].has_wall(first))
}

pub spec fn Place.has_wall(self, id: Int) -> Bool {
  Int(@walls[0]) == id or Int(@walls[1]) == id or Int(@walls[2]) == id
}

// Where each circle is in the Packing's circles, if it's there.
pub spec fn Family.positions(self) -> [Int?] {
  claim result.size == @places.size

  @members.map(member => member.index)
}

// Whether this is an earlier family with more circles, none of which is shown.
pub spec fn Family.adds_to(self, earlier: Family) -> Bool {
  earlier.places.is_prefix_of(@places) and every at, position in @positions() {
    if at < earlier.places.size { position == earlier.positions()[at] } else { position is none }
  }
}

type Member {
  letter: Letter,
  parent: Id?,  // The circle that left its gap. It's none if the starting group did.
  touching: List<Id>,
  index: Int? = none,  // Its position in the Packing's circles, once it's there.
}

const group_size = 4

// Begins with a starting group's circles.
pub fn Family.new(discs: [Disc; 4]) -> Family {
  claim result.places.size == group_size
    and every position in result.positions() { position is none }
  claim every at, place in result.places {
    place.gap.filler == discs[at] and place.gap.walls == discs.without(at)
  }

  var family = Family {
    members: Letter.all.map(letter => Member { letter, parent: none, touching: [] }),
    places: proof_only([]),
  }

  a = Id.at(family.members, 0)
  b = Id.at(family.members, 1)
  c = Id.at(family.members, 2)
  d = Id.at(family.members, 3)
  family.members[a].touching = [b, c, d]
  family.members[b].touching = [a, c, d]
  family.members[c].touching = [a, b, d]
  family.members[d].touching = [a, b, c]
  family.places = proof_only(
    [
      starting_place(discs, a, [b, c, d]),
      starting_place(discs, b, [a, c, d]),
      starting_place(discs, c, [a, b, d]),
      starting_place(discs, d, [a, b, c]),
    ]
  )

  family
}

spec fn starting_place(discs: [Disc; 4], id: Id, walls: [Id; 3]) -> Place {
  require Int(id) < group_size, every wall in walls { Int(wall) < group_size }

  around = [discs[Int(walls[0])], discs[Int(walls[1])], discs[Int(walls[2])]]
  Place { gap: Gap { walls: around, filler: discs[Int(id)] }, walls }
}

pub fn Family.starter(self, at: Int) -> Id { Id.at(@members, at) }

// Records the circle that fills the gap between three others.
pub fn Family.add(edit self, walls: [Id; 3], gap: ProofOnly<Gap>) -> Id {
  proved require is_walled(@places, Place { gap, walls })
  claim Int(result) == old @places.size and @places == old @places + [Place { gap, walls }]
  claim @positions() == (old self).positions() + [none]

  letter = Letter.all.first_where(letter => walls.all(wall => @members[wall].letter != letter))
    else panic("three walls can't have all four letters")

  newest = max(walls[0], max(walls[1], walls[2]))
  parent = if Int(newest) < group_size { none } else { some(newest) }
  @members.push(Member { letter, parent, touching: copy walls[..] })
  @places = proof_only(@places + [Place { gap, walls }])
  id = Id.at(@members, @members.size - 1)
  for wall in walls { @members[wall].touching.push(id) }
  id
}

pub fn Family.gap_count(self) -> Int { @members.size - group_size }

pub fn Family.show(edit self, id: Id, index: Int) {
  require Int(id) < @members.size, @members[id].index is none
  claim @places == old @places
    and @positions() == (old self).positions().with_item_at(Int(id), index)

  @members[id].index = index
}

pub fn Family.letter(self, id: Id) -> Letter { @members[id].letter }

// An address is worked out on demand because, where two circles meet, it can be a million letters
// long.
pub fn Family.address(self, id: Id) -> Text {
  if Int(id) < group_size { return @letter(id).name.upper_ascii() }

  var letters = List<Letter>(), next = some(id)
  while next is some(ancestor) {
    letters.push(@letter(ancestor))
    next = @members[ancestor].parent
  }

  var address = ""
  for letter in reverse letters { address.add(letter.name) }
  address
}

// The positions of the circles that touch this one and are shown, lowest first.
pub fn Family.contacts(self, id: Id) -> List<Int> {
  claim every position in result {
    any other in 0..@places.size {
      touch(@places, Int(id), other) and @positions()[other] == position
    }
  }

  claim every other, shown in @positions() {
    if shown is some(position) and touch(@places, Int(id), other) { result.has(position) }
  }

  @members[id].touching.filter_map(other => @members[other].index).sorted()
}

// Of four circles that all touch, the newest fills the gap between the other three.
pub proof fn Family.four_make_a_gap(self, a: Int, b: Int, c: Int, d: Int) {
  require touch(@places, a, b), touch(@places, a, c), touch(@places, a, d)
  require touch(@places, b, c), touch(@places, b, d), touch(@places, c, d)
  require a < d, b < d, c < d
  claim misfit(@bend(a), @bend(b), @bend(c), @bend(d)) == @places[d].gap.misfit()

  prove @places[d].has_wall(a) and @places[d].has_wall(b) and @places[d].has_wall(c)
  prove a != b and a != c and b != c
  prove is_walled(@places, @places[d])
}

pub spec fn Family.bend(self, id: Int) -> Int {
  require 0 <= id < @places.size

  @places[id].gap.filler.bend
}
