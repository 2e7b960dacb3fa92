// Which gap each circle came from, and so its address and the circles that it touches.

import ./gaps { Gap, IntCircle, Side, misfit }
import ./plane { Location }
import ./routes { Route }
import ./sources { Source }
import ./trios { GapName, are_contacts, name_of }

// A group's circles are a to d, and a drawing's count as a to c in each of their gaps. Every other
// has the letter that its three walls lack, so it shares none with a circle that it touches.
pub type Letter = a | b | c | d

pub type Id = index of Family.members

// Every circle that has been worked out, including those that aren't shown to the caller.
pub type Family {
  members: List<Member>,  // The starting circles are first.
  pub readonly starter_count: Size,
  pub readonly shown: Map<Location, Id> = Map(),  // The circles that the caller has been given.
  pub readonly places: ProofOnly<List<Place>>,
}
  claim @starter_count <= @members.size == @places.size
  claim every place in @places { is_walled(@places, place) }

  // An added circle's walls are older than it is. Only a group's own four have walls and no route.
  claim every at, place in @places {
    if place is :filling(_, walls, route) {
      every wall in walls {
        if route is none { are_in_group(at, Int(wall)) } else { Int(wall) < at }
      }
    }
  }

  // The lists have the circles that touch, and no others.
  claim every at, member in @members {
    every other in member.touching { touch(@places, at, Int(other)) }
  }
  claim every at, member in @members {
    every other in 0..@places.size {
      if touch(@places, at, other) {
        any id in member.touching { Int(id) == other }
      }
    }
  }

  // No gap is worked out twice, however many windows see it.
  claim every at, member in @members { has_lineage(@places, @starter_count, at, member) }
  claim every first in 0..@places.size {
    every second in 0..@places.size {
      if first != second and @places[first].route() is some(route) {
        @places[second].route() != route
      }
    }
  }

// A filling has its walls' ids and its route. For one of a group, the walls are the other three,
// and there's no route. A drawn circle has the drawn ones that it touches.
pub spec type Place = filling(Gap, [Id; 3], Route?) | drawn(List<Int>)

pub spec fn Place.route(self) -> Route? {
  if self is :filling(_, _, route) { route } else { none }
}

// Whether a circle is where its route says: in one of the figure's own gaps, or else in a part of
// its parent's gap.
spec fn has_lineage(places: [Place], starter_count: Int, at: Int, member: Member) -> Bool {
  some(:filling(_, walls, some(route))) = places.get(at) else return member.parent is none
  if walls.any(wall => Int(wall) >= at) { return false }
  side = route.sides.last()
    else return member.parent is none and starter_count <= at == starter_count + route.start
  outer = walls[side]
  starter_count <= Int(outer) < at
    and member.parent == outer
    and (every i in 0..3 { member.touching.get(i) == walls[i] })
    and is_part(places[Int(outer)], outer, side, places[at])
}

// Whether one place is the part of another's gap that's cut off from a side.
pub spec fn is_part(outer: Place, outer_id: Id, side: Side, inner: Place) -> Bool {
  outer is :filling(around, outer_walls, some(before))
    and inner is :filling(gap, walls, some(route))
    and route == before.then(side)
    and walls == outer_walls.with_item_at(side, outer_id)
    and around.part(side) returns _
    and around.part(side) == gap
}

// Whether a place's ids are those of circles. A gap's are three different ones, which are its
// walls.
pub spec fn is_walled(places: [Place], place: Place) -> Bool {
  match place {
    :filling(gap, [a, b, c], _) => are_walls(places, [Int(a), Int(b), Int(c)], gap)
    :drawn(others) => every other in others { 0 <= other < places.size }
  }
}

// A drawn circle has no one IntCircle, since it's fitted anew for each of its gaps.
pub spec fn are_walls(places: [Place], ids: [Int; 3], gap: Gap) -> Bool {
  [a, b, c] = ids
  a != b and a != c and b != c and every side, id in ids {
    0 <= id < places.size and if places[id] is :filling(own, _, _) { own.filler == gap.walls[side] }
  }
}

// Two circles touch if either is a wall of the other's gap, or if they're drawn touching.
pub spec fn touch(places: [Place], first: Int, second: Int) -> Bool {
  0 <= first < places.size
    and 0 <= second < places.size
    and (places[first].rests_on(second) or places[second].rests_on(first))
}

pub spec fn Place.rests_on(self, id: Int) -> Bool {
  match self {
    :filling(_, [a, b, c], _) => Int(a) == id or Int(b) == id or Int(c) == id
    :drawn(others) => others.has(id)
  }
}

// Where each circle is in the Packing's circles, if it's there.
pub spec fn Family.positions(self) -> [Int?] {
  claim result.size == @places.size

  @members.map(member => member.index)
}

// Whether this is an earlier family with more circles, none of which is shown.
pub spec fn Family.adds_to(self, earlier: Family) -> Bool {
  @starter_count == earlier.starter_count
    and identical(@shown, earlier.shown)
    and earlier.places.is_prefix_of(@places)
    and every at, position in @positions() {
      if at < earlier.places.size { position == earlier.positions()[at] } else { position is none }
    }
}

type Member {
  letter: Letter?,     // A drawn circle has none of its own.
  parent: Id?,         // The circle that left its gap. It's none if the starting circles did.
  touching: List<Id>,  // An added circle's begins with its three walls, in order.
  index: Int? = none,  // Its position in the Packing's circles, once it's there.
}

const group_size = 4

// Whether these are two different circles of a starting group.
spec fn are_in_group(first: Int, second: Int) -> Bool {
  first != second and first < group_size and second < group_size
}

// Begins with a starting group's circles.
pub fn Family.of_group(circles: [IntCircle; 4]) -> Family {
  claim result.places.size == result.starter_count == group_size
    and every position in result.positions() { position is none }
  claim every at, place in result.places {
    place is :filling(gap, _, none)
      and gap.filler == circles[at]
      and gap.walls == circles.without(at)
  }

  var family = Family {
    members: Letter.all.map(letter => Member { letter, parent: none, touching: [] }),
    starter_count: group_size,
    places: proof_only([]),
  }

  a = Id.at(family.members, 0)
  b = Id.at(family.members, 1)
  c = Id.at(family.members, 2)
  d = Id.at(family.members, 3)
  family.members[a].touching = [b, c, d]
  family.members[b].touching = [a, c, d]
  family.members[c].touching = [a, b, d]
  family.members[d].touching = [a, b, c]
  family.places = proof_only(
    [
      starting_place(circles, a, [b, c, d]),
      starting_place(circles, b, [a, c, d]),
      starting_place(circles, c, [a, b, d]),
      starting_place(circles, d, [a, b, c]),
    ]
  )

  family
}

spec fn starting_place(circles: [IntCircle; 4], id: Id, walls: [Id; 3]) -> Place {
  require Int(id) < group_size, every wall in walls { Int(wall) < group_size }

  around = [circles[Int(walls[0])], circles[Int(walls[1])], circles[Int(walls[2])]]
  :filling(Gap { walls: around, filler: circles[Int(id)] }, walls, none)
}

// Begins with a drawing's circles, given those that each one touches.
pub fn Family.of_drawing(touching: [List<Int>]) -> Family {
  proved require are_contacts(touching)
  claim result.places.size == result.starter_count == touching.size
    and every position in result.positions() { position is none }
  claim every at, place in result.places { place == :drawn(touching[at]) }

  var family = Family {
    members: touching.map(_ => Member { letter: none, parent: none, touching: [] }),
    starter_count: touching.size,
    places: proof_only(touching.map(others => Place.drawn(others))),
  }

  family.shown.reserve(touching.size)
  for at, others in touching {
    family.members[at].touching = others.map(other => Id.at(family.members, other))
  }

  family
}

pub fn Family.starter(self, at: Int) -> Id { Id.at(@members, at) }

// The circle that fills one of the figure's own gaps. It's added, unless it's been worked out
// before. These come straight after the starting circles, in order.
pub fn Family.first_filler(edit self, start: Size, walls: [Id; 3], place: ProofOnly<Place>) -> Id {
  spec is_new = (old @starter_count) + start == old @places.size

  proved require @starter_count + start < @places.size
    or (@starter_count + start == @places.size
      and is_walled(@places, place)
      and @is_next(walls, place))
  claim Int(result) == @starter_count + start and @adds_to(old self)
  claim @places == if is_new { old @places + [place] } else { old @places }

  at = @starter_count + start
  if at < @members.size { Id.at(@members, at) } else { @add(walls, place) }
}

// The circle that fills a part of another's gap. It's added, unless it's been worked out before.
pub fn Family.part(
  edit self,
  outer: Id,
  side: Side,
  walls: [Id; 3],
  place: ProofOnly<Place>,
) -> Id {
  proved require Int(outer) < @places.size, is_part(@places[Int(outer)], outer, side, place)
  proved require place is :filling(_, own, _) and own == walls, is_walled(@places, place)
  claim @places.get(Int(result)) == place and @adds_to(old self)
  claim @places == old @places or @places == old @places + [place]

  // The outer circle's walls are older than it, and passing over them saves a fill three lookups.
  known = @members[outer].touching.first_where(other => {
    other > outer and @members[other].parent == outer and @members[other].touching[side] == outer
  })

  if known is some(id) { return id }

  prove every at in 0..@places.size { @places[at].route() != place.route() } by {
    @part_is_at(outer, side, place, at)
  }

  @add(walls, place)
}

// The search in `part` finds the circle that has a part's route, and no other.
proof fn Family.part_is_at(self, outer: Id, side: Side, place: Place, at: Int) {
  spec member = @members[at]
  spec is_found = member.parent == outer and member.touching.get(side) == outer

  require Int(outer) < @places.size, 0 <= at < @places.size
  require is_part(@places[Int(outer)], outer, side, place)

  claim if is_found { @places[at] == place }
  claim if @places[at].route() == place.route() {
    is_found and at > Int(outer) and any id in @members[outer].touching { Int(id) == at }
  }

  prove has_lineage(@places, @starter_count, at, member) and is_walled(@places, @places[at])
  if @places[at].route() == place.route() {
    if member.parent is some(parent) {
      prove @places[Int(parent)].route() == @places[Int(outer)].route()
    }
  }
}

// Records the circle that fills the gap between three others.
pub fn Family.add(edit self, walls: [Id; 3], place: ProofOnly<Place>) -> Id {
  proved require is_walled(@places, place), @is_next(walls, place)
  claim Int(result) == old @places.size and @places == old @places + [place]
  claim @positions() == (old self).positions() + [none]

  taken = [@wall_letter(walls[0], :a), @wall_letter(walls[1], :b), @wall_letter(walls[2], :c)]
  letter = Letter.all.first_where(letter => not taken.has(letter))
    else panic("three walls can't have all four letters")

  newest = max(walls[0], max(walls[1], walls[2]))
  parent = if Int(newest) < @starter_count { none } else { some(newest) }
  @members.push(Member { letter, parent, touching: copy walls[..] })
  @places = proof_only(@places + [place])
  id = Id.at(@members, @members.size - 1)
  for wall in walls { @members[wall].touching.push(id) }
  id
}

// Whether a place is the next of the figure's own gaps, or a part that the family doesn't have yet.
pub spec fn Family.is_next(self, walls: [Id; 3], place: Place) -> Bool {
  :filling(_, own, some(route)) = place else return false
  own == walls
    and if route.sides.last() is some(side) {
      outer = walls[side]
      @starter_count <= Int(outer) < @places.size
        and (every wall in walls { wall <= outer })
        and is_part(@places[Int(outer)], outer, side, place)
        and every other in @places { other.route() != route }
    } else {
      @places.size == @starter_count + route.start
        and every wall in walls { Int(wall) < @starter_count }
    }
}

// A wall keeps its side in every part of a gap, so that's what a drawn circle's letter goes by.
fn Family.wall_letter(self, wall: Id, if_drawn: Letter) -> Letter {
  @members[wall].letter else if_drawn
}

pub fn Family.gap_count(self) -> Int { @members.size - @starter_count }

pub fn Family.show(edit self, id: Id, index: Int, location: Location) {
  require Int(id) < @members.size, @members[id].index is none
  claim @places == old @places
    and @positions() == (old self).positions().with_item_at(Int(id), index)
  claim not (old @shown).has(location) and every other: Location {
    @shown.get(other) == if other == location { some(id) } else { (old @shown).get(other) }
  }

  @members[id].index = index
  if @shown.put(location, id) is not none { panic("no two discs have the same center") }
}

// It's none if the circle isn't shown, or if the id is a larger family's.
pub fn Family.position(self, id: Id) -> Int? {
  claim result == if Int(id) < @places.size { @positions()[Int(id)] } else { none }

  (try @members.get(Int(id))).index
}

// Notes a new position for a circle that's already shown.
pub fn Family.move(edit self, id: Id, index: Int) {
  claim @places == old @places
    and @positions() == (old self).positions().with_item_at(Int(id), index)

  @members[id].index = index
}

// The letter that a caller reads, which is :a for a drawn circle.
pub fn Family.letter(self, id: Id) -> Letter { @members[id].letter else :a }

// An address is worked out on demand because, where two circles meet, it can be a million letters
// long.
pub fn Family.address(self, id: Id, source: Source) -> Text {
  if Int(id) < @starter_count {
    return match source {
      :group(_) => @letter(id).name.upper_ascii()
      :drawing(_) => "{Int(id) + 1}"
    }
  }

  var bytes: List<u8> = [@letter(id).ascii()], eldest = id
  while @members[eldest].parent is some(parent) {
    bytes.push(@letter(parent).ascii())
    eldest = parent
  }

  bytes.reverse()
  letters = bytes.into_text() else panic("the letters are ASCII")
  match source {
    :group(_) => letters
    :drawing(_) => "{@name_of_gap(eldest)}:{letters}"
  }
}

fn Letter.ascii(self) -> u8 { 'a' + u8(Int(self)) }

// For a circle that fills one of a drawing's own gaps.
fn Family.name_of_gap(self, filler: Id) -> GapName {
  walls = @members[filler].touching
  name_of([Int(walls[0]), Int(walls[1]), Int(walls[2])])
}

// The positions of the circles that touch this one and are shown, lowest first.
pub fn Family.contacts(self, id: Id) -> List<Int> {
  claim every position in result {
    any other in 0..@places.size {
      touch(@places, Int(id), other) and @positions()[other] == position
    }
  }

  claim every other, shown in @positions() {
    if shown is some(position) and touch(@places, Int(id), other) { result.has(position) }
  }

  @members[id].touching.filter_map(other => @members[other].index).sorted()
}

// Of four circles that all touch, the newest fills the gap between the other three.
pub proof fn Family.four_make_a_gap(self, a: Int, b: Int, c: Int, d: Int) {
  require touch(@places, a, b), touch(@places, a, c), touch(@places, a, d)
  require touch(@places, b, c), touch(@places, b, d), touch(@places, c, d)
  require a < d, b < d, c < d, every place in @places { place is :filling(_, _, _) }
  claim @places[d] is :filling(gap, _, _)
    and misfit(@bend(a), @bend(b), @bend(c), @bend(d)) == gap.misfit()

  prove @places[d].rests_on(a) and @places[d].rests_on(b) and @places[d].rests_on(c)
  prove a != b and a != c and b != c
  prove is_walled(@places, @places[d])
}

pub spec fn Family.bend(self, id: Int) -> Int {
  require 0 <= id < @places.size

  if @places[id] is :filling(gap, _, _) { gap.filler.bend } else { 0 }
}
