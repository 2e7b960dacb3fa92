// Which gap each circle came from, and so its address and the circles that it touches.

// The starting circles are a to d, and every other has the letter that its three walls lack. So
// circles that touch never share a letter.
pub type Letter = a | b | c | d

pub type Id = index of Family.members

// Every circle that has been worked out, including those that aren't shown to the caller.
pub type Family { members: List<Member> }

type Member {
  letter: Letter,
  parent: Id?,  // The circle that left its gap. It's none if the starting group did.
  touching: List<Id>,
  index: Int? = none,  // Its position in the Packing's circles, once it's there.
}

const group_size = 4

// Begins with a starting group's circles.
pub fn Family.new() -> Family {
  var family = Family {
    members: Letter.all.map(letter => Member { letter, parent: none, touching: [] }),
  }

  ids = Letter.all.map(letter => family.starter(letter))
  for id in ids {
    family.members[id].touching = ids.filter(other => other != id)
  }

  family
}

pub fn Family.starter(self, letter: Letter) -> Id { Id.at(@members, Int(letter)) }

// Records the circle that fills the gap between three others.
pub fn Family.add(edit self, walls: [Id; 3]) -> Id {
  letter = Letter.all.first_where(letter => walls.all(wall => @members[wall].letter != letter))
    else panic("three walls can't have all four letters")

  newest = max(walls[0], max(walls[1], walls[2]))
  parent = if Int(newest) < group_size { none } else { some(newest) }
  @members.push(Member { letter, parent, touching: copy walls[..] })
  id = Id.at(@members, @members.size - 1)
  for wall in walls { @members[wall].touching.push(id) }
  id
}

pub fn Family.gap_count(self) -> Int { @members.size - group_size }

pub fn Family.show(edit self, id: Id, index: Int) { @members[id].index = index }

pub fn Family.letter(self, id: Id) -> Letter { @members[id].letter }

// An address is worked out on demand because, where two circles meet, it can be a million letters
// long.
pub fn Family.address(self, id: Id) -> Text {
  if Int(id) < group_size { return @letter(id).name.upper_ascii() }

  var letters = List<Letter>(), next = some(id)
  while next is some(ancestor) {
    letters.push(@letter(ancestor))
    next = @members[ancestor].parent
  }

  var address = ""
  for letter in reverse letters { address.add(letter.name) }
  address
}

// The positions of the circles that touch this one and are shown, lowest first.
pub fn Family.contacts(self, id: Id) -> List<Int> {
  @members[id].touching.filter_map(other => @members[other].index).sorted()
}
