// Finds the circles that are near a place, without trying every circle of a large drawing.

import ./plane { Window }
import ./solids { Solid }

const leaf_size = 8

// The box takes in all the circles below it. A leaf has their positions in the drawing.
pub type Tree { box: Window, below: Below }

type Below = leaf(List<Int>) | halves(Tree, Tree)

// How many times a position is in the tree.
pub spec fn Tree.count_of(self, at: Int) -> Int {
  claim result >= 0

  match @below {
    :leaf(members) => members.count_of(at)
    :halves(low, high) => low.count_of(at) + high.count_of(at)
  }
}

pub fn Tree.new(solids: [Solid]) -> Tree {
  claim every at: Int { result.count_of(at) == Int(0 <= at < solids.size) }

  var members = List<Int>()
  for next in 0..solids.size { members.push(next) }
  grow(solids, members)
}

fn grow(solids: [Solid], take members: List<Int>) -> Tree {
  claim every at: Int { result.count_of(at) == (old members).count_of(at) }

  box = Window.spanning(members.map(at => solids[at].box()))
  if members.size <= leaf_size { return Tree { box, below: :leaf(members) } }

  spread = Window.spanning(members.map(at => Window.around(solids[at].center, 0.0)))
  is_wide = spread.right - spread.left > spread.top - spread.bottom
  members.sort_by(at => if is_wide { solids[at].center.x } else { solids[at].center.y })
  rest = members.split_off(members.size / 2)

  // allow(may-not-terminate): each level has half the circles of the one above.
  Tree { box, below: :halves(grow(solids, members), grow(solids, rest)) }
}

// Whether any circle passes a test, out of those whose boxes meet an area, and a few more.
pub fn Tree.any_near(self, area: Window, passes: fn(Int) -> Bool) -> Bool {
  if @box.overlap(area).is_empty() { return false }
  match @below {
    :leaf(members) => members.any(passes)
    :halves(low, high) => low.any_near(area, passes) or high.any_near(area, passes)
  }
}

// The positions of those circles, in no particular order.
pub fn Tree.near(self, area: Window) -> List<Int> {
  claim every at: Int { result.count_of(at) <= @count_of(at) }

  if @box.overlap(area).is_empty() { return [] }
  match @below {
    :leaf(members) => members
    :halves(low, high) => low.near(area) + high.near(area)
  }
}
