// The arithmetic of gaps. It's all in integers, so no rounding builds up however deep a gap is.

// A circle as three numbers: its curvature, and its curvature times each coordinate of its center.
// The group that it comes from chooses their units. A ring, which holds the other circles inside
// it, has a negative bend. A line has a bend of 0, and x and y point to its solid side.
pub data IntCircle { bend: i128, x: i128, y: i128 }

// One of a gap's three walls.
pub type Side = Int where 0 <= it < 3

// The space between three touching circles, and the circle in it that touches them all.
pub data Gap { walls: [IntCircle; 3], filler: IntCircle }

// Exactly two circles touch three that touch each other. Given one, this returns the other.
pub fn other_circle(a: IntCircle, b: IntCircle, c: IntCircle, known: IntCircle) -> IntCircle {
  // Adding doubles an i128 more quickly than multiplying does.
  (bend, x, y) = (a.bend + b.bend + c.bend, a.x + b.x + c.x, a.y + b.y + c.y)
  IntCircle { bend: bend + bend - known.bend, x: x + x - known.x, y: y + y - known.y }
}

// Returns one of the three gaps that the filler leaves: the one that it cuts off from a given wall.
// The filler takes that wall's place.
pub fn Gap.part(self, side: Side) -> Gap {
  claim result.walls == @walls.with_item_at(side, @filler)
  claim result.is_opposite(@walls[side]) and result.misfit() == @misfit()
  claim if narrow(self) { narrow(result) and result.filler.bend >= @filler.bend }

  var walls = @walls
  walls[side] = @filler
  Gap { walls, filler: other_circle(walls[0], walls[1], walls[2], @walls[side]) }
}

// The circle through the gap's three corners, which is solid on the side away from the gap. The gap
// is just what this and the walls leave clear.
pub fn Gap.fence(self) -> IntCircle {
  [a, b, c] = @walls
  IntCircle {
    bend: (a.bend + b.bend + c.bend - @filler.bend) / 2,
    x: (a.x + b.x + c.x - @filler.x) / 2,
    y: (a.y + b.y + c.y - @filler.y) / 2,
  }
}

// In a narrow gap, circles only get smaller. The others are a gap that runs more than halfway
// around a ring, and the open space outside three circles.
pub fn Gap.is_narrow(self) -> Bool {
  claim result == narrow(self)

  a = @walls[0].bend
  b = @walls[1].bend
  c = @walls[2].bend
  a + b >= 0 and a + c >= 0 and b + c >= 0 and @filler.bend >= a + b + c
}

// The same for claims, where no sum can overflow.
pub spec fn narrow(gap: Gap) -> Bool {
  (a, b, c) = (gap.walls[0].bend, gap.walls[1].bend, gap.walls[2].bend)
  min(a + b, min(a + c, b + c)) >= 0 and gap.filler.bend >= a + b + c
}

// A wide gap may be part of a crescent, between its ring and a circle that's larger than any that
// the crescent has room for. If so, no circle in the gap has a lower bend than this.
pub fn Gap.crescent_bend(self) -> i128? {
  claim if result is some(least) { least > 0 and @has_none_below(least) }

  (a, b, c) = @bends_in_order()
  if a + b <= 0 { return none }

  // The circles that touch both a and b form a chain, which begins with c and the filler. Its bends
  // lie on a parabola, and this is the lowest point.
  slope = c + a + b - @filler.bend
  drop = slope.mul_div(slope, 4 * (a + b), :ceiling) else panic("the drop is less than c")
  if c - drop >= b { c - drop } else { none }
}

fn Gap.bends_in_order(self) -> (i128, i128, i128) {
  (a, b, c) = (@walls[0].bend, @walls[1].bend, @walls[2].bend)
  (min(a, min(b, c)), max(min(a, b), min(max(a, b), c)), max(a, max(b, c)))
}

// Two reasons why no circle in a gap has a lower bend: the gap is narrow, or it's in a crescent.
pub spec fn Gap.has_none_below(self, least: Int) -> Bool {
  opaque

  (a, b, c) = @bends_in_order()
  (narrow(self) and @filler.bend >= least)
    or (a + b > 0 and least >= b and chain_stays_over(least, a + b, c, @filler.bend))
}

spec fn chain_stays_over(least: Int, pair: Int, first: Int, second: Int) -> Bool {
  4 * pair * (first - least) >= (first + pair - second) * (first + pair - second)
}

// Either reason bounds the filler, and leaves a reason for each part.
pub proof fn Gap.parts_have_none_below(self, least: Int, side: Side) {
  require @has_none_below(least)
  claim @filler.bend >= least
  claim if @part(side) returns part { part.has_none_below(least) }
}

// Descartes' equation has two answers for a gap's walls, which add up to twice the walls. This says
// that the filler is one and a given circle is the other.
pub spec fn Gap.is_opposite(self, other: IntCircle) -> Bool {
  @filler.bend + other.bend == 2 * @walls.sum(wall => wall.bend)
    and @filler.x + other.x == 2 * @walls.sum(wall => wall.x)
    and @filler.y + other.y == 2 * @walls.sum(wall => wall.y)
}

// By Descartes' theorem, this is 0 exactly when circles of these curvatures can all touch.
pub spec fn misfit(a: Int, b: Int, c: Int, d: Int) -> Int {
  2 * (a * a + b * b + c * c + d * d) - (a + b + c + d) * (a + b + c + d)
}

pub spec fn Gap.misfit(self) -> Int {
  misfit(@walls[0].bend, @walls[1].bend, @walls[2].bend, @filler.bend)
}
