// Starting groups: checking their curvatures, and placing their circles in the plane.

import big { Integer }
import ./completing { complete }
import ./figures { Figure, Start }
import ./gaps { Gap, IntCircle, misfit, other_circle }
import ./plane { Shape, Window }
import ./refusals { FillError }
import ./scales { Scale, Unit, one }
import ./views { View }

const finest_share = 1e-12

// The figure is worked out from the group's circles, which magnifies their rounding by up to the
// ratio of their sizes. Within this ratio, the error stays as small as an F64's own.
const max_size_ratio = 1_000_000_000

// Every circle on the way to the window is kept for the addresses, so a window that's far along a
// strip would use up memory before it showed anything.
const max_strip_radii = 1e7

pub type GroupError = cannot_touch | no_ring | too_uneven | out_of_range

GroupError is Shown {
  fn text(self) -> Text {
    match self {
      :cannot_touch => "circles of these curvatures can't all touch each other"
      :no_ring => "no ring around these three circles touches them all"
      :out_of_range => "a curvature has to be 0, or from 1e-100 to 1e100 with either sign"
      :too_uneven => "one starting circle is over a billion times the size of another"
    }
  }
}

// Four circles that all touch each other, in order of rising curvature.
pub type Group {
  internal readonly bends: [i128; 4],
  internal readonly scale: Scale,
  pub readonly is_whole: Bool,  // Whether all four curvatures are whole numbers.
}
  claim if @is_whole { misfit(@bends[0], @bends[1], @bends[2], @bends[3]) == 0 }
  claim @bends[0] <= @bends[1] <= @bends[2] <= @bends[3]
  claim if @is_whole {
    @scale.unit == 1.0 and Int.min_value() <= @bends[0] and @bends[3] <= Int.max_value()
  }

pub Group is Equal

// Makes a group from four whole curvatures, in any order. A ring's curvature is negative, and a
// line's is 0.
pub fn Group.whole(a: Int, b: Int, c: Int, d: Int) -> Group fails GroupError {
  spec can_touch = misfit(a, b, c, d) == 0 and a + b + c + d > 0

  claim if succeeds { result.is_whole and misfit(a, b, c, d) == 0 }
  claim if succeeds {
    result.whole_curvatures() is some(kept) and is_permutation(kept, [a, b, c, d])
  }

  claim if succeeds and a <= b <= c <= d { result.bends == [a, b, c, d] }
  claim (fails :cannot_touch) == not can_touch
  claim if can_touch and [a, b, c, d].all(k => k <= 1_000_000_000) { succeeds }

  // Descartes' equation also holds for four zeros, and for a real group with every sign flipped.
  if a.sign() + b.sign() + c.sign() + d.sign() <= 0 or not meets_descartes(a, b, c, d) {
    fail :cannot_touch
  }

  bends = in_order([a, b, c, d])
  check_evenness(bends)
  Group { bends, scale: Scale { unit: 1.0 }, is_whole: true }
}

// Makes a group from three curvatures, in any order, and the circle in the gap between them. If one
// is a ring they leave two gaps, and the fourth circle is the larger of the two that fit. The group
// is whole if all four curvatures turn out to be.
pub fn Group.of_three(a: F64, b: F64, c: F64) -> Group fails GroupError {
  complete([a, b, c], :in_gap)
}

// The same, but the fourth circle is the ring around the three. There's none if one of them is so
// small that it hides between the others.
pub fn Group.in_ring(a: F64, b: F64, c: F64) -> Group fails GroupError {
  complete([a, b, c], :ring)
}

// The bends have to meet Descartes' equation, apart from their last bit.
internal fn Group.rounded(unsorted: [i128; 4], unit: Unit) -> Group fails GroupError {
  bends = in_order(unsorted)
  check_evenness(bends)
  Group { bends, scale: Scale { unit }, is_whole: false }
}

internal fn meets_descartes(a: Int, b: Int, c: Int, d: Int) -> Bool {
  claim result == (misfit(a, b, c, d) == 0)

  sum = Integer.from_int(a).add_int(b).add_int(c).add_int(d)
  squares = square(a).add(square(b)).add(square(c)).add(square(d))
  sum.mul(sum).compare(squares.mul_int(2)) == 0
}

fn square(n: Int) -> Integer { Integer.from_int(n).mul_int(n) }

fn in_order(bends: [i128; 4]) -> [i128; 4] {
  claim result[0] <= result[1] <= result[2] <= result[3]
  claim is_permutation(result, bends)
  claim misfit(result[0], result[1], result[2], result[3])
    == misfit(bends[0], bends[1], bends[2], bends[3])

  (a, b) = low_and_high(bends[0], bends[1])
  (c, d) = low_and_high(bends[2], bends[3])
  (first, left) = low_and_high(a, c)
  (right, last) = low_and_high(b, d)
  (second, third) = low_and_high(left, right)
  [first, second, third, last]
}

fn low_and_high(a: i128, b: i128) -> (i128, i128) {
  if a <= b { (a, b) } else { (b, a) }
}

fn check_evenness(bends: [i128; 4]) fails GroupError {
  if bends[3] > largest_circle(bends) * max_size_ratio { fail :too_uneven }
}

// The bend of the largest circle that isn't a line, without its sign.
fn largest_circle(bends: [i128; 4]) -> i128 {
  (bends.first_where(bend => bend != 0) else panic("at most two circles are lines")).abs()
}

pub fn Group.curvatures(self) -> [F64; 4] { map_four(@bends, bend => @scale.curvature_of(bend)) }

// The exact curvatures, if the group is whole.
pub fn Group.whole_curvatures(self) -> [Int; 4]? {
  if @is_whole { map_four(@bends, bend => Int(bend)) } else { none }
}

// Where the four circles are. A ring is centered on the origin, with the second circle at its
// bottom. Without a ring, the first two circles touch at the origin, with the second on top.
pub fn Group.shapes(self) -> [Shape; 4] { map_four(@int_circles(), circle => @shape_of(circle)) }

// The smallest radius that can be asked for. It's a trillionth of the figure's extent, unless a
// whole curvature would then be too large for an Int.
pub fn Group.finest_radius(self, window: Window) -> F64 {
  finest = @extent(window) * finest_share
  if @is_whole { max(finest, 1.0 / 9e18) } else { finest }
}

// Refuses a fill that's past one of the group's limits.
internal fn Group.checked_view(self, window: Window, smallest_radius: F64) -> View fails FillError {
  claim if succeeds { @view(window) returns _ and identical(result, @view(window)) }

  if not smallest_radius > 0.0 { fail :bad_smallest_radius }
  if @extent(window) > @largest_radius() * max_strip_radii { fail :too_far_along_strip }

  finest = @finest_radius(window)
  if smallest_radius < finest { fail :too_fine(finest) }
  @view(window)
}

internal fn Group.view(self, window: Window) -> View { View.new(@scale, @extent(window), window) }

// Roughly the largest number that's needed to place a circle, so rounding is in proportion to it.
fn Group.extent(self, window: Window) -> F64 {
  if not @is_strip() { return @largest_radius() }
  max(@largest_radius(), max(window.left.abs(), window.right.abs()))
}

internal fn Group.largest_radius(self) -> F64 { @scale.radius_of(largest_circle(@bends)) }

// Between two lines, the figure goes on forever to the left and right.
internal fn Group.is_strip(self) -> Bool { @bends[1] == 0 }

// The four circles, and the gaps that they close in.
internal fn Group.figure(self) -> Figure {
  claim result.starter_count == 4
    and identical(result.scale, @scale)
    and result.is_whole == @is_whole
  claim every start in result.starts { result.fits(start.gap) }
  claim result.starts.size == if @bends[0] < 0 or @bends[1] == 0 { 4 } else { 3 }
  claim every at, start in result.starts {
    start.walls == [0, 1, 2, 3].without(at)
      and start.gap.walls == @int_circles().without(at)
      and start.gap.is_opposite(@int_circles()[at])
  }

  [a, b, c, d] = @int_circles()
  var starts: List<Start> = [
    Start { gap: gap_facing(b, c, d, a), walls: [1, 2, 3] },
    Start { gap: gap_facing(a, c, d, b), walls: [0, 2, 3] },
    Start { gap: gap_facing(a, b, d, c), walls: [0, 1, 3] },
  ]

  // Beyond the three largest circles is open space, unless it's closed by a ring or by two lines.
  if a.bend < 0 or @is_strip() {
    starts.push(Start { gap: gap_facing(a, b, c, d), walls: [0, 1, 2] })
  }

  Figure { starter_count: 4, scale: @scale, is_whole: @is_whole, starts }
}

// The gap on the far side of three circles from a fourth.
fn gap_facing(a: IntCircle, b: IntCircle, c: IntCircle, behind: IntCircle) -> Gap {
  Gap { walls: [a, b, c], filler: other_circle(a, b, c, behind) }
}

internal fn Group.int_circles(self) -> [IntCircle; 4] {
  claim every at in 0..4 { result[at].bend == @bends[at] }

  [a, b, c, d] = @bends
  below = IntCircle { bend: a, x: 0, y: -one }
  above = IntCircle { bend: b, x: 0, y: one }
  if @is_strip() {
    return [
      below,
      above,
      IntCircle { bend: c, x: 0, y: one },
      IntCircle { bend: d, x: 2 * one, y: one },
    ]
  }

  // Inverting about the origin turns the first two circles into parallel lines, and the others into
  // equal circles between them. Undoing that gives these, with no square root to take.
  x = fraction(d - a - b - c, a + b)
  y = fraction(b - a, a + b)
  circles = [below, above, IntCircle { bend: c, x, y }, IntCircle { bend: d, x: x + 2 * one, y }]
  if a >= 0 { return circles }
  map_four(circles, circle => IntCircle { ..circle, y: circle.y - fraction(circle.bend, -a) })
}

fn fraction(top: i128, bottom: i128) -> i128 {
  top.mul_div(one, bottom, :half_even) else panic("a group's sizes are within max_size_ratio")
}

internal fn Group.shape_of(self, circle: IntCircle) -> Shape {
  if circle.bend > 0 {
    return :disc(@scale.center_of(circle), @scale.radius_of(circle.bend))
  }

  if circle.bend < 0 {
    return :ring(@scale.center_of(circle), @scale.radius_of(circle.bend))
  }

  :line(if circle.y < 0 { 0.0 } else { 2.0 * @scale.radius_of(@bends[2]) })
}

fn map_four<T, U>(items: [T; 4], f: fn(T) -> U) -> [U; 4] {
  [f(items[0]), f(items[1]), f(items[2]), f(items[3])]
}
