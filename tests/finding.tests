// Which gaps a drawing has.

import apollonian { Drawing, GapName, Shape }
import ./sketches { Motion, disc, halves, ring, rose, square_of_four, three_discs, two_in_ring }

fn names(shapes: [Shape], tolerance: F64) -> Text {
  Drawing.new(shapes, tolerance).gaps().map(gap => "{gap}").join(" ")
}

const rose_gaps = "1-3-8 1-4-3 1-5-4 1-6-5 1-7-6 1-8-7 2-3-4 2-4-5 2-5-6 2-6-7 2-7-8 2-8-3"

test "the rose has twelve gaps" {
  expect names(rose, 0.001) == rose_gaps
  expect Drawing.new(rose, 0.001).gaps()[1] == GapName { first: 1, second: 4, third: 3 }
}

test "a ring and two circles close in two gaps, even if they span it" {
  expect names(two_in_ring, 1e-9) == "1-2-3 1-3-2"
  expect names(halves, 0.001) == "1-2-3 1-3-2"
}

test "circles that miss by more than the tolerance close nothing in" {
  expect names(halves, each(0.00001, 0.00015)) == ""
}

test "three discs close in one gap, whose name goes counterclockwise" {
  expect names(three_discs, 1e-9) == "1-2-3"
  expect names(three_discs.reversed(), 1e-9) == "1-3-2"
}

test "a space with a circle in it isn't a gap, though that circle touches nothing" {
  expect names(three_discs + [disc(10.0, 10.0, 1.0)], 1e-9) == "1-2-3"
  expect names(three_discs + [disc(0.9, 0.9, 0.1)], 1e-9) == ""
  expect names(two_in_ring + [disc(4.0, 3.0, 0.5)], 1e-9) == "1-2-3"
  expect names(two_in_ring + [each(disc(0.0, -3.0, 1.0), disc(-3.5, 4.5, 0.1))], 1e-9) == "1-3-2"
  expect names(halves + [disc(0.6, 0.0, 0.2)], 0.001) == "1-3-2"
}

test "a ring's center doesn't keep a space from being a gap" {
  expect names(three_discs + [ring(0.9, 0.9, 20.0)], 1e-9) == "1-2-3"
}

test "a space that fewer or more than three circles close in isn't a gap" {
  expect names(each(square_of_four, [], copy rose[..1], copy two_in_ring[..2]), 0.001) == ""
}

test "the ring may have any number" {
  [around, small, large] = two_in_ring else panic("there are three")
  speck = disc(4.0, 3.0, 0.5)
  expect names([large, around, small, speck], 1e-9) == "1-2-3"
  expect names([large, small, around, speck], 1e-9) == "1-3-2"
}

test "moving, turning or scaling a drawing keeps its gaps" (motion: Motion) {
  (shapes, tolerance, gaps) = each(
    (rose, 0.001, rose_gaps),
    (halves + [disc(0.6, 0.0, 0.2)], 0.001, "1-3-2"),
    (halves, 0.0002, "1-2-3 1-3-2"),  // Its discs miss by just the tolerance.
  )

  expect names(shapes.map(shape => motion.of(shape)), tolerance * motion.scale()) == gaps
}
