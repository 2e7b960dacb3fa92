// Each limit on a drawing and its fills, tried from both sides. group_limits.tests has a group's.

import apollonian { Drawing, DrawingError, Packing, Shape, Window, fill_drawing }
import ./helpers { everywhere }
import ./sketches { disc, ring, rose }

const unit = disc(0.0, 0.0, 1.0)

fn refusal(shapes: [Shape], tolerance: F64) -> DrawingError {
  _ = Drawing.new(shapes, tolerance) catch e { return e }
  panic("the drawing was accepted")
}

test "the rose needs a tolerance that covers its rounding, and is small beside its circles" {
  expect Drawing.new(rose, each(0.001, 0.1)) succeeds
  expect Drawing.new(rose, 0.0001) fails :crosses_ring(1, 4)
  expect refusal(rose, each(0.2, 0.100001, F64.infinity())) == :tolerance_too_large(0.1)
}

test "circles may overlap, or cross the ring, by the tolerance and no more" {
  expect Drawing.new([unit, disc(1.999, 0.0, 1.0)], 0.001) succeeds
  expect Drawing.new([unit, disc(1.998999, 0.0, 1.0)], 0.001) fails :overlap(1, 2)
  expect Drawing.new([unit, ring(2.001, 0.0, 3.0)], 0.001) succeeds
  expect Drawing.new([unit, ring(2.001001, 0.0, 3.0)], 0.001) fails :crosses_ring(1, 2)
}

test "a circle can't be inside another, or outside the ring" {
  expect Drawing.new([unit, each(unit, disc(0.1, 0.0, 0.2))], 0.001) fails :overlap(1, 2)
  outside = each(disc(2.0, 0.0, 1.0), disc(500.0, 0.0, 1.0), disc(0.0, 0.0, 3.0))
  expect Drawing.new([ring(0.0, 0.0, 1.0), outside], 0.001) fails :crosses_ring(1, 2)
}

test "the lowest-numbered pair is named" {
  shapes = [9.0, 0.0, 1.0, 10.5, 8.0].map(x => disc(x, 0.0, 1.0))
  expect Drawing.new(shapes, 0.001) fails :overlap(1, 4)
}

test "a drawing has at most one ring, and no lines" {
  rings = [ring(0.0, 0.0, 3.0), unit, ring(0.0, 0.0, 4.0)]
  expect Drawing.new(rings, 0.001) fails :second_ring(3)
  expect Drawing.new([unit, :line(1.0)], 0.001) fails :line(2)
}

test "a center has to be finite" {
  bad = each(F64.nan(), F64.infinity(), -F64.infinity())
  shape = each(disc(bad, 0.0, 1.0), ring(0.0, bad, 3.0))
  expect Drawing.new([unit, shape], 0.001) fails :center_not_finite(2)
}

test "a radius may be from 1e-100 to 1e100" {
  good = each(1e-100, 1e100)
  expect Drawing.new([disc(0.0, 0.0, good)], good / 1000.0) succeeds
  bad = each(0.999e-100, 1.001e100, 0.0, -1.0, F64.nan(), F64.infinity())
  expect Drawing.new([unit, disc(5.0, 0.0, bad)], 0.001) fails :radius_out_of_range(2)
}

test "one circle may be a million times the size of another, and no more" {
  expect Drawing.new([unit, disc(2e6, 0.0, 1e6)], 0.001) succeeds
  large = each(disc(2e6, 0.0, 1.000001e6), ring(0.0, 0.0, 1.000001e6))
  expect Drawing.new([unit, large], 0.001) fails :too_uneven(2, 1)
}

test "the tolerance has to be a trillionth of the farthest reach from the origin" {
  shapes = [unit, disc(-300.0, 400.0, 12.0)]
  expect Drawing.new(shapes, 512e-12) succeeds
  expect refusal(shapes, each(511.99e-12, 0.0, -1.0)) == :tolerance_too_small(512e-12)
  expect Drawing.new(shapes, F64.nan()) fails _
  expect Drawing.new([disc(1.7e308, 1.7e308, 1.0)], 0.001) fails :tolerance_too_small(_)
}

test "a drawing with several faults is refused for the one that comes first" {
  shapes = [unit, disc(1.0, 0.0, 1.0), disc(1e7, 0.0, 2e6), disc(5.0, 5.0, 0.0)]
  expect refusal(shapes, 0.5) == :radius_out_of_range(4)
  expect refusal(shapes[..3], 0.5) == :too_uneven(3, 1)
  expect refusal(shapes[..2], 0.5) == :tolerance_too_large(0.01)
  expect refusal(shapes[..2], 0.001) == :overlap(1, 2)
}

test "a limit that's met in decimals is met" (hundredths: u16) {
  radius = F64(Int(hundredths) + 1) / 100.0
  shapes = [disc(0.0, 0.0, radius), ring(0.0, 0.0, F64(Int(hundredths) + 1) * 1e4)]
  expect Drawing.new(shapes, F64(Int(hundredths) + 1) / 1e4) succeeds
}

expect Drawing.new(List<Shape>(), 0.001) succeeds

test "a refusal says which rule was broken, and gives its limit" {
  expect "{DrawingError.overlap(1, 4)}" == "circles 1 and 4 overlap by more than the tolerance"
  expect "{DrawingError.tolerance_too_large(0.1)}"
    == "the tolerance can be at most 0.1, a hundredth of the smallest drawn radius"
}

test "a smallest radius under ten times the tolerance is refused, and so is a bad window" {
  (drawing, limit) = (Drawing.new(rose, 0.001), 0.01)
  expect drawing.finest_radius() == limit
    and Packing.of_drawing(drawing, everywhere, limit) succeeds
  expect fill_drawing(
    drawing,
    everywhere,
    each(0.005, 0.0099999, 0.0, -1.0, F64.nan()),
  ) fails :too_fine(limit)
  expect fill_drawing(drawing, Window { ..everywhere, left: F64.nan() }, 1.0) fails :bad_window

  // As floats, ten times the first is more than the second.
  expect Packing.of_drawing(Drawing.new(rose, 0.07), everywhere, 0.7) succeeds
}
