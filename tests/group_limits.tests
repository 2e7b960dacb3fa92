// Each limit on a group and its fills, tried from both sides. drawing_limits.tests has a drawing's.

import apollonian { Group, Packing, Window, fill }
import ./helpers { everywhere, square }
import ./measures { all_touch, whole }

fn band(left: F64, right: F64) -> Window { Window { left, bottom: 0.0, right, top: 1.0 } }

fn refusal(group: Group, window: Window, smallest: F64) -> Text {
  _ = fill(group, window, smallest) catch e { return "{e}" }
  panic("the fill was accepted")
}

test "a fill with several faults is refused in the words of the one that comes first" {
  strip = Group.whole(0, 0, 1, 1)
  expect refusal(strip, band(2e7, 0.0), 0.0) == "the window needs left <= right and bottom <= top"
  expect refusal(strip, band(0.0, 2e7), 0.0) == "the smallest radius has to be more than 0"
  expect refusal(strip, band(0.0, 2e7), 1e-13)
    == "between two lines, the window has to end within ten million radii"
  expect refusal(strip, band(0.0, 1.0), 1e-13)
    == "in this figure, circles can't be placed below a radius of 1e-12"
}

test "a size limit that can't be met is refused" {
  group = Group.whole(-1, 2, 2, 3)
  expect fill(group, everywhere, each(0.0, -1.0, F64.nan())) fails :bad_smallest_radius
  expect fill(group, everywhere, 9e-13) fails :too_fine(_)
  expect group.finest_radius(everywhere) == 1e-12
}

test "a window that's inside out, or runs too far along a strip, is refused" {
  group = Group.whole(-1, 2, 2, 3)
  expect fill(group, square(0.0, 0.0, -1.0), 0.1) fails :bad_window
  expect fill(group, square(0.0, F64.nan(), 1.0), 0.1) fails :bad_window

  strip = Group.whole(0, 0, 1, 1)
  expect fill(strip, each(everywhere, square(-2e7, 0.0, 1.0)), 0.1) fails :too_far_along_strip

  expect fill(strip, square(1e6, 0.0, 0.0), 1e-7) fails :too_fine(_)
}

test "between two lines, either end of a window may go ten million radii and no farther" {
  (strip, limit) = each((Group.whole(0, 0, 1, 1), 1e7), (Group.of_three(0.0, 0.0, 0.25), 4e7))
  expect Packing.new(strip, band(-limit, limit), 1.0) succeeds

  beyond = limit * 1.000001
  window = each(band(-beyond, 0.0), band(0.0, beyond), band(-beyond, -limit), band(limit, beyond))
  expect Packing.new(strip, window, 1.0) fails :too_far_along_strip
}

test "between two lines, the finest radius goes by the window's far end" {
  strip = Group.whole(0, 0, 1, 1)
  window = each(band(-4096.0, 2.0), band(-2.0, 4096.0), band(-4096.0, -2.0), band(2.0, 4096.0))
  expect strip.finest_radius(window) == 4096e-12
  expect strip.finest_radius(band(-0.5, 0.5)) == 1e-12
}

test "the finest radius is accepted, and the refusal of a finer one names it" {
  (group, finest) = each(
    (Group.whole(-1, 2, 2, 3), 1e-12),
    (Group.whole(-2, 3, 6, 7), 0.5e-12),
    (Group.whole(0, 4, 4, 16), 0.25e-12),
    (Group.of_three(0.125, 1.0, 1.0), 8e-12),
    (Group.whole(-10_000_000, 20_000_000, 20_000_000, 30_000_000), 1.0 / 9e18),
  )

  window = band(0.0, 1000.0)
  expect Packing.new(group, window, finest) succeeds
  expect Packing.new(group, window, finest * 0.999999) fails :too_fine(finest)
}

test "a curvature that's just too large for an Int is never reached" {
  n = Int.max_value() / 6 + 1
  group = Group.whole(-n, 2 * n, 2 * n, 3 * n)
  expect fill(group, everywhere, group.finest_radius(everywhere)).circles.map(whole)
    == [-n, 2 * n, 2 * n, 3 * n, 3 * n]
}

// The circle "d" reaches from x = -1 to x = -1/3, in radii of the ring.
test "a circle that misses the window by much over 1e-14 of the extent is left out" {
  n = each(1, 1000, 1_000_000_000)
  group = Group.whole(-n, 2 * n, 2 * n, 3 * n)
  size = 1.0 / F64(n)
  expect fill(group, band(-size / 3.0, size), size / 4.0).circles.size == 5
  expect fill(group, band((1.2e-14 - 1.0 / 3.0) * size, size), size / 4.0).circles.size == 4
}

test "circles that miss spanning their ring by more than rounding aren't resized" {
  scale = each(1.0, 1e-60, 3e70)
  small = each(0.3, 0.49, 0.001)
  miss = each(5e-15, 1e-12, 1e-7)
  (ring, large) = (-1.0 / scale, 1.0 / ((1.0 - small) * scale))
  expect Group.of_three(ring, large, 1.0 / ((small + miss) * scale)) fails :cannot_touch

  loose = 1.0 / ((small - miss) * scale)
  curvatures = Group.of_three(ring, large, loose).curvatures()
  expect [ring, large, loose].all(given => curvatures.has(given))
}

test "a curvature may be from 1e-100 to 1e100" {
  least = 1e-100
  greatest = 1e100
  expect Group.of_three(-least, 3.0 * least, 3.0 * least).curvatures()[0] == -least
  expect Group.of_three(greatest, greatest, greatest).curvatures()[0] == greatest
  expect Group.of_three(each(least, -least) * 0.999, 3e-100, 3e-100) fails :out_of_range
  expect Group.of_three(greatest, greatest, greatest * 1.001) fails :out_of_range
}

test "one starting circle may be a billion times the size of another, and no more" {
  expect Group.whole(0, 1, 31_621 * 31_621, 31_622 * 31_622) succeeds
  expect Group.whole(0, 1, 31_622 * 31_622, 31_623 * 31_623) fails :too_uneven

  n = 999_999_999
  expect Group.whole(-n, n + 1, n * (n + 1), n * (n + 1) + 1) fails :too_uneven
}

test "sizes may differ by a factor of a billion" {
  n = 999_999_998
  expect all_touch(Group.whole(-n, n + 1, n * (n + 1), n * (n + 1) + 1).shapes(), 1e-24)
  expect Group.whole(0, 1, 40_000 * 40_000, 40_001 * 40_001) fails :too_uneven
}
