// Fills a figure with a million circles, and checks how many there are of each curvature against
// a plain count that has no queue, window or floats.

import apollonian { Group, Window, fill }

const greatest = 80_000

// Counts the circles beyond a, b and c from the one behind them.
fn count_gap(a: Int, b: Int, c: Int, behind: Int, edit counts: List<Int>) {
  filler = 2 * (a + b + c) - behind
  if filler > greatest { return }
  counts[filler] += 1
  count_gap(filler, b, c, a, edit counts)
  count_gap(a, filler, c, b, edit counts)
  count_gap(a, b, filler, c, edit counts)
}

fn main() {
  var expected = List.filled(greatest + 1, 0), found = List.filled(greatest + 1, 0)
  count_gap(2, 2, 3, -1, edit expected)
  count_gap(-1, 2, 3, 2, edit expected)
  count_gap(-1, 2, 3, 2, edit expected)
  count_gap(-1, 2, 2, 3, edit expected)

  packing = fill(Group.whole(-1, 2, 2, 3), Window.everywhere(), 1.0 / F64(greatest))
  added = packing.circles[4..]
  for circle in added {
    found[circle.whole_curvature else panic("the group is whole")] += 1
  }

  if added.size < 1_000_000 { panic("there are only {added.size} circles") }
  if found != expected { panic("some curvature has too many circles or too few") }
  if not added.map(circle => -circle.radius).is_sorted() { panic("the radii are out of order") }
}
