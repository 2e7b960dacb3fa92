// Fills a figure with a million circles, and checks how many there are of each curvature against
// a plain count that has no queue, window or floats.

import apollonian { Group, Window, fill }

const greatest = 80_000

// Each piece of work is a gap's three walls, and then the circle on their other side.
fn plain_counts() -> List<Int> {
  var counts = List.filled(greatest + 1, 0)
  var work: List<[Int; 4]> = [[2, 2, 3, -1], [-1, 2, 3, 2], [-1, 2, 3, 2], [-1, 2, 2, 3]]
  while work.pop() is some([a, b, c, behind]) {
    filler = 2 * (a + b + c) - behind
    if filler > greatest { continue }
    counts[filler] += 1
    work.extend([[filler, b, c, a], [a, filler, c, b], [a, b, filler, c]])
  }

  counts
}

fn main() {
  var found = List.filled(greatest + 1, 0)
  packing = fill(Group.whole(-1, 2, 2, 3), Window.everywhere(), 1.0 / F64(greatest))
  added = packing.circles[4..]
  for circle in added {
    found[circle.whole_curvature else panic("the group is whole")] += 1
  }

  if added.size < 1_000_000 { panic("there are only {added.size} circles") }
  if found != plain_counts() { panic("some curvature has too many circles or too few") }
  if not added.map(circle => -circle.radius).is_sorted() { panic("the radii are out of order") }
}
