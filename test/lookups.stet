// Times asking a packing about another fill's circles, where very many are the same size.

import apollonian { Group, Packing, Window, fill }

fn strip(left: F64, right: F64) -> Packing {
  fill(Group.whole(0, 0, 1, 1), Window { left, bottom: 0.0, right, top: 2.0 }, 0.5)
}

fn main() {
  start = Clock.monotonic()
  (packing, other) = (strip(0.0, 400_000.0), strip(200_000.0, 600_000.0))
  filling = Clock.monotonic() - start

  // They have the four starting circles in common, and the 100,001 that are in both windows.
  count = other.circles.count(circle => packing.has(circle))
  asking = Clock.monotonic() - start - filling
  Console.print("{other.circles.size} lookups in {asking}, against {filling} for the fills")
  if count != 100_005 { panic("it has {count} of them") }

  // The extra time allows for a busy machine.
  if asking > filling + 500ms { panic("that's too slow") }
}
