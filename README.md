# apollonian
Fills the gaps between touching circles with ever smaller ones. You give it a starting group, a window and a smallest radius. It adds circles from the largest to the smallest, opens only the gaps that the window can see, and keeps whole-number curvatures exact. (A circle's *curvature* is one over its radius.)

Add it to a Stet program with `stet add DIR circles/apollonian`, where DIR is this folder.

```stet
import circles/apollonian { Group, Window, fill, whole_groups_in }

fn main() {
  window = Window { left: 0.0, bottom: 0.0, right: 1.0, top: 1.0 }
  packing = fill(Group.whole(-1, 2, 2, 3), window, 0.07)
  for circle in packing.circles {
    touching = packing.contacts(circle).map(other => packing.address(other))
    Console.print("{packing.address(circle)}: {circle.curvature}, touching {touching.join(" ")}")
  }

  for group in whole_groups_in(6) { Console.print("{group.curvatures()}") }
}
```
```text
A: -1, touching B C D b bd bc
B: 2, touching A C D
C: 2, touching A B D b bd
D: 3, touching A B C b bc
b: 6, touching A C D bd bc
bd: 11, touching A C b
bc: 14, touching A D b
[-6, 7, 42, 43]
[-6, 10, 15, 19]
[-6, 11, 14, 15]
```

The demo draws a packing as SVG:

    stet build demo/main.stet -o tmp/demo
    tmp/demo > tmp/whole.svg
    tmp/demo 1 1 1 > tmp/gap.svg
    tmp/demo -1 2 2 0.2905 0.0935 0.01 > tmp/zoom.svg

## Starting groups
A group is four circles that all touch. A *ring*, which holds the others inside it, has a negative curvature, and a straight line has 0.

| Call | What it gives |
|-|-|
| `Group.whole(-1, 2, 2, 3)` | Four whole curvatures |
| `Group.of_three(1.0, 1.0, 1.5)` | Any three, and the circle in the gap between them |
| `Group.in_ring(1.0, 1.0, 1.5)` | Any three, and the ring around them |
| `whole_groups_in(6)` | One group for each whole-number packing in a ring of curvature -6 |
| `whole_groups(20)` | The same for every ring from 0 to -20 |

`group.shapes()` says where the four are. A ring is centered on the origin. Without one, the two largest circles touch at the origin, one above the other, so lines are horizontal.

## Filling
`fill(group, window, smallest_radius)` returns a `Packing`. To stop after a certain number of circles, call `Packing.new` with the same arguments, and then `add_next()` for each one. `Window.around(center, reach)` is a square, and `Window.everywhere()` is the whole plane.

- **`packing.circles`** has the four starting circles, whatever the window and the limit, and then the added ones, largest first. Each has a `radius`, a `curvature`, a `letter` and a `shape`, which is `:disc(center, radius)`, `:ring(center, radius)` or `:line(y)`. Added circles are always discs. In a whole group, each has an exact `whole_curvature` too.
- **`packing.address(circle)`** is `A` to `D` for the starting circles, in order of curvature. An added circle's letter is the one that the three around its gap lack, and its address is that letter after the address of the circle that left the gap. So `d` is between `A`, `B` and `C`, and `db` is between `A`, `C` and `d`. Circles that touch never share a letter, so four colors are enough.
- **`packing.contacts(circle)`** lists the circles in `packing.circles` that touch it.

Centers are F64s, so the smallest radius can be as little as a trillionth of the largest circle's. NOTES.md has the other limits. Going past one is a failure that says which.

A million circles take about 2 seconds and a few hundred megabytes. A zoom costs only what it shows, plus the circles on the way to it. bench/main.stet times both.

## What's proved
- No added circle has a lower curvature than the one before it. That's the exact curvature that the package works with. Rounding it to an F64 is only tested.
- No added circle's radius is under the size limit.
- In a whole group, every circle has a whole curvature, and an added one meets Descartes' equation exactly with the three around its gap.
- If a gap is narrow, no circle in it has a lower curvature than the one that fills it, so dropping it for its size loses nothing. That every gap is narrow unless it runs more than halfway around a ring, and that those are filled in full, are only tested.
- The search for whole groups finds exactly the curvatures that can touch, are the four largest of their packing and share no factor. Making Groups of them, and that none is listed twice, are only tested.

The proofs cover calls that return. Overflow is checked at run time, and the limits are chosen to keep clear of it.

## What's only tested
- No circle that reaches the window and meets the size limit is skipped, and none is produced twice. This is compared with a plain version on generated groups and windows, and with Ford's circles in a zoom of a billion times.
- Positions, that no circles overlap, addresses and contact lists.
- The fourth circle that `of_three` and `in_ring` find.
