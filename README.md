# apollonian
Fills the gaps between touching circles with ever smaller ones. You give it a starting group, a window and a smallest radius. It adds circles from the largest to the smallest, opens only the gaps that the window can see, and keeps whole-number curvatures exact. (A circle's *curvature* is one over its radius.)

Add it to a Stet program with `stet add DIR circles/apollonian`, where DIR is this folder.

```stet
import circles/apollonian { Group, Window, fill, whole_groups_in }

fn main() {
  window = Window { left: 0.0, bottom: 0.0, right: 1.0, top: 1.0 }
  packing = fill(Group.whole(-1, 2, 2, 3), window, 0.07)
  for circle in packing.circles {
    touching = packing.contacts(circle).map(other => packing.address(other))
    Console.print("{packing.address(circle)}: {circle.curvature}, touching {touching.join(" ")}")
  }

  for group in whole_groups_in(6) { Console.print("{group.curvatures()}") }
}
```
```text
A: -1, touching B C D b bd bc
B: 2, touching A C D
C: 2, touching A B D b bd
D: 3, touching A B C b bc
b: 6, touching A C D bd bc
bd: 11, touching A C b
bc: 14, touching A D b
[-6, 7, 42, 43]
[-6, 10, 15, 19]
[-6, 11, 14, 15]
```

The demo draws a packing as SVG:

    stet build demo/main.stet -o tmp/demo
    tmp/demo > tmp/whole.svg
    tmp/demo 1 1 1 > tmp/gap.svg
    tmp/demo -1 2 2 0.2905 0.0935 0.01 > tmp/zoom.svg

## Starting groups
A group is four circles that all touch. A *ring*, which holds the others inside it, has a negative curvature, and a straight line has 0.

| Call | What it gives |
|-|-|
| `Group.whole(-1, 2, 2, 3)` | Four whole curvatures |
| `Group.of_three(1.0, 1.0, 1.5)` | Any three, and the circle in the gap between them |
| `Group.in_ring(1.0, 1.0, 1.5)` | Any three, and the ring around them |
| `whole_groups_in(6)` | One group for each whole-number packing in a ring of curvature -6 |
| `whole_groups(20)` | The same for every ring from 0 to -20 |

`group.shapes()` says where the four are. A ring is centered on the origin. Without one, the two largest circles touch at the origin, one above the other, so lines are horizontal.

## Filling
`fill(group, window, smallest_radius)` returns a `Packing`. To stop after a certain number of circles, call `Packing.new` with the same arguments, and then `add_next()` for each one. `Window.around(center, reach)` is a square, and `Window.everywhere()` is the whole plane.

- **`packing.circles`** has the four starting circles, whatever the window and the limit, and then the added ones, largest first. Each has a `radius`, a `curvature`, a `letter` and a `shape`, which is `:disc(center, radius)`, `:ring(center, radius)` or `:line(y)`. Added circles are always discs. In a whole group, each has an exact `whole_curvature` too.
- **`packing.address(circle)`** is `A` to `D` for the starting circles, in order of curvature. An added circle's letter is the one that the three around its gap lack, and its address is that letter after the address of the circle that left the gap. So `d` is between `A`, `B` and `C`, and `db` is between `A`, `C` and `d`. Circles that touch never share a letter, so four colors are enough.
- **`packing.contacts(circle)`** lists the circles in `packing.circles` that touch it.

Centers are F64s, so the smallest radius can be as little as a trillionth of the largest circle's. NOTES.md has the other limits. Going past one is a failure that says which.

A million circles take a few seconds and a few hundred megabytes. A zoom costs what it shows, plus the circles on the way to it. A window that has the point where two circles meet also pays for the chain of circles that runs into that point, down to the size limit, even if it shows none of them. bench/main.stet times these.

Where one circle nearly fills its ring, the way along the crescent that's left can be too long for memory, and no limit refuses that. NOTES.md has the sizes.

## What's proved
proved.stet states the main laws. They identify a circle by its *route*: which of the group's gaps it's in, and then which of the three smaller gaps at each step. They cover the calls that return, and the circles whose numbers fit in 128 bits.

- **No circle comes twice.** No two added circles have the same route, and each is the circle at the end of its route. That different routes lead to circles that don't overlap is only tested.
- **No circle is skipped.** `fill` returns every circle that meets the size limit, unless the window's own tests turn down that circle or a gap around it. So the size limit never drops a gap that has such a circle, even one that runs more than halfway around a ring, and however many circles there are. That the window's tests never turn down what reaches the window is only tested.
- **No other circle is added.** Each has a `radius` that meets the size limit, and passed the window's test.
- **Circles come largest first.** No added circle has a larger `radius`, a lower `curvature` or a lower `whole_curvature` than one that was added before it.
- **Whole curvatures are exact.** `Group.whole` keeps the four curvatures that it's given, and says `cannot_touch` exactly when they don't meet Descartes' equation or their sum isn't positive. A packing begins with those four, and all its circles have whole curvatures. Each added one meets the equation with the three around its gap, and so do any four that are in each other's contact lists.
- **A contact list follows the gaps.** It has just the produced circles that are around this one's gap, or that have this one around theirs, so contact is mutual. For a starting circle, the other three count as around it. That those are the circles that touch in the plane, and that each is listed once and in order, are only tested.
- **`whole_groups_in` misses nothing.** It lists exactly the curvatures that can touch, are the four largest of their packing and share no factor, in order and once each. That each packing has just one such group is a published theorem, and joining the lists in `whole_groups` is only tested.

For a curvature that's too large for an Int, or a group that isn't whole, the proofs that no circle is skipped and that `radius` and `curvature` are in order suppose one fact: that rounding an i128 to an F64 never puts two numbers out of order. That's tested.

## What's checked at run time
- Overflow. The limits are chosen to keep clear of it.
- That the circle in a gap that runs more than halfway around a ring has a positive curvature. The order of the radii rests on that.
- That no circle is given two positions in `packing.circles`. The contact lists rest on that.

## What's only tested
- The window's tests, which are in floats. They're tried on windows that just touch a circle, down to the finest radius. Whole fills are compared with a plain version on generated groups and windows, with Ford's circles in a zoom of a billion times, and with a plain count of a million circles.
- Positions, and that no circles overlap. The proofs use the package's own formulas for a circle's shape, radius and curvature as F64s.
- Addresses and letters.
- The groups that `of_three` and `in_ring` make, and that any three circles of a whole group give a whole one.
- That few gaps are opened beyond those that are shown or on the way.
- The limits in NOTES.md, and that a call within them isn't refused and doesn't panic. No claim says when `fill` has to succeed.
