# apollonian
Fills the gaps between touching circles with ever smaller ones. You give it a starting group or a drawing of your own, a window and a smallest radius. It adds circles from the largest to the smallest, opens only the gaps that the window can see, and keeps whole-number curvatures exact. (A circle's *curvature* is one over its radius.)

Add it to a Stet program with `stet add DIR circles/apollonian`, where DIR is this folder.

```stet
import circles/apollonian { Group, Window, fill, whole_groups_in }

fn main() {
  window = Window { left: 0.0, bottom: 0.0, right: 1.0, top: 1.0 }
  packing = fill(Group.whole(-1, 2, 2, 3), window, 0.07)
  for circle in packing.circles {
    touching = packing.contacts(circle).map(other => packing.address(other))
    Console.print("{packing.address(circle)}: {circle.curvature}, touching {touching.join(" ")}")
  }

  for group in whole_groups_in(6) { Console.print("{group.curvatures()}") }
}
```
```text
A: -1, touching B C D b bd bc
B: 2, touching A C D
C: 2, touching A B D b bd
D: 3, touching A B C b bc
b: 6, touching A C D bd bc
bd: 11, touching A C b
bc: 14, touching A D b
[-6, 7, 42, 43]
[-6, 10, 15, 19]
[-6, 11, 14, 15]
```

The demo draws a packing as SVG:

    stet build demo/main.stet -o tmp/demo
    tmp/demo > tmp/whole.svg
    tmp/demo 1 1 1 > tmp/gap.svg
    tmp/demo -1 2 2 0.2905 0.0935 0.01 > tmp/zoom.svg
    tmp/demo rose > demo/rose.svg

## Starting groups
A group is four circles that all touch. A *ring*, which holds the others inside it, has a negative curvature, and a straight line has 0.

| Call | What it gives |
|-|-|
| `Group.whole(-1, 2, 2, 3)` | Four whole curvatures |
| `Group.of_three(1.0, 1.0, 1.5)` | Any three, and the circle in the gap between them |
| `Group.in_ring(1.0, 1.0, 1.5)` | Any three, and the ring around them |
| `whole_groups_in(6)` | One group for each whole-number packing in a ring of curvature -6 |
| `whole_groups(20)` | The same for every ring from 0 to -20 |

`group.shapes()` says where the four are. A ring is centered on the origin. Without one, the two largest circles touch at the origin, one above the other, so lines are horizontal.

## Filling
`fill(group, window, smallest_radius)` returns a `Packing`. To stop after a certain number of circles, call `Packing.new` with the same arguments, and then `add_next()` for each one. (Before you give such a packing a close-up, read [A figure that was stopped by count](#a-figure-that-was-stopped-by-count).) `Window.around(center, reach)` is a square, and `Window.everywhere()` is the whole plane.

- **`packing.circles`** has the four starting circles, whatever the window and the limit, and then the added ones, largest first. Each has a `radius`, a `curvature`, a `letter` and a `shape`, which is `:disc(center, radius)`, `:ring(center, radius)` or `:line(y)`. Added circles are always discs. In a whole group, each has an exact `whole_curvature` too.
- **`packing.address(circle)`** is `A` to `D` for the starting circles, in order of curvature. An added circle's letter is the one that the three around its gap lack, and its address is that letter after the address of the circle that left the gap. So `d` is between `A`, `B` and `C`, and `db` is between `A`, `C` and `d`. Circles that touch never share a letter, so four colors are enough.
- **`packing.contacts(circle)`** lists the circles in `packing.circles` that touch it.
- **Two circles are equal** when all that you can read of them is the same, apart from `index`, whichever fills they came from.
- **`packing.has(circle)`** says whether one of the packing's own circles is equal to it. `address` and `contacts` then answer for that one, and they panic for any other circle.

Centers are F64s, so the smallest radius can be as little as a trillionth of the largest circle's. NOTES.md has the other limits. Going past one is a failure that says which.

A million circles take a few seconds and a few hundred megabytes. A zoom costs what it shows, plus the circles on the way to it. A window that has the point where two circles meet also pays for the chain of circles that runs into that point, down to the size limit, even if it shows none of them. bench/main.stet times these.

Where one circle nearly fills its ring, the way along the crescent that's left can be too long for memory, and no limit refuses that. NOTES.md has the sizes.

## Your own drawing
A rose window with a ring, a hub and six petals has twelve gaps, and one call fills them all.

<img src="demo/rose.svg" width="400" alt="A rose window with its twelve gaps filled">

```stet
import circles/apollonian { Drawing, Point, Shape, Window, fill_drawing }

fn disc(x: F64, y: F64) -> Shape { :disc(Point { x, y }, 10.0) }

fn main() {
  shapes: List<Shape> = [
    :ring(Point { x: 100.0, y: 50.0 }, 30.0),
    disc(100.0, 50.0),
    disc(120.0, 50.0),
    disc(110.0, 67.321),
    disc(90.0, 67.321),
    disc(80.0, 50.0),
    disc(90.0, 32.679),
    disc(110.0, 32.679),
  ]

  rose = Drawing.new(shapes, tolerance: 0.001)
  Console.print(rose.gaps().map(gap => "{gap}").join(" "))

  window = Window { left: 108.0, bottom: 54.0, right: 122.0, top: 62.0 }
  packing = fill_drawing(rose, window, 0.9)
  for circle in packing.circles[shapes.size..] {
    touching = packing.contacts(circle).map(other => packing.address(other)).join(" ")
    Console.print("{packing.address(circle)}: {circle.radius.to_fixed(3)}, touching {touching}")
  }
}
```
```text
1-3-8 1-4-3 1-5-4 1-6-5 1-7-6 1-8-7 2-3-4 2-4-5 2-5-6 2-6-7 2-7-8 2-8-3
1-4-3:d: 3.544, touching 1 3 4 1-4-3:da
2-3-4:d: 1.547, touching 2 3 4
1-4-3:da: 1.002, touching 3 4 1-4-3:d
```

- **`Drawing.new(shapes, tolerance)`** takes discs and at most one ring around them, in your own coordinates, and numbers them from 1. Two of them touch if they miss or overlap by no more than the tolerance.
- **`drawing.gaps()`** lists the spaces that exactly three touching circles close in, with no drawn circle there. A ring and two circles can close in two, and any other space stays empty. A gap's name is its circles' numbers, counterclockwise from the lowest (y points up), and the list is ordered by `first`, `second` and `third`.
- **`fill_drawing(drawing, window, smallest_radius)`** returns a `Packing`, and `Packing.of_drawing` begins one for `add_next()`. Its circles are the drawn ones, exactly as given, and then the added ones, largest first across all the gaps. Each of those touches the three around it to within twice the tolerance, and overlaps nothing by more. None has a `whole_curvature`.
- **An address** is a drawn circle's number. In a gap, its three circles count as `A`, `B` and `C` in the name's order, and letters go on as for a group, after the name and a colon. So `1-4-3:d` is first, and `1-4-3:da` is between 4, 3 and that. Only added circles have a `letter` that means anything.
- **A drawn circle's contacts** are the drawn circles that it touches, and the added ones from all its gaps.

| What's refused | The failure |
|-|-|
| Circles that overlap, or cross the ring, by more than the tolerance | `:overlap` or `:crosses_ring`, with the lowest-numbered pair |
| A second ring, a line, a center that isn't finite, or a radius outside 1e-100 to 1e100 | `:second_ring`, `:line`, `:center_not_finite` or `:radius_out_of_range`, with the circle's number |
| A circle over a million times the size of another | `:too_uneven`, with the largest and the smallest |
| A tolerance over a hundredth of the smallest drawn radius, or under a trillionth of the drawing's farthest reach from the origin | `:tolerance_too_large` or `:tolerance_too_small`, with the limit |
| A smallest radius under ten times the tolerance | `:too_fine`, from the fill, with the limit. `drawing.finest_radius()` gives it too |

For a panel of ten thousand circles, `Drawing.new` takes about a tenth of a second, so keep the drawing between zooms. Each fill then takes a hundredth to look at the drawing's own gaps, and otherwise costs what a group's does, thin crescents included. test/panel.stet times two such drawings.

### How exactly to measure
A gap goes by its three circles' centers, just as you give them. So if you move, turn or scale a drawing exactly, with its tolerance, and the same circles still touch, each address names the same circle in its new place. But an error in the centers, from measuring or from rounding them after a turn, shifts the added circles. They still fit to within twice the tolerance, but **the tolerance doesn't limit how far they shift.**

An error that doesn't change which drawn circles touch is magnified at most this much:

| The gap | An error is magnified up to | To place circles within 0.01, have each center within |
|-|-|-|
| Between three discs | 2 times | 0.005 |
| Beside a ring that's *n* times the size of the gap's smaller disc | 3*n*² times | 0.01 / (3*n*²) |
| *n* = 3, as in the rose | 27 times | 0.0003 |
| *n* = 10 | 300 times | 0.00003 |
| *n* = 100 | 30,000 times | 3e-7 |
| *n* = 1,000 | 3,000,000 times | 3e-9 |

The worst is a gap that runs nearly all the way around a ring, from two equal discs. Its smallest circles, on the far side, can shift by about 2*n*² times the error. Where a circle can shift by more than its radius, its address no longer tells you where it is, and a large shift changes the sizes too.

- Take the ring (0, 0, 1000) and discs of radius 1 at (999, -1) and (999, 1), with a tolerance of 0.01. A fill at 2 adds one circle. Turn the discs and round them to (960.58, 274.4) and (960.02, 276.32), and it adds 687.
- An F64 rounds even an exact center, by about 1e-16 of its distance from the origin, so count that as an error too. With discs of radius 0.001 in that ring, it's enough for an exact turn to shift a circle by 34 diameters.

## Close-ups
A poster may show a whole figure with a spot or two magnified. `add_close_up` puts a spot's finer circles into the same packing, so that each circle has one contact list. Here the first nine are the whole figure's, and the last four are the close-up's.

```stet
import circles/apollonian { Group, Window, fill }

fn main() {
  var packing = fill(Group.whole(-1, 2, 2, 3), Window.everywhere(), 0.15)
  packing.add_close_up(Window { left: 0.19, bottom: -0.1, right: 0.4, top: 0.1 }, 0.025)
  for circle in packing.circles {
    touching = packing.contacts(circle).map(other => packing.address(other))
    Console.print("{packing.address(circle)}: {circle.curvature}, touching {touching.join(" ")}")
  }
}
```
```text
A: -1, touching B C D d c b dc db
B: 2, touching A C D d c dc a ad ac
C: 2, touching A B D d b db a ad ab
D: 3, touching A B C c b a ac ab
d: 3, touching A B C dc db
c: 6, touching A B D
b: 6, touching A C D
dc: 6, touching A B d
db: 6, touching A C d
a: 15, touching B C D ad ac ab
ad: 35, touching B C a
ac: 38, touching B D a
ab: 38, touching C D a
```

- **`packing.add_close_up(window, smallest_radius)`** finishes the packing if it's part-filled, and adds the circles that a fill of that window would. It works on a group's packing or a drawing's, anywhere and as often as you like. The window and the radius are refused just as that fill's would be, and then the packing is as it was.
- **The added circles are still largest first,** so a close-up's may go in among the earlier ones, after any of the same size. An `index` goes up only when a larger circle is added. Addresses, places and sizes never change, and a `Circle` that you kept from before is still equal to the packing's, though its `index` may be out of date.

A close-up costs about what its own fill would, plus a pass to put the packing's circles in order, which is a few hundredths of a second for a million. test/close_ups.stet times some.

### A figure that was stopped by count
**A close-up finishes the packing first, which can use up all your memory.** It goes on down to the smallest radius that you began with, however few circles you've added so far. The whole plane at 1e-12 can never be finished, and nothing refuses it.

So fill the figure again, down to the radius where you stopped, and give that packing the close-up.

```stet
import circles/apollonian { Group, Packing, Window, fill }

fn main() {
  (group, window) = (Group.whole(-1, 2, 2, 3), Window.everywhere())
  var counted = Packing.new(group, window, 1e-12), reached = F64.infinity()
  for _ in 0..5 {
    if counted.add_next() is some(circle) { reached = circle.radius }
  }

  var packing = fill(group, window, reached)
  packing.add_close_up(Window { left: 0.19, bottom: -0.1, right: 0.4, top: 0.1 }, 0.025)
  Console.print(packing.circles.map(circle => packing.address(circle)).join(" "))
}
```
```text
A B C D d c b dc db a ad ac ab
```

The new fill has every circle that you counted, and also any others of the same radius as the last. Circles of the same size may come in another order there, so go by `==` or the address, and not by `index`. For a drawing, do the same with `fill_drawing`.

## What's proved
The proofs are about arithmetic and bookkeeping. They know a circle by its *route*: which starting gap it's in, and then which of the three smaller gaps at each step. proved.stet has the main ones. They all leave out the same things:

- **Geometry is only tested.** That means where circles are, that they don't overlap, that contacts really touch, and that the window's test picks just the circles that reach the window.
- **Nothing is proved of a call that panics or runs out of memory,** or of a circle whose numbers don't fit in 128 bits.

With those limits, these are proved:

- **No circle comes twice.** No two added circles have the same route, and each is the circle that its route leads to.
- **No circle is skipped.** `fill` and `fill_drawing` return every circle that meets the size limit, unless the window's test turns down that circle or a gap around it.
- **No other circle is added.** Each one meets the size limit and passed the window's test.
- **Added circles come largest first,** by `radius`, `curvature` and `whole_curvature` alike. The order among circles of the same size isn't proved.
- **Whole curvatures are exact.** A packing from `Group.whole` begins with the four curvatures that you gave, and all its circles have whole ones. Each added circle meets Descartes' equation with the three around its gap, and so do any four that are in each other's contact lists. `Group.whole` says `cannot_touch` just when your four don't meet that equation, or their sum isn't positive.
- **A packing has a circle just when one of its own is equal to it,** and then lists the contacts of that one. That it gives that one's address, and that `==` goes by all that you can read but the index, are only tested.
- **A contact list follows the gaps.** Of the circles in the packing, it has just the three around this one's gap, and those that have this one around theirs. A group's four circles list each other, and contact is always mutual. Which drawn circles list each other, and that a list is in order with no repeats, are only tested.
- **A close-up adds just what its own fill would.** Afterwards the packing is finished. It has the circles that it would have had anyway, those of the separate fill, and no others, with the same places and sizes. The rules above still hold, with each circle held to the window and the size limit that called for it. That addresses and letters stay the same, and so that a kept `Circle` is still equal to the packing's, is only tested.
- **A circle keeps its index unless a larger one is added,** by `radius`, `curvature` or `whole_curvature`. How far it then moves is only tested.
- **A close-up is refused just when its own fill is,** and then nothing changes. That it gives the same failure is only tested.
- **A drawing's gaps are listed in order and once each,** and circles are added only to those. Finding the right gaps is only tested: the proof says just that the list has every three circles that pass the package's own tests for touching and for closing in an empty space.
- **The drawn circles come first,** with exactly the shapes that you gave. No circle of a drawing has a whole curvature.
- **`whole_groups_in` misses no group.** For its ring, it lists just the whole curvatures a ≤ b ≤ c ≤ d that can touch, share no factor and have a + b + c ≥ d, in order and once each. That every whole-number packing with no common factor has just one such group, its four largest circles, is a published theorem and isn't proved here. Joining the lists in `whole_groups` is only tested.

"No circle is skipped", "largest first" and "keeps its index" suppose one fact, which is only tested: that rounding a 128-bit integer to an F64 never puts two numbers out of order. A whole group doesn't need it while its curvatures fit in an Int.

### Why the window's test is trusted for wide gaps
A *wide* gap runs more than halfway around a ring. The proof that no circle is skipped could do without the window's test for those in two ways, and neither works with cheap zooms.
- **Open every wide gap,** and ask the window only about the narrow ones that it leaves. But each leaves another wide gap, until the crescent's widest part. In `Group.of_three(-1.0, 1.000001, 1e7)`, a zoom on the fourth circle opens 4 gaps in microseconds. That way it opens nine million, in about five seconds, and the count grows as the crescent thins.
- **Prove the test right,** so that a wide gap that it turns down has no circle that reaches the window. That takes the geometry of circles whose numbers are rounded, through square roots and `hypot`. The prover can't follow `hypot` by itself, and its bounds on rounding need values under 1e60, where ours go past 1e100.

So views.tests tries the test on wide gaps, of both groups and drawings, with windows that just touch a circle inside them.

## What's checked at run time
- Overflow. The limits are chosen to keep clear of it.
- That the circle in a gap that runs more than halfway around a ring has a positive curvature. The order of the radii rests on that.
- That no circle is given two positions in `packing.circles`. The contact lists rest on that.
- That no two discs of a packing have exactly the same center. Finding another fill's circle rests on that.

## What's only tested
- The window's tests, which are in floats. They're tried on windows that just touch a circle, down to the finest radius. Whole fills are compared with a plain version on generated groups and windows, with Ford's circles in a zoom of a billion times, and with a plain count of a million circles.
- Positions, and that no circles overlap. The proofs use the package's own formulas for a circle's shape, radius and curvature as F64s.
- Addresses and letters, and that they stay the same when a packing gets a close-up.
- That an address goes with a drawing that's moved, turned or scaled, and the limit on how much an error in the centers is magnified. That limit was measured, and is tried on generated sizes and errors.
- What a close-up costs, and that earlier circles keep their order. Generated close-ups are compared with the separate fills, and their contact lists with the circles that touch in the plane.
- That a circle is equal to itself in every fill of a figure, and to no other circle there. Generated packings are compared in pairs.
- A drawing's geometry. Generated drawings are compared with a plain search for gaps, and with the packings that they were taken from. The bound of twice the tolerance is tried with the worst measurements and the most uneven sizes, down to the finest radius.
- The groups that `of_three` and `in_ring` make, and that any three circles of a whole group give a whole one.
- That few gaps are opened beyond those that are shown or on the way.
- The limits here and in NOTES.md, and that a call within them isn't refused and doesn't panic. No claim says when `fill` or `Drawing.new` has to succeed, or that a close-up can't panic.
