# apollonian
This Stet package fills the gaps between touching circles with ever smaller ones, which makes the figure that's known as an Apollonian gasket. It's for programs that draw ornament, such as a rose window, and for teachers who want to show the whole numbers in these figures.

You give it four touching circles or a drawing of your own, a rectangular window to look through, and a smallest radius. It returns the circles that reach the window, from the largest to the smallest, and can tell you each one's address and which others it touches. A circle's *curvature* is one over its radius. If the four that you start with have whole curvatures, so do all the rest, and the package keeps them exact.

## A first example
Add the package to a Stet program with `stet add DIR circles/apollonian`, where DIR is this folder. Then put this in src/main.stet, and run it with `stet run`. It starts with three circles in a ring of radius 1, and fills the ring's upper right quarter down to a radius of 0.07. It then lists the whole-number starting groups for a ring of curvature -6.

```stet
import circles/apollonian { Group, Window, fill, whole_groups_in }

fn main() {
  window = Window { left: 0.0, bottom: 0.0, right: 1.0, top: 1.0 }
  packing = fill(Group.whole(-1, 2, 2, 3), window, 0.07)
  for circle in packing.circles {
    touching = packing.contacts(circle).map(other => packing.address(other))
    Console.print("{packing.address(circle)}: {circle.curvature}, touching {touching.join(" ")}")
  }

  for group in whole_groups_in(6) { Console.print("{group.curvatures()}") }
}
```
```text
A: -1, touching B C D b bd bc
B: 2, touching A C D
C: 2, touching A B D b bd
D: 3, touching A B C b bc
b: 6, touching A C D bd bc
bd: 11, touching A C b
bc: 14, touching A D b
[-6, 7, 42, 43]
[-6, 10, 15, 19]
[-6, 11, 14, 15]
```

In this folder, the demo draws a packing as SVG:

    stet build demo/main.stet -o tmp/demo
    tmp/demo > tmp/whole.svg
    tmp/demo 1 1 1 > tmp/gap.svg
    tmp/demo -1 2 2 0.2905 0.0935 0.01 > tmp/zoom.svg
    tmp/demo rose > demo/rose.svg

## What's proved and what's only tested
The arithmetic and the bookkeeping are proved, and the geometry is only tested.

**These are proved** of every call that doesn't panic or run out of memory, for circles whose numbers fit in 128 bits:
- No gap is filled twice.
- No circle that meets the size limit is skipped, unless the package's test of the window turns down that circle or a gap around it. Every added circle meets the limit and passes that test, in the fill or in a close-up.
- The starting circles come first, with the curvatures that you gave `Group.whole` or the shapes that you drew. Added circles follow, largest first, and a circle keeps its index unless a larger one is added.
- In a whole group, every curvature is whole and exactly meets Descartes' equation for four touching circles. `Group.whole` says `cannot_touch` just when your four don't meet it, or their sum isn't positive. A drawing has no whole curvatures.
- An added circle's contacts are just those of the packing's circles that are around its gap, or have it around theirs. Contact is always mutual.
- A packing has a circle just when one of its own is equal to it.
- A close-up finishes the packing and adds just what its own fill would, in the same places and sizes. It's refused just when that fill is, and then nothing changes.
- A drawing's gaps are listed in order and once each, and circles are added only to those.
- `whole_groups_in` lists, in order and once each, just the groups a ≤ b ≤ c ≤ d in its ring that share no factor and have a + b + c ≥ d. That this gives one for each packing is a published theorem, which isn't proved here.

**These are only tested,** largely against plain models on generated figures:
- Circles are in the right places, don't overlap, and really touch their contacts.
- The test of the window picks just the circles that reach the window.
- A drawing's gaps and contacts are the right ones, and its added circles fit and shift within the limits given below.
- Addresses, letters and `==` are right, and stay the same from one fill or close-up to another.
- Contact lists are in order with no repeats. Earlier circles keep their order in a close-up, and move only as far as they have to.
- `of_three`, `in_ring` and `whole_groups` give the right groups.
- A call within the limits succeeds, one past them gives the right failure, and few gaps are opened needlessly.
- Rounding a 128-bit integer to an F64 never puts two numbers out of order. The proofs about skipping, order and indexes suppose this, except in a whole group whose curvatures fit in an Int.

The proofs also rest on four checks that are made as the code runs, and would panic: that nothing overflows, that a gap running over halfway around a ring holds a disc, that no circle is listed twice, and that no two discs share a center.

## Starting groups
A group is four circles that all touch. A *ring*, which holds the others inside it, has a negative curvature, and a straight line has 0.

| Call | What it gives |
|-|-|
| `Group.whole(-1, 2, 2, 3)` | Four whole curvatures |
| `Group.of_three(1.0, 1.0, 1.5)` | Any three, and the circle in the gap between them |
| `Group.in_ring(1.0, 1.0, 1.5)` | Any three, and the ring around them |
| `whole_groups_in(6)` | One group for each whole-number packing in a ring of curvature -6 |
| `whole_groups(20)` | The same for every ring from 0 to -20 |

`group.shapes()` says where the four are. A ring is centered on the origin. Without one, the two largest circles touch at the origin, one above the other, so lines are horizontal.

## Filling
`fill(group, window, smallest_radius)` returns a `Packing`. To stop after a certain number of circles, call `Packing.new` with the same arguments, and then `add_next()` for each one. (Before you give such a packing a close-up, read [A figure that was stopped by count](#a-figure-that-was-stopped-by-count).) `Window.around(center, reach)` is a square, and `Window.everywhere()` is the whole plane.

- **`packing.circles`** has the four starting circles, whatever the window and the limit, and then the added ones, largest first. Each has a `radius`, a `curvature`, a `letter` and a `shape`, which is `:disc(center, radius)`, `:ring(center, radius)` or `:line(y)`. Added circles are always discs. In a whole group, each has an exact `whole_curvature` too.
- **`packing.address(circle)`** is `A` to `D` for the starting circles, in order of curvature. An added circle's letter is the one that the three around its gap lack, and its address is that letter after the address of the circle that left the gap. So `d` is between `A`, `B` and `C`, and `db` is between `A`, `C` and `d`. Circles that touch never share a letter, so four colors are enough.
- **`packing.contacts(circle)`** lists the circles in `packing.circles` that touch it.
- **Two circles are equal** when all that you can read of them is the same, apart from `index`, whichever fills they came from.
- **`packing.has(circle)`** says whether one of the packing's own circles is equal to it. `address` and `contacts` then answer for that one, and they panic for any other circle.

Centers are F64s, so the smallest radius can be as little as a trillionth of the largest circle's. NOTES.md has the other limits. Going past one is a failure that says which. A fill within the limits can still run out of memory, as [Time and memory](#time-and-memory) explains.

## Your own drawing
A rose window with a ring, a hub and six petals has twelve gaps, and one call fills them all.

<img src="demo/rose.svg" width="400" alt="A rose window with its twelve gaps filled">

```stet
import circles/apollonian { Drawing, Point, Shape, Window, fill_drawing }

fn disc(x: F64, y: F64) -> Shape { :disc(Point { x, y }, 10.0) }

fn main() {
  shapes: List<Shape> = [
    :ring(Point { x: 100.0, y: 50.0 }, 30.0),
    disc(100.0, 50.0),
    disc(120.0, 50.0),
    disc(110.0, 67.321),
    disc(90.0, 67.321),
    disc(80.0, 50.0),
    disc(90.0, 32.679),
    disc(110.0, 32.679),
  ]

  rose = Drawing.new(shapes, tolerance: 0.001)
  Console.print(rose.gaps().map(gap => "{gap}").join(" "))

  window = Window { left: 108.0, bottom: 54.0, right: 122.0, top: 62.0 }
  packing = fill_drawing(rose, window, 0.9)
  for circle in packing.circles[shapes.size..] {
    touching = packing.contacts(circle).map(other => packing.address(other)).join(" ")
    Console.print("{packing.address(circle)}: {circle.radius.to_fixed(3)}, touching {touching}")
  }
}
```
```text
1-3-8 1-4-3 1-5-4 1-6-5 1-7-6 1-8-7 2-3-4 2-4-5 2-5-6 2-6-7 2-7-8 2-8-3
1-4-3:d: 3.544, touching 1 3 4 1-4-3:da
2-3-4:d: 1.547, touching 2 3 4
1-4-3:da: 1.002, touching 3 4 1-4-3:d
```

- **`Drawing.new(shapes, tolerance)`** takes discs and at most one ring around them, in your own coordinates, and numbers them from 1. Two of them touch if they miss or overlap by no more than the tolerance.
- **`drawing.gaps()`** lists the spaces that exactly three touching circles close in, with no drawn circle there. A ring and two circles can close in two, and any other space stays empty. A gap's name is its circles' numbers, counterclockwise from the lowest (y points up), and the list is ordered by `first`, `second` and `third`.
- **`fill_drawing(drawing, window, smallest_radius)`** returns a `Packing`, and `Packing.of_drawing` begins one for `add_next()`. Its circles are the drawn ones, exactly as given, and then the added ones, largest first across all the gaps. Each of those touches the three around it to within twice the tolerance, and overlaps nothing by more. None has a `whole_curvature`.
- **An address** is a drawn circle's number. In a gap, its three circles count as `A`, `B` and `C` in the name's order, and letters go on as for a group, after the name and a colon. So `1-4-3:d` is first, and `1-4-3:da` is between 4, 3 and that. Only added circles have a `letter` that means anything.
- **A drawn circle's contacts** are the drawn circles that it touches, and the added ones from all its gaps.

| What's refused | The failure |
|-|-|
| Circles that overlap, or cross the ring, by more than the tolerance | `:overlap` or `:crosses_ring`, with the lowest-numbered pair |
| A second ring, a line, a center that isn't finite, or a radius outside 1e-100 to 1e100 | `:second_ring`, `:line`, `:center_not_finite` or `:radius_out_of_range`, with the circle's number |
| A circle over a million times the size of another | `:too_uneven`, with the largest and the smallest |
| A tolerance over a hundredth of the smallest drawn radius, or under a trillionth of the drawing's farthest reach from the origin | `:tolerance_too_large` or `:tolerance_too_small`, with the limit |
| A smallest radius under ten times the tolerance | `:too_fine`, from the fill, with the limit. `drawing.finest_radius()` gives it too |

### How exactly to measure
A gap goes by its three circles' centers, just as you give them. So if you move, turn or scale a drawing exactly, with its tolerance, and the same circles still touch, each address names the same circle in its new place. But an error in the centers, from measuring or from rounding them after a turn, shifts the added circles. They still fit to within twice the tolerance, but **the tolerance doesn't limit how far they shift.**

An error that doesn't change which drawn circles touch is magnified at most this much:

| The gap | An error is magnified up to | To place circles within 0.01, have each center within |
|-|-|-|
| Between three discs | 2 times | 0.005 |
| Beside a ring that's *n* times the size of the gap's smaller disc | 3*n*² times | 0.01 / (3*n*²) |
| *n* = 3, as in the rose | 27 times | 0.0003 |
| *n* = 10 | 300 times | 0.00003 |
| *n* = 100 | 30,000 times | 3e-7 |
| *n* = 1,000 | 3,000,000 times | 3e-9 |

The worst is a gap that runs nearly all the way around a ring, from two equal discs. Its smallest circles, on the far side, can shift by about 2*n*² times the error. Where a circle can shift by more than its radius, its address no longer tells you where it is, and a large shift changes the sizes too.

- Take the ring (0, 0, 1000) and discs of radius 1 at (999, -1) and (999, 1), with a tolerance of 0.01. A fill at 2 adds one circle. Turn the discs and round them to (960.58, 274.4) and (960.02, 276.32), and it adds 687.
- An F64 rounds even an exact center, by about 1e-16 of its distance from the origin, so count that as an error too. With discs of radius 0.001 in that ring, it's enough for an exact turn to shift a circle by 34 diameters.

## Close-ups
A poster may show a whole figure with a spot or two magnified. `add_close_up` puts a spot's finer circles into the same packing, so that each circle has one contact list. Here the first nine are the whole figure's, and the last four are the close-up's.

```stet
import circles/apollonian { Group, Window, fill }

fn main() {
  var packing = fill(Group.whole(-1, 2, 2, 3), Window.everywhere(), 0.15)
  packing.add_close_up(Window { left: 0.19, bottom: -0.1, right: 0.4, top: 0.1 }, 0.025)
  for circle in packing.circles {
    touching = packing.contacts(circle).map(other => packing.address(other))
    Console.print("{packing.address(circle)}: {circle.curvature}, touching {touching.join(" ")}")
  }
}
```
```text
A: -1, touching B C D d c b dc db
B: 2, touching A C D d c dc a ad ac
C: 2, touching A B D d b db a ad ab
D: 3, touching A B C c b a ac ab
d: 3, touching A B C dc db
c: 6, touching A B D
b: 6, touching A C D
dc: 6, touching A B d
db: 6, touching A C d
a: 15, touching B C D ad ac ab
ad: 35, touching B C a
ac: 38, touching B D a
ab: 38, touching C D a
```

- **`packing.add_close_up(window, smallest_radius)`** finishes the packing if it's part-filled, and adds the circles that a fill of that window would. It works on a group's packing or a drawing's, anywhere and as often as you like. The window and the radius are refused just as that fill's would be, and then the packing is as it was.
- **The added circles are still largest first,** so a close-up's may go in among the earlier ones, after any of the same size. An `index` goes up only when a larger circle is added. Addresses, places and sizes never change, and a `Circle` that you kept from before is still equal to the packing's, though its `index` may be out of date.

### A figure that was stopped by count
**A close-up finishes the packing first, which can use up all your memory.** It goes on down to the smallest radius that you began with, however few circles you've added so far. The whole plane at 1e-12 can never be finished, and nothing refuses it.

So fill the figure again, down to the radius where you stopped, and give that packing the close-up.

```stet
import circles/apollonian { Group, Packing, Window, fill }

fn main() {
  (group, window) = (Group.whole(-1, 2, 2, 3), Window.everywhere())
  var counted = Packing.new(group, window, 1e-12), reached = F64.infinity()
  for _ in 0..5 {
    if counted.add_next() is some(circle) { reached = circle.radius }
  }

  var packing = fill(group, window, reached)
  packing.add_close_up(Window { left: 0.19, bottom: -0.1, right: 0.4, top: 0.1 }, 0.025)
  Console.print(packing.circles.map(circle => packing.address(circle)).join(" "))
}
```
```text
A B C D d c b dc db a ad ac ab
```

The new fill has every circle that you counted, and also any others of the same radius as the last. Circles of the same size may come in another order there, so go by `==` or the address, and not by `index`. For a drawing, do the same with `fill_drawing`.

## Time and memory
- **A fill** of a million circles takes a few seconds and a few hundred megabytes.
- **A zoom** costs what it shows, plus the circles on the way to it. A window that has the point where two circles meet also pays for the chain of circles that runs into that point, down to the size limit, even if it shows none of them.
- **A thin crescent can use up your memory, and no limit refuses it.** Where one circle nearly fills its ring, a fill has to go along the crescent that's left, a gap at a time. If that's a ten-millionth of the ring wide, a window a quarter turn from the starting group opens ten million gaps and takes 800 MB, and the thinnest that's accepted takes a hundred times that. A window on the crescent's tip, at the finest radius, takes 1.5 GB even when the width is a hundredth. If the group isn't at the widest part, `Packing.new` goes there first, provided that the window and the size limit admit it.
- **A close-up** costs about what its own fill would, plus a pass to put the packing's circles in order, which is a few hundredths of a second for a million. It also finishes the packing first, which [can use up your memory](#a-figure-that-was-stopped-by-count).
- **Addresses grow very long near the point where two circles meet,** so they can cost far more than the fill. In -1, 2, 2, 3, the square that reaches 0.0001 from the origin takes 0.03 s to fill at 1e-9, but the addresses of its 35,416 circles come to about 300 MB. An address is only worked out when you ask for it.
- **`Drawing.new`** takes about a tenth of a second for a panel of ten thousand circles, so keep the drawing between zooms. Its time can grow with the square of the number of circles, and it took about half a minute for 100,000 beads along a crescent.
- **A drawing's fill** takes a hundredth of a second to look at that panel's own gaps, and otherwise costs what a group's does, thin crescents included.
- **`whole_groups_in`** takes time by the square of the ring's curvature. `whole_groups_in(100000)` took about seven seconds.

bench/main.stet, test/close_ups.stet and test/panel.stet time some of these.

## Changing the package
AGENTS.md has a map of the code and the tests, NOTES.md has the rules to keep, and proved.stet has the main proofs.
