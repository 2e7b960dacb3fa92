# Reviews

## 2027-01-07, at f2893fb
One small bug. No circle was missing, extra, misplaced or misnamed.

### What was tried
All of it went through a separate program that imports the package.
- About 50,000 generated fills, many of them part-filled and given close-ups, were compared with an independent model in 90-digit decimals, for circles, addresses, places, whole curvatures, order and contacts. They had whole and other groups, strips, crescents down to a billionth of the ring, and scales from 1e-90 to 1e90. Windows were points, lines and boxes on a known circle's rim.
- Over half of those were drawings, cut from known packings and then renumbered, moved, turned, scaled and mismeasured within the tolerance. Their lists of gaps were compared too.
- Ties, windows that are infinite or NaN, the finest radius, curvatures near the largest Int, and the demo.
- Large inputs, for time and memory. A fill's 107,225 circles, given back as a drawing and filled more finely, gave the same count as the group does.

### Bug: a close-up can put a new circle before an earlier one of the same size
**Input.** Make a drawing of the ring (0, 0, 6) and the discs (4, 0, 2) and (0, 3, 3), with a tolerance of 1e-9. Fill the window (3.9, -3.1, 4.1, -2.9) at 0.9, which adds just `1-2-3:dc`, at index 3. Then add a close-up of (3.9, 2.9, 4.1, 3.1) at 0.9, which adds just `1-3-2:d`. Both have a `radius` and a `curvature` of exactly 1.

**The right answer** is `1-2-3:dc`, still at index 3, and then `1-3-2:d`. NOTES.md says that circles that were already there "come before new ones of the same size".

**What it did.** `1-3-2:d` is at index 3, and `1-2-3:dc` has moved to 4. So an index went out of date though nothing larger was added. Of the twelve ways to take two of this drawing's four circles of radius 1, six go wrong. It didn't show in the rose, or in the few groups that were tried.

### For the owner to decide
1. **A circle from the separate fill panics in the packing that has that close-up.** Fill -1, 2, 2, 3 everywhere at 0.15, and add a close-up of (0.19, -0.1, 0.4, 0.1) at 0.025. Then make that close-up's own fill, and pass its circles to the first packing. `has` is true for `a`, but false for `ad`, `ab` and `ac`, and `address` panics on `ad`. NOTES.md calls this a caller's mistake, but says that it panics "unless this packing has an identical one", apart from `index`, and nothing else that a caller can read differs. Should it work, or should that line change?
2. **A circle that's kept from before a close-up can give wrong answers with no warning.** This is NOTES.md's open question. Fill that group in (0.19, -0.1, 0.4, 0.1) at 0.025, keep `a`, and add a close-up of the whole plane at 0.15. `packing.has(kept)` is true, but `packing.circles[kept.index]` is now `d`. And `D`'s contact list says that it doesn't have `kept`, by `contacts(…).has(kept)`, though they touch. README.md warns of the index, but not that `==` changes with it.
3. **Many close-ups on a large figure are slow.** On a million circles, a thousand small close-ups took 73 s, where all the separate fills take 3 s. Each one alone is within the ticket's limit, so is that limit meant for one close-up or for all of them?
4. **`Drawing.new` can take time by the square of the number of circles.** The ten thousand that were asked for are fine, but nothing warns of more. A ring, a disc that nearly fills it and a chain of beads between them took 0.4 s for 10,000 beads, 33 s for 100,000 and 115 s for 200,000. A fill's 323,577 circles, given back as a drawing, took 30 s. A plain panel of 250,000 takes 3.5 s.
5. **`whole_groups_in` takes time by the square of the ring,** which its comment says and README.md doesn't. 100,000 took 11 s, and 300,000 took 94 s. It accepts up to 999,999,998, which would never finish.
6. **A small window can take gigabytes, and isn't refused.** These are as README.md and NOTES.md say, and an earlier ticket accepted the crescents. The tip of a crescent a hundredth wide took 14 s and 1.5 GB at the finest radius, and added no circle. A quarter turn along one that's a ten-millionth wide took 9 s and 770 MB. It doesn't need a crescent: in -1, 2, 2, 3, the line x = 0 at 1e-12 took 390 MB and added no circle.

## 2027-01-07, a second review, at ada3d2a
One small new bug, which takes a very uneven drawing. The bug above is still there, and starting groups have it too.

### What was tried
It went through a separate program that imports the package, and looked where the first review didn't. Apart from what's listed below, every answer was right.
- 94,000 freehand drawings, rounded to a few decimals, with loose circles, four-sided spaces and rings of any number. Their refusals, gaps, contacts and overlaps were compared with an independent model.
- 150,000 calls of `of_three` and `in_ring`, against 120-digit decimals, for curvatures, wholeness and which failure they give. Also 25,000 pairs of decimal radii that span a ring, and `whole_groups(60)` against a plain search.
- 70,000 whole groups from deep in a packing, with circles down to a billionth of the ring. Large circles' centers were compared with exact fractions, and none was skipped by a window on a point where it touches another.
- The cost of 2.8 million windows that see no gap, many beside thin crescents. The worst opened 227 gaps.
- README.md's three examples, `stet add` and `stet prove deps` from a new project, odd arguments to the demo, and a JavaScript build, which gave the same answers as the native one.

### Bug: turning a very uneven drawing changes which circle an address names
**Input.** Make a drawing of the ring (0, 0, 1000) and the discs (999.999, -0.001, 0.001) and (999.999, 0.001, 0.001), with a tolerance of 0.00001. Fill a window that's just the point (-0.0005, 999.9995), at 0.0004. Then turn it all about the origin, by the angle whose cosine is 0.6 and sine is 0.8. The discs go to exactly (600.0002, 799.9986) and (599.9986, 799.9998), and the point to (-799.9999, 599.9993). Fill that.

**The right answer** is the same address both times. NOTES.md's rule 5 says that an address names one circle "however I move, turn or scale the drawing with its tolerance", and both drawings are within every limit.

**What it did.** Each fill adds one circle, `1-2-3:dbcbcb…`, but with 1,000,000 letters the first time and 1,000,034 the second. In the turned drawing, the first address names a circle that's 0.034 away, which is 34 diameters, or 3,400 tolerances. With discs of radius 0.01 it also took a move, of 10,000 in x and y, and with 0.1, a move of a million. It didn't show with discs of radius 1.

### The first review's bug, in a starting group
**Input.** Fill `Group.of_three(-0.1, 0.2, 0.3)` in (-5.5, 7.2, -5.4, 7.3) at 0.9, which adds just `dbd`, at index 4. Add a close-up of (5.4, -7.3, 5.5, -7.2) at 0.9, which adds just `cd`. Both have a `radius` of 0.9090909090909091.

**The right answer** is `dbd` and then `cd`, by the same line of NOTES.md as before.

**What it did.** `cd` is at index 4, and `dbd` has moved to 5.

### For the owner to decide
1. **A close-up on a packing that was stopped by count can use up memory.** README.md offers `Packing.new` and `add_next()` to stop after a certain number of circles, and such a caller may well pass the finest radius. Begin -1, 2, 2, 3 everywhere at 1e-12, add 100 circles, and then add README.md's close-up. It was stopped after 15 s, at 2.9 GB. The ticket does say to finish the packing, but this one can never be finished, and nothing refuses it. Should README.md warn of that?
2. **Rounding that's within the tolerance can change a wide gap's whole picture.** Take the ring (0, 0, 1000) and the discs (999, -1, 1) and (999, 1, 1), with a tolerance of 0.01. A fill at 2 adds one circle, of radius 999. Turn that by 16° and round to two decimals, so that the discs are at (960.58, 274.4) and (960.02, 276.32). The same fill now adds 687 circles, beginning with radii of 978.8, 21.2 and 21.2. This follows from NOTES.md's rule that a gap goes by its circles' centers, but README.md's "within twice the tolerance" doesn't prepare a designer for it.
3. **Addresses can cost far more than the fill,** which README.md doesn't say. In -1, 2, 2, 3, the square that reaches 0.0001 from the origin takes 0.03 s to fill at 1e-9, and has 35,416 circles. Their addresses come to about 300 MB.
