# Reviews

## 2027-01-07, at f2893fb
One small bug. No circle was missing, extra, misplaced or misnamed.

### What was tried
All of it went through a separate program that imports the package.
- About 50,000 generated fills, many of them part-filled and given close-ups, were compared with an independent model in 90-digit decimals, for circles, addresses, places, whole curvatures, order and contacts. They had whole and other groups, strips, crescents down to a billionth of the ring, and scales from 1e-90 to 1e90. Windows were points, lines and boxes on a known circle's rim.
- Over half of those were drawings, cut from known packings and then renumbered, moved, turned, scaled and mismeasured within the tolerance. Their lists of gaps were compared too.
- Ties, windows that are infinite or NaN, the finest radius, curvatures near the largest Int, and the demo.
- Large inputs, for time and memory. A fill's 107,225 circles, given back as a drawing and filled more finely, gave the same count as the group does.

### Bug: a close-up can put a new circle before an earlier one of the same size
**Input.** Make a drawing of the ring (0, 0, 6) and the discs (4, 0, 2) and (0, 3, 3), with a tolerance of 1e-9. Fill the window (3.9, -3.1, 4.1, -2.9) at 0.9, which adds just `1-2-3:dc`, at index 3. Then add a close-up of (3.9, 2.9, 4.1, 3.1) at 0.9, which adds just `1-3-2:d`. Both have a `radius` and a `curvature` of exactly 1.

**The right answer** is `1-2-3:dc`, still at index 3, and then `1-3-2:d`. NOTES.md says that circles that were already there "come before new ones of the same size".

**What it did.** `1-3-2:d` is at index 3, and `1-2-3:dc` has moved to 4. So an index went out of date though nothing larger was added. Of the twelve ways to take two of this drawing's four circles of radius 1, six go wrong. It didn't show in the rose, or in the few groups that were tried.

### For the owner to decide
1. **A circle from the separate fill panics in the packing that has that close-up.** Fill -1, 2, 2, 3 everywhere at 0.15, and add a close-up of (0.19, -0.1, 0.4, 0.1) at 0.025. Then make that close-up's own fill, and pass its circles to the first packing. `has` is true for `a`, but false for `ad`, `ab` and `ac`, and `address` panics on `ad`. NOTES.md calls this a caller's mistake, but says that it panics "unless this packing has an identical one", apart from `index`, and nothing else that a caller can read differs. Should it work, or should that line change?
2. **A circle that's kept from before a close-up can give wrong answers with no warning.** This is NOTES.md's open question. Fill that group in (0.19, -0.1, 0.4, 0.1) at 0.025, keep `a`, and add a close-up of the whole plane at 0.15. `packing.has(kept)` is true, but `packing.circles[kept.index]` is now `d`. And `D`'s contact list says that it doesn't have `kept`, by `contacts(…).has(kept)`, though they touch. README.md warns of the index, but not that `==` changes with it.
3. **Many close-ups on a large figure are slow.** On a million circles, a thousand small close-ups took 73 s, where all the separate fills take 3 s. Each one alone is within the ticket's limit, so is that limit meant for one close-up or for all of them?
4. **`Drawing.new` can take time by the square of the number of circles.** The ten thousand that were asked for are fine, but nothing warns of more. A ring, a disc that nearly fills it and a chain of beads between them took 0.4 s for 10,000 beads, 33 s for 100,000 and 115 s for 200,000. A fill's 323,577 circles, given back as a drawing, took 30 s. A plain panel of 250,000 takes 3.5 s.
5. **`whole_groups_in` takes time by the square of the ring,** which its comment says and README.md doesn't. 100,000 took 11 s, and 300,000 took 94 s. It accepts up to 999,999,998, which would never finish.
6. **A small window can take gigabytes, and isn't refused.** These are as README.md and NOTES.md say, and an earlier ticket accepted the crescents. The tip of a crescent a hundredth wide took 14 s and 1.5 GB at the finest radius, and added no circle. A quarter turn along one that's a ten-millionth wide took 9 s and 770 MB. It doesn't need a crescent: in -1, 2, 2, 3, the line x = 0 at 1e-12 took 390 MB and added no circle.
