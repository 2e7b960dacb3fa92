# Notes

## Open questions
- **Should a fill that has to go a long way along a thin crescent be refused?** Taken as no, so it can run out of memory. Where a circle leaves a crescent a ten-millionth of its ring wide, a window a quarter turn from the starting group opens ten million gaps and takes 800 MB, and the thinnest that's accepted takes a hundred times that. A window on the crescent's tip, at the finest radius, takes 1.5 GB even when the width is a hundredth. If the group isn't at the widest part, `Packing.new` goes there first, provided that the window and the size limit admit it. The alternatives are a limit like the one between two lines, which would also refuse some fills that work today, or a redesign that jumps along a chain of circles without keeping each.
- **Is the space outside the starting group a gap?** Taken as no. Only space that three circles close in is filled, so 2, 3, 6, 23 gives no circle of curvature -1. To fill the outside, start with the ring in the group.
- **What is a whole-number starting group?** Taken as four touching circles whose curvatures are all whole. Three aren't enough: the circle between 1, 1 and 1 has curvature 3 + 2√3.
- **When does a circle reach the window?** Taken as when any point on it or inside it is in the window or on its edge.
- **Does a starting group come with positions?** Taken as no. It's given by curvatures, and the package places it.
- **Should a contact list name circles that weren't produced?** Taken as no, so it leaves out those that miss the window or are too small.

## Rules that must always hold
1. No circle is produced twice, and no two overlap.
2. A circle that's added to a gap is never larger than the one added before it.
3. If I start with whole numbers, every curvature is exactly the right whole number.
4. No circle that reaches my window and meets my size limit is skipped.
5. An address names one circle of a group's packing, whatever the window and the size limit.
6. A contact list has the produced circles that touch this one, and no others.
7. Every listed starting group is real, and no whole-number packing is missed or listed twice.
8. Gaps that are well clear of my window, or too thin for my size limit, cost me next to nothing.

## Other rules
- A circle that misses the window by about 1e-14 of the figure's extent or less may be included, so that rounding never drops one that touches it. The extent is the largest circle's radius, or between two lines, the distance to the window's far end if that's more.
- The size limit is compared with a circle's `radius` as it's reported, and an equal one is included.
- Added circles of the same size come in no particular order, but the same call always gives the same order.
- If the group has a gap that runs more than halfway around its ring, a circle can come before the smaller one that left its gap.
- A smallest radius under 1e-12 of the extent is refused, and so is one under 1/9e18 in a whole group, since a curvature has to fit in an Int. `Group.finest_radius` gives the limit.
- Between two lines, a window that goes more than ten million radii from the origin is refused.
- A group is refused if one of its circles is over a billion times the size of another, not counting lines.
- A curvature that's given as an F64 has to be 0, or from 1e-100 to 1e100 with either sign.
- If two circles span a ring to within rounding, as radii 0.3 and 0.7 do in 1, the smaller is resized to span it exactly. Three circles of a whole group are never resized.
- A group from `of_three` or `in_ring` is whole only if the curvatures that were given are exactly whole, and all four fit in an Int.
- Given a ring and two circles, `Group.of_three` takes the larger of the two circles that fit as the fourth.
- The list of whole groups leaves out multiples, such as -2, 4, 4, 6, though `Group.whole` accepts them.
- Asking for the address or the contacts of another packing's circle is a caller's mistake, and panics unless this packing has an identical one.
