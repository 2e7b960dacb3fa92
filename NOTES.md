# Notes

## Open questions
None.

## Rules that must always hold
1. No circle is produced twice, and no two overlap. In a drawing, an added circle touches the three around it to within twice the tolerance, and overlaps nothing by more.
2. A circle that's added to a gap is never larger than the added one before it in the list, whichever gaps or close-ups they're in.
3. If I start with whole numbers, every curvature is exactly the right whole number.
4. No circle that reaches my window and meets my size limit is skipped.
5. An address names one circle of a group's packing or a drawing's, whatever the window and the size limit. If I move, turn or scale a drawing with its tolerance, and the same circles still touch, that circle goes with it, apart from any rounding of the centers, which is magnified by no more than README.md's limit.
6. A contact list has the produced circles that touch this one, and no others, so it leaves out those that miss the window or are too small.
7. Every listed starting group is real, and no whole-number packing is missed or listed twice.
8. Gaps that are well clear of my window, or too thin for my size limit, cost me next to nothing.
9. Every gap of my drawing is found exactly once, and nothing is added anywhere else.
10. My drawn circles come first, exactly as I gave them.
11. With close-ups, I get every circle that the separate fills would give me, and no others.
12. A circle is the same circle, with the same address, place and size, whichever fill of the figure I took it from, and whatever close-ups came before or after.
13. A circle's index goes up only when a larger circle is added, so earlier circles keep their order and come before new ones of the same size. Two circles are the same size when their radius, curvature and any whole curvature read the same.

## Other rules
- A circle reaches the window if any point on it or inside it is in the window or on its edge.
- A circle that misses the window by about 1e-14 of the figure's extent or less may be included, so that rounding never drops one that touches it. The extent is the largest circle's radius, or between two lines, the distance to the window's far end if that's more. A drawing's is its farthest reach from the origin.
- The size limit is compared with a circle's `radius` as it's reported, and an equal one is included.
- Added circles of the same size come in no particular order, but the same call always gives the same order.
- If a group or a drawing has a gap that runs more than halfway around its ring, a circle can come before the smaller one that left its gap.
- Circles are compared as F64s are, with no tolerance. So 0 is the same as -0, and two figures share a circle only if their numbers for it agree exactly.

### Close-ups
- Adding one costs no more than a few times what the separate fills cost together. That limit is for each close-up by itself.
- A close-up's window may be larger than the first, and its smallest radius too. Between two lines, its limits go by its own window.

### Starting groups
- The space outside a starting group isn't a gap, so 2, 3, 6, 23 gives no circle of curvature -1. To fill the outside, start with the ring in the group.
- A whole-number starting group is four touching circles whose curvatures are all whole. Three aren't enough: the circle between 1, 1 and 1 has curvature 3 + 2√3.
- A smallest radius under 1e-12 of the extent is refused, and so is one under 1/9e18 in a whole group, since a curvature has to fit in an Int. `Group.finest_radius` gives the limit.
- Between two lines, a window that goes more than ten million radii from the origin is refused.
- A group is refused if one of its circles is over a billion times the size of another, not counting lines.
- A curvature that's given as an F64 has to be 0, or from 1e-100 to 1e100 with either sign.
- If two circles span a ring to within rounding, as radii 0.3 and 0.7 do in 1, the smaller is resized to span it exactly. Three circles of a whole group are never resized.
- A group from `of_three` or `in_ring` is whole only if the curvatures that were given are exactly whole, and all four fit in an Int.
- Given a ring and two circles, `Group.of_three` takes the larger of the two circles that fit as the fourth.
- `Group.whole` accepts a group with a common factor, such as -2, 4, 4, 6, though none is listed.

### Drawings
- Rounding doesn't part two circles that miss by just the tolerance. For that test, 2e-15 of the drawing's farthest reach is added to the tolerance, which is at most a five-hundredth of it.
- The ring may have any number. It counts as a drawn circle in every limit, and a circle that's wholly outside it counts as crossing it.
- A drawing with no circles is accepted.
- The lowest-numbered pair is the one with the lowest first number, and then the lowest second, so 1 and 9 come before 2 and 3.
- A drawing with several faults is refused for the first of these: one circle's own (a line, its center, its radius, or being a second ring), uneven sizes, the tolerance, an overlap.
- A ratio of sizes, a tolerance or a smallest radius that's past its limit only by rounding (1e-15 of it) is accepted.
- A gap is filled as if its three circles changed their radii to touch exactly. No radius changes by more than about one and a half times the tolerance.
- A drawn circle's `letter` is always `:a`.
