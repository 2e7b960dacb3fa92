# Notes

## Open questions
- **Is the space outside the starting group a gap?** Taken as no. Only space that three circles close in is filled, so 2, 3, 6, 23 gives no circle of curvature -1. To fill the outside, start with the ring in the group.
- **What is a whole-number starting group?** Taken as four touching circles whose curvatures are all whole. Three aren't enough: the circle between 1, 1 and 1 has curvature 3 + 2√3.
- **When does a circle reach the window?** Taken as when any point on it or inside it is in the window or on its edge.

## Rules that must always hold
1. No circle is produced twice, and no two overlap.
2. A circle that's added to a gap is never larger than the one added before it.
3. If I start with whole numbers, every curvature is exactly the right whole number.
4. No circle that reaches my window and meets my size limit is skipped.
5. An address names one circle, whatever the window and the size limit.
6. A contact list has the produced circles that touch this one, and no others.
7. Every listed starting group is real, and no whole-number packing is missed or listed twice.
