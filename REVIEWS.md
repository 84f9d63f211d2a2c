# Reviews

## 2027-01-07, of 383be34
**No bug found.** The known gaps below could hurt a user, so they're for the owner to decide.

### What I tried
All of it went through a separate program that had the package from `stet add`.

- 13,000 random worlds, checked in exact fractions after every call, and in a finished drawing. They mixed points, rounds and later obstacles of every kind, in two and three dimensions, at scales from 1e-40 to 1e40. Most were on small grids, for ties and exact touches. No segment touched an obstacle, no point or refusal was wrong, and no growth stalled.
- The same worlds with empty, far and refused batches put in, and 1,500 more with their obstacles shuffled into early batches. No answer changed.
- 100,000 points on grids, at one place, on a ring, all within a step, added one at a time, and with up to 100,000 roots. The benchmark at a million points.
- The README's example, the demo, and the failures that a caller sees for bad input.

### Known gaps, for the owner to decide
README.md or NOTES.md names each of these. Step and reach are 1, and points are about two steps apart, unless a case says otherwise. Times are from a busy machine.

1. **One later wall can take minutes with the default sight.** Grow 20,000 points in a square around the root (0.7 s). Add 20,000 more in a square 30 steps to its right, and then a wall that runs between the squares. `add_obstacles` takes 52 s. With 40,000 in each square it takes 196 s, against 8 ms with a sight of 40. The README advises setting `sight`, but its 0.1 s for adding obstacles doesn't say that it needs one.
2. **A leaning mesh is slow even with a sight of 10.** Scatter 100,000 points in a cube 92 wide, around a closed column of radius 15 and length 100, with 1,000 sides (4,000 triangles). Growing takes 3 s if the column is upright, and 84 s if it leans by 45 degrees. With 256 sides it's 4 s and 38 s. The README promises 1 to 4 s, and only warns of overlapping bounding boxes where it speaks of adding obstacles.
3. **The time rule for 1,000 discs isn't always met,** though the ticket and NOTES.md give it with no exception. Grow 100,000 points within 356 of the root, with a sight of 10 (1.4 s). Add 1,000 discs of radius 2,000, spaced evenly on a circle of radius 2,360 around it. That takes 8.5 s. At radius 600, with the same clearance, it takes 1.8 s.
4. **Adding obstacles one at a time takes quadratic time.** With no points at all, 20,000 small discs take 84 s, against 25 ms in one batch. On a growth of 100,000 points, 1,000 far discs take 13 s.
5. **So does a long, thin shape.** With a sight of 10, a line of 100,000 points a step apart takes 69 s.
6. **A window can't go over a stem** (the first open question in NOTES.md). Grow from (0,0) to (0,5), and add a box from (-1,2) to (1,3). It's refused. The ticket's own story, of placing a window after growing the stems, only works in the gaps between them.
7. **A small obstacle can take a whole stem out of a drawing** (the second open question). Grow from (0,0) toward (0,5), and add a disc of radius 0.5 on that point. With dead ends cut, the drawing is now the bare root.
8. **Smoothing alone un-reaches many points.** Of 10,000 that were all reached, 4 passes list 9% as trimmed, and 16 passes list 22%. The ticket for drawings asked for this kind of smoothing.

The owner has already accepted the following, and they behave as NOTES.md says: a branch's thickness may overlap an obstacle, a stray point 10 million steps away grows 10 million nodes, and growth stalls on a grazing line or at coordinates of 1e16.
