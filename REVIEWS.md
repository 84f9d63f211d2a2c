# Reviews

## 2027-01-07, of 383be34
**No bug found.** The known gaps below could hurt a user, so they're for the owner to decide.

### What I tried
All of it went through a separate program that had the package from `stet add`.

- 13,000 random worlds, checked in exact fractions after every call, and in a finished drawing. They mixed points, rounds and later obstacles of every kind, in two and three dimensions, at scales from 1e-40 to 1e40. Most were on small grids, for ties and exact touches. No segment touched an obstacle, no point or refusal was wrong, and no growth stalled.
- The same worlds with empty, far and refused batches put in, and 1,500 more with their obstacles shuffled into early batches. No answer changed.
- 100,000 points on grids, at one place, on a ring, all within a step, added one at a time, and with up to 100,000 roots. The benchmark at a million points.
- The README's example, the demo, and the failures that a caller sees for bad input.

### Known gaps, for the owner to decide
README.md or NOTES.md names each of these. Step and reach are 1, and points are about two steps apart, unless a case says otherwise. Times are from a busy machine.

1. **One later wall can take minutes with the default sight.** Grow 20,000 points in a square around the root (0.7 s). Add 20,000 more in a square 30 steps to its right, and then a wall that runs between the squares. `add_obstacles` takes 52 s. With 40,000 in each square it takes 196 s, against 8 ms with a sight of 40. The README advises setting `sight`, but its 0.1 s for adding obstacles doesn't say that it needs one.
2. **A leaning mesh is slow even with a sight of 10.** Scatter 100,000 points in a cube 92 wide, around a closed column of radius 15 and length 100, with 1,000 sides (4,000 triangles). Growing takes 3 s if the column is upright, and 84 s if it leans by 45 degrees. With 256 sides it's 4 s and 38 s. The README promises 1 to 4 s, and only warns of overlapping bounding boxes where it speaks of adding obstacles.
3. **The time rule for 1,000 discs isn't always met,** though the ticket and NOTES.md give it with no exception. Grow 100,000 points within 356 of the root, with a sight of 10 (1.4 s). Add 1,000 discs of radius 2,000, spaced evenly on a circle of radius 2,360 around it. That takes 8.5 s. At radius 600, with the same clearance, it takes 1.8 s.
4. **Adding obstacles one at a time takes quadratic time.** With no points at all, 20,000 small discs take 84 s, against 25 ms in one batch. On a growth of 100,000 points, 1,000 far discs take 13 s.
5. **So does a long, thin shape.** With a sight of 10, a line of 100,000 points a step apart takes 69 s.
6. **A window can't go over a stem** (the first open question in NOTES.md). Grow from (0,0) to (0,5), and add a box from (-1,2) to (1,3). It's refused. The ticket's own story, of placing a window after growing the stems, only works in the gaps between them.
7. **A small obstacle can take a whole stem out of a drawing** (the second open question). Grow from (0,0) toward (0,5), and add a disc of radius 0.5 on that point. With dead ends cut, the drawing is now the bare root.
8. **Smoothing alone un-reaches many points.** Of 10,000 that were all reached, 4 passes list 9% as trimmed, and 16 passes list 22%. The ticket for drawings asked for this kind of smoothing.

The owner has already accepted the following, and they behave as NOTES.md says: a branch's thickness may overlap an obstacle, a stray point 10 million steps away grows 10 million nodes, and growth stalls on a grazing line or at coordinates of 1e16.

## 2027-01-07, of 481bd97
**No bug found.** This review looked where the one above didn't. Its eight gaps still stand, since no code has changed, and there are three more below.

### What I tried
All but the demo went through a separate program that had the package from `stet add`.

- 4,000 random worlds, compared after every call with a model that I wrote from NOTES.md and the tickets. It checked where each node grows, refusals, the account of the points, pruning, smoothing and strokes. The worlds had later obstacles, map coordinates such as (500,000, 4,000,000), and copies of a growth that were put back later. The only difference is gap 11.
- 12,000 worlds on grids whose spacing rounds, such as 0.1 or 2.54, with many of them turned or far from the origin. No growth stalled or panicked.
- A scene of 5,000 points mirrored, scaled by 2^-100, and in a `--dev` build. The answers matched exactly.
- Times for about 60 scenes, most of 20,000 or 100,000 points. They included ivy on a ball and on a trellis, a hollow shell that's filled later, outlines of up to 100,000 walls, many roots, small steps, stray points, and a drawing after every round. Finishing took less time than adding the points and growing, wherever I compared them.
- The demo's three pictures parse as XML and have no NaN. I didn't see them drawn.

### More gaps, for the owner to decide
Step and reach are 1, and sight has no limit, unless a case says otherwise.

9. **One stray point can take minutes if many others are hidden.** Scatter 20,000 points within 160 of the origin, with an eight-sided outline of radius 120 around it, and a root at (200,0). Growing takes 13 s, and leaves half of them unseen. With one more point at (100000,0) it takes 158 s, though that branch alone takes a fraction of a second. The README says that each round visits every point that's still to be reached, but only warns of long, thin shapes.
10. **So can many roots that surround the points from afar, with no obstacles at all.** Scatter 100,000 points in a ball of radius 58, with 10,000 roots spread evenly on a sphere of radius 174. Growing takes 116 s, against 3 s with one of those roots. In a disc of radius 356, with 4,000 roots on a circle of radius 712, it's 78 s against 10 s. With 20,000 points and 1,000 roots it's 4 s, where the README gives under a second for open space. Nothing warns of this, and a short `sight` would grow nothing. I don't count it as a bug, since the two large skeletons have 12 and 17 times as many nodes as with one root, and I can't show that seconds would do.
11. **Rounding decides between twigs of the same number of steps, even at the length that the README advises.** With a reach of 0.25 and a root at (0,0), add (3,4) and grow, then add (-5,0) and grow. Both branches are five steps long, and a shortest twig of 5.5 keeps the older, as the ticket for drawings asked on a tie. Move the scene 10 to the right, and it keeps the younger. In a growth of 10,000 points with a reach of 1, a sight of 10 and a shortest twig of 1.5, the older twig went at 18 of the 38 forks whose twigs were all one step. NOTES.md says that lengths are compared in floating point, but the README suggests that a length such as 1.5 keeps rounding out of it.
