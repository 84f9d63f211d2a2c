# Notes

## Open questions about the spec
- **Is a wall in three dimensions that's made of two triangles "one wall"?** It's taken to be obstacles that hide points together, so with no limit on sight it's still slow. README.md gives the time, and advises a box.

## Rules that must always hold
1. Every branch leads back to exactly one of my roots.
2. No segment crosses an obstacle.
3. A branch carries as many tips as its children do together, and a branch with no children carries one.
4. Every point that I gave is either reached or listed, and never both. A point is only called reached if a branch is really near it, with nothing in between.
5. Growth always stops, and doesn't pile up nodes that bring no point closer.
6. Adding points or obstacles, or growing further, never moves or removes what has already grown.
7. A finished drawing keeps rules 1 to 4, by its own nodes and its own account of the points.
8. Every segment of a drawing is in exactly one stroke, strokes have no other segments, and there are as many strokes as tips.
9. With dead ends cut, every tip of a drawing, except a bare root, is in reach of a point that sees it.
10. Finishing never changes the growth, or what grows next.
11. Obstacles added before any point give just what they would have given at the start, however they're split into batches.
12. A batch of obstacles that's refused, empty, or far from everything changes no answer, then or later.
13. Rounding never decides between twigs of the same number of whole steps, within the limit that README.md gives.

## Other rules
### Growing
- `sight` has no limit by default, and the number of nodes has none at all. So a stray point that's visible and a billion steps away has `grow` fill the memory.
- Branches may cross each other.
- A point's nearest branch is a node, and not a place along a segment.
- Touching an obstacle counts as crossing it, so a root on an obstacle is refused.
- Only a branch's center line has to clear obstacles, and not its thickness.
- A node steps along the average of the directions to its points, each of which pulls equally hard. The step is cut short if one of them is less than a step away.
- A step has to be clear, and has to end where one of those points sees it, either in reach or a quarter of a step closer. If the average step isn't like that, the node heads straight for the nearest point for which it is. If there's none, the node doesn't grow.
- Of two nodes that are equally near a point, the older one is pulled. Within a round, the children of older nodes are born first. So the same calls always give the same skeleton.
- A point that's listed as unseen stays in play, and pulls as soon as a branch comes into view.
- A segment also counts as touching an obstacle if it's too close to tell, which is about 1e-14 of the size of their coordinates.
- Where rounding swallows a step, or moves it too close to an obstacle that the line of sight only just clears, growth toward that point stalls. It stays listed as pulling, and doesn't turn to a further node.
- Coordinates and radii have to be within 1e50 of 0, and `step` and `reach` from 1e-50 to 1e50, so that the geometry can't overflow. `sight` can't be less than `reach`.
- If `reach` is less than the rounding of the coordinates, a branch may end in a segment that's only as long as that rounding.
- Growing around a mesh that leans takes no more than about five times as long as if it were upright.
- Points that one wall hides cost no more than about five times what growing toward as many others does, whatever the sight, and whenever the wall is given. Points that only several obstacles together hide have no such limit.
- There may be no roots, no points, or several at one place. A root with no children counts as a tip.

### Adding obstacles
- A batch of obstacles can be added at any time, and may be empty. From then on they count like those given at the start. Adding them grows nothing, and isn't a round.
- A batch is refused whole if an obstacle has a bad number, or touches a root or a segment. The failure gives the place in the batch of the first with a bad number. If there's none, it gives the first that touches the oldest root or segment that any of them touches.
- A point that's inside a new obstacle, or touches one, is at once listed as in an obstacle, even if it had been reached.
- Any other point that still sees the node that it pulled on, or was reached by, keeps that node, even if a nearer one has grown since it was reached.
- A point that no longer sees its node at once takes the nearest that it does see, the older on a tie. It's reached if that's within reach, and otherwise pulls on it. If it sees none, it's unseen.
- With no points, adding 20,000 small discs one at a time takes about a second at most. Growing among them then takes no more than about twice as long as after one batch.
- Adding 1,000 discs of any size in one batch, to a growth of 100,000 points with a sight of 10 steps, takes no longer than about what growing it did.

### Finishing
- A drawing can be asked for at any time. Its three options are off by default, and apply in the order of the next three lines.
- Cutting dead ends keeps only the roots, the nodes that now reach a point in the growth, and their ancestors.
- A child's length is the longest way along segments from its parent, through it, to a tip. The oldest child whose length is within a millionth of a step of the longest child's stays. Any other goes, with all that it carries, if it's shorter than the shortest twig by more than that slack.
- A pass of smoothing takes the nodes youngest first, and moves each halfway to its parent. Roots and tips never move. A node stays put for that pass if its segment to its parent or to any child would touch an obstacle.
- A twig length that's negative or not a number, or passes outside 0 to 16, is a failure that names the option. If both are bad, it names the twig length. An infinite length is allowed.
- A drawing's nodes are in order of birth, renumbered from 0, and each gives its number in the growth. Tips and radii count only what's kept.
- Every root begins a stroke, which carries on through the child with the most tips, the older on a tie, and ends at a tip. Every other child begins a side stroke, whose first node is the fork and whose first radius is the same as its second. Roots' strokes come first, in order, then the rest by their second node.
- In a drawing, a point is reached by the nearest node that it sees within reach, the older on a tie. That needn't be the node that reached it in the growth, and smoothing may bring a node to a point that the growth missed.
- Any other point is listed, in order, as trimmed if the growth now reaches it, or else with the growth's reason. That reason describes the growth, so the node that a point pulls on may not be in the drawing.
- Finishing 100,000 points with 4 passes takes no longer than about what growing them does.

### The package
- A bad `Thickness` may panic.
- Adding the package may take a minute.
- Only Stet programs need to call it.
