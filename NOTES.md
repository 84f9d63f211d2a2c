# Notes

## Rules that must always hold
The first four hold for a growth, and for a finished drawing by its own nodes and its own account of the points.

1. Every branch leads back to exactly one of my roots.
2. No segment crosses an obstacle.
3. A branch carries as many tips as its children do together, and a branch with no children carries one.
4. Every point that I gave is either reached or listed, and never both. A point is only called reached if a branch is really near it, with nothing in between.
5. Growth always stops, and doesn't pile up nodes that bring no point closer.
6. No call moves or removes what has already grown, and finishing doesn't change the growth at all, or what grows next.
7. Obstacles added before any point give just what they would have given at the start, however they're split into batches.
8. A batch of obstacles that's refused, empty, or far from everything changes no answer, then or later.
9. Every segment of a drawing is in exactly one stroke, strokes have no other segments, and there are as many strokes as tips.
10. With dead ends cut, every tip of a drawing, except a bare root, is in reach of a point that sees it.
11. Rounding never decides between twigs of the same number of whole steps, within the limit that README.md gives.

## Other rules
These are the ones that neither SPEC.md nor README.md gives.

### Input
- There may be no roots, no points, or several at one place. Only Stet programs need to call the package.
- Coordinates and radii have to be within 1e50 of 0, and `step` and `reach` from 1e-50 to 1e50, so that the geometry can't overflow. `sight` can't be less than `reach`.
- When a batch of obstacles is refused, the failure names the first with a bad number. If there's none, it names the first that touches the oldest root or segment that any of them touches.
- If both the twig length and the number of passes are bad, the failure names the twig length.

### Growing
- A node steps along the average of the directions to its points, each of which pulls equally hard. The step is cut short if one of them is less than a step away.
- A step has to be clear, and has to end where one of those points sees it, either in reach or a quarter of a step closer. If the average step isn't like that, the node heads straight for the nearest point for which it is. If there's none, the node doesn't grow.
- The older node wins a tie: between two that are equally near a point, in a growth or a drawing, and between two children that a stroke could carry on through. Within a round, the children of older nodes are born first. So the same calls always give the same skeleton.
- A point that's listed as unseen stays in play, and pulls as soon as a branch comes into view.
- Branches may cross each other.
- There's no limit on the number of nodes. So a stray point that's visible and a billion steps away has `grow` fill the memory.

### Rounding
- A segment counts as touching an obstacle if it's too close to tell, which is about 1e-14 of the size of their coordinates.
- Where rounding swallows a step, or moves it too close to an obstacle that the line of sight only just clears, growth toward that point stalls. It stays listed as pulling, and doesn't turn to a further node.
- If `reach` is less than the rounding of the coordinates, a branch may end in a segment that's only as long as that rounding.

### Finishing
- A pass of smoothing takes the nodes youngest first. A node stays put for that pass if its segment to its parent or to any child would touch an obstacle.
- Side strokes are in order of their second nodes.
- The node that reaches a point in a drawing needn't be the one that did in the growth, and smoothing may bring a node to a point that the growth missed.

### Speed
- Points that one obstacle hides cost no more than about five times what growing toward as many others does, whatever the sight, and whenever the obstacle is given. For a slanted wall or a leaning triangle near the branches, it's about ten times. Points that only several obstacles together hide have no such limit, and a wall of two triangles is several.
- Growing around a mesh that leans takes no more than about five times as long as if it were upright.
- With no points, adding 20,000 small discs one at a time takes about a second at most. Growing among them then takes no more than about twice as long as after one batch.
- On a growth of 100,000 points, finishing with 4 passes takes no longer than about what growing did. With a sight of 10 steps, nor does adding 1,000 discs of any size in one batch.
