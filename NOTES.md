# Notes

## Open questions about the spec
- **Should `sight` have a limit by default?** It has none, since the spec has each point pull on its nearest visible branch. Among obstacles, that takes time that grows nearly as the square of the points, and leaves dead ends. With 5,000 points among 199 stones, 29% of the nodes were on branches that reached no point, against 1% with a sight of 10 steps. But with a default limit, nothing would grow from a root that's far from its points. A third way is to make the caller choose.
- **May branches cross each other?** Yes, since the spec only has them avoid obstacles. Those same stones gave 763 crossings with no limit on sight, and none with 10 steps. The alternative is to treat each segment as a wall.
- **Should there be a limit on the number of nodes?** There's none, so a stray point that's visible and a billion steps away has `grow` fill the memory. A caller can set `sight`, or count calls of `grow_round`. The alternative is a limit in the settings.
- **Is a point's "nearest branch" a node, or any place along a segment?** A node, as in the usual space colonization algorithm. Nodes are at most a step apart.
- **Does touching an obstacle count as crossing it?** Yes. Otherwise a branch could slip through the seam between two walls or triangles. So a root on an obstacle could never grow, and it's refused.
- **Does a branch's thickness have to clear obstacles too?** No, only its center line, since thickness changes as the branch grows.

## Rules that must always hold
1. Every branch leads back to exactly one of my roots.
2. No segment crosses an obstacle.
3. A branch carries as many tips as its children do together, and a branch with no children carries one.
4. Every point that I gave is either reached or listed, and never both. A point is only called reached if a branch is really near it, with nothing in between.
5. Growth always stops, and doesn't pile up nodes that bring no point closer.
6. Adding points, or growing further, never moves or removes what has already grown.

## Other rules
- A node steps along the average of the directions to its points, each of which pulls equally hard. The step is cut short if one of them is less than a step away.
- A step has to be clear, and has to end where one of those points sees it, either in reach or a quarter of a step closer. If the average step isn't like that, the node heads straight for the nearest point for which it is. If there's none, the node doesn't grow.
- Of two nodes that are equally near a point, the older one is pulled. Within a round, the children of older nodes are born first. So the same calls always give the same skeleton.
- A point that's listed as unseen stays in play, and pulls as soon as a branch comes into view.
- A segment also counts as touching an obstacle if it's too close to tell, which is about 1e-14 of the size of their coordinates.
- Where rounding swallows a step, or moves it too close to an obstacle that the line of sight only just clears, growth toward that point stalls. It stays listed as pulling, and doesn't turn to a further node.
- Coordinates and radii have to be within 1e50 of 0, and `step` and `reach` from 1e-50 to 1e50, so that the geometry can't overflow. `sight` can't be less than `reach`.
- If `reach` is less than the rounding of the coordinates, a branch may end in a segment that's only as long as that rounding.
- There may be no roots, no points, or several at one place. A root with no children counts as a tip.
