# Notes

## Open questions about the spec
- **Is a point's "nearest branch" a node, or any place along a segment?** A node, as in the usual space colonization algorithm. Nodes are at most a step apart.
- **Does touching an obstacle count as crossing it?** Yes. Otherwise a branch could slip through the seam between two walls or triangles. So a root on an obstacle could never grow, and it's refused.
- **Does a branch's thickness have to clear obstacles too?** No, only its center line, since thickness changes as the branch grows.

## Rules that must always hold
1. Every branch leads back to exactly one of my roots.
2. No segment crosses an obstacle.
3. A branch carries as many tips as its children do together, and a branch with no children carries one.
4. Every point that I gave is either reached or listed, and never both. A point is only called reached if a branch is really near it, with nothing in between.
5. Growth always stops, and doesn't pile up branches that get nowhere.
6. Adding points, or growing further, never moves or removes what has already grown.
