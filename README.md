# branches

A Stet package that grows trees, roots and veins by space colonization, in two or three dimensions.

You give it roots, obstacles, and points scattered through the shape that you want to fill. In each round, every point pulls on the nearest node that it can see, and each node that's pulled grows one step. A point stops pulling once it's reached. You get back a skeleton with thicknesses and birth order, and a list of the points that weren't reached. At any time you can add more points or obstacles, or ask for a finished drawing, which is pruned, smoothed and joined into strokes.

## Using it
Add the package to your program with `stet add PATH/TO/THIS/FOLDER plants/branches`. That checks the package's proofs, which takes about a minute the first time on each machine.

```stet
import random
import plants/branches { Finish, Growth, Obstacle, Settings, Thickness, point }

fn main() {
  var growth = Growth(
    [point(50.0, 0.0)],
    Settings { step: 1.0, reach: 2.0, sight: 20.0 },
    [Obstacle.ball(point(50.0, 40.0), 12.0)],
  )

  var rng = random.new(1)
  growth.add_points(List.filled_by(1000, _ => point(100.0 * rng.float(), 100.0 * rng.float())))
  growth.grow()

  // Obstacles can be added at any time, wherever nothing has grown.
  window = Obstacle.box(point(60.0, 104.0), point(70.0, 112.0))
  growth.add_obstacles([window]) catch e { Console.print("no window: {e}") }

  // So can points, and growth carries on from what's there.
  growth.add_points([point(50.0, 110.0), point(65.0, 118.0)])
  growth.grow()

  drawing = growth.drawing(
    Thickness { tip_radius: 0.1 },
    Finish { cut_dead_ends: true, shortest_twig: 1.5, smoothing_passes: 4 },
  )

  // Draw each stroke as one path or tube.
  for stroke in drawing.strokes {
    Console.print("stroke")
    for at, node in stroke.nodes {
      Console.print("  {drawing.nodes[node].position}, radius {stroke.radii[at]}")
    }
  }

  for missed in drawing.unreached { Console.print("point {missed.index}: {missed.reason}") }
}
```

| Call | What it does |
|-|-|
| `point(x, y)`, `point(x, y, z)` | Makes a point, which is a `vectors.Vec3<F64>`. For a flat drawing, leave z out everywhere. |
| `Growth(roots, settings, obstacles)` | Starts a growth. The obstacles are optional. It fails for a bad number, or a root that touches an obstacle. |
| `add_points(points)` | Adds attraction points, which are numbered from 0 across all calls. If one has a bad coordinate, it fails and adds none. |
| `add_obstacles(obstacles)` | Adds obstacles, and grows nothing. If one has a bad number, or touches a root or a branch, it fails and adds none. |
| `grow()` | Grows until no branch can get closer to any point. |
| `grow_round()` | Grows one round, and returns false if there's nothing more to do. Use it to animate, or to limit the work. |
| `nodes(thickness)` | Returns the skeleton in order of birth. Each node has a `position`, `parent`, `root`, `round`, `tips` and `radius`, and `grown_as` is its number in the growth. |
| `drawing(thickness, finish)` | Returns a finished drawing, and leaves the growth as it was. `finish` is optional. It fails with a `BadFinish` that names a bad option. |
| `unreached()` | Lists the points that aren't reached, each with a reason: `:in_obstacle`, `:unseen` or `:pulling`. |
| `reached_by(index)` | Returns the node that reached a point, if any has. |
| `point_count()`, `rounds` | How many points have been added, and how many rounds have grown something. |

- **Settings.** `step` is how far a branch grows in a round. A point is reached once it sees a node within `reach`, so a longer reach gives fewer twigs. `sight` is how far a point can see, which has no limit by default.
- **Obstacles** are `ball(center, radius)`, `rod(a, b, radius)`, `box(corner, corner)` and `triangle(a, b, c)`. In a flat drawing a ball is a disc and a rod is a wall, and `outline(corners)` makes the walls of a polygon. Give a mesh as its triangles. Branches don't plan a way around an obstacle, so they need points beside it to lead them there.
- **Thickness.** A node's radius is `tip_radius * tips^(1 / exponent)`. The default exponent of 2 suits trees, and 3 suits veins. The radius has to be over 0 and the exponent at least 1, or making the `Thickness` panics.

### Adding obstacles later
Obstacles from `add_obstacles` count like those given at the start, and `unreached()` is right as soon as it returns.

- **What has grown stays,** so an obstacle can't go on top of it. The failure is `BadInput.obstacle_on_branch(at)`, or `BadInput.bad_obstacle(at)` for a bad number, where `at` is the obstacle's place in that batch.
- **A point that's hidden from its node** takes the nearest that it still sees, or else is `:unseen`. One that a new obstacle covers or touches is `:in_obstacle`. Every other point keeps its node.
- **That goes for points that were reached too,** so one may be listed again, and `grow()` may have more to do. The branch that had reached it stays, but `cut_dead_ends` drops it from a drawing if it now leads to no point.

### Finished drawings
The options of a `Finish` are all off by default, and apply in this order.

| Option | What it does |
|-|-|
| `cut_dead_ends` | Keeps only the roots, the nodes that `reached_by` now gives, and their ancestors. |
| `shortest_twig` | Cuts the children that are shorter than this, with all that they carry, but leaves each node its longest. It can be infinite, but not negative or NaN. |
| `smoothing_passes` | From 0 to 16. Each pass moves every node but the roots and tips halfway to its parent, unless a segment would then touch an obstacle. Nodes drift toward the root, so the last segment before a tip gets longer than a step. |

A child's length is the longest way from its parent, through it, to a tip. Lengths are compared with a slack of a millionth of a step. The child that always stays is the oldest whose length is within the slack of the longest child's. Any other goes only if it's shorter than `shortest_twig` by more than the slack.

So rounding doesn't decide between twigs of the same number of whole steps, unless coordinates are very large. A twig of up to 1,000 steps is safe while every coordinate is within a million steps of 0, and one of up to 10 steps within 100 million. In general the two numbers can multiply to a billion, for twigs of up to 30,000 steps.

| A `Drawing`'s | What it holds |
|-|-|
| `nodes` | The nodes that are kept, in order of birth and renumbered from 0. Tips and radii count only these. |
| `strokes` | One for each tip. A stroke has its `nodes` in order, the `radii` at them, and the `parent` stroke that it leaves, if any. It starts at a root or a fork, and carries on through the child with the most tips. A side stroke's first radius is the same as its second, and a bare root is a stroke of one node. The roots' strokes come first. |
| `reached_by` | For each point, the drawing's nearest node that it sees within reach, or none. |
| `unreached` | The other points, in order. Each has the growth's reason, or `:trimmed` if the growth had reached it. Smoothing can trim a point too, by moving a node out of its reach. |

demo/ draws a leaf, a tree, or roots among stones, with one SVG path for each stroke:

    stet build demo/main.stet -o tmp/demo
    tmp/demo leaf > leaf.svg    # or tree, or roots

## Speed
Times are for one core, with a reach of one step and points about two steps apart. bench/ and test/ have programs that measure most of them.

| Job | Sight | Time |
|-|-|-|
| Growing 100,000 points, in the open, among stones or around a mesh | 10 steps | 1 to 4 seconds |
| The same around a column of 4,000 long, thin triangles that leans | 10 steps | 5 to 10 seconds, against 3 or 4 upright |
| Growing a million points | 10 steps | Up to about a minute, and 450 MB |
| Finishing with 4 passes | Any | 0.2 to 0.5 seconds for 100,000 points. About 3 seconds and 330 MB for a million |
| Growing 40,000 points in the open | Any | 1 to 2 seconds |
| The same with 40,000 more behind one wall | Any | About 3 seconds, or 7 if the wall is slanted and close to the branches |
| Adding that wall afterward | Any | Under 0.1 seconds, or up to about 1.5 if it's slanted |
| Adding 1,000 discs of any size to a growth of 100,000 points | 10 steps | 0.1 to 0.2 seconds |
| Adding 20,000 discs one at a time, before any points | Any | About 0.2 seconds |

Each call of `add_obstacles` goes through every node and point, so on a large growth add many obstacles in one batch.

**Set `sight` if many obstacles together hide many points,** since such a point is tested against most of the nodes in sight. With no limit on sight, 20,000 points take under a second in open space, but 10 to 30 seconds among stones, in an outline or around a closed mesh, and twice as many take three or four times as long. In three dimensions, a wall is only quick if it's a single obstacle, such as a box. With no limit on sight, adding the wall above takes about 35 seconds if it's two triangles, and 10 if it's one that leans and has branches right up against it.

A sight also gives a cleaner drawing. With no limit, far points pull on whichever nodes they glimpse between the obstacles, which makes dead ends and branches that cross.

**Three other scenes are slow,** because each round visits every point that's still to be reached.

- **A long, thin shape.** A line of 40,000 points, a step apart, takes about 9 seconds with a sight of 10 steps, and 30 with no limit.
- **A far stray point, while many others are hidden.** With no limit on sight, 20,000 points of which an outline hides half take 13 seconds. One more point, 100,000 steps away, makes that about three minutes. A sight that leaves that point unseen avoids it.
- **Thousands of roots that surround the points from afar.** 100,000 points in a disc, with 4,000 roots on a circle twice as wide, take about 90 seconds, against 10 with one of those roots. Those times are with no limit on sight, since a short one would grow nothing.

## What's proved
Here a line or a point *touches* an obstacle if the package's crossing test says that it meets the obstacle or is inside it. A line is *clear* if it touches none of the growth's obstacles, whenever they were added. A point *sees* a node if the line between them is clear and no longer than `sight`.

- Every node leads back, through older nodes, to exactly one of the roots that you gave, and has finite coordinates.
- A node's `round` is the one that grew it, or 0 for a root. It's later than its parent's, and the nodes are listed in order of their rounds.
- A node's tips are the sum of its children's, or 1 if it has none. Its radius is `tip_radius * tips^(1 / exponent)`.
- Every segment is clear, however many obstacles there are. That's only its center line, so a branch drawn at its full radius can overlap an obstacle.
- `outline` joins each corner to the next, and the last to the first, by a rod of your radius.
- Every point is either reached or listed once, and never both. A point sees the node that reached it, which is within `reach`.
- A listed point's reason is true. It's `:in_obstacle` just when it touches an obstacle, and such a point is never called reached. If it's `:unseen`, it sees no node. If it's `:pulling`, it sees a node but none within `reach`, and pulls on the nearest that it sees.
- In each round, every node that a point pulls on grows, unless it's *stuck*. That means that a step straight toward the point wouldn't be clear, would end hidden from the point, or would neither reach it nor gain a quarter of a step.
- Each new node is a gain for a point that pulled on its parent. The point sees it, and it's nearer than any node that the point saw before that round.
- `grow` always ends. After that, or once `grow_round` returns false, another round would change nothing, and a point is only still `:pulling` if its node is stuck.
- No call moves or removes a node or a point, and a batch of points or obstacles that's refused changes nothing.
- Input is refused just when a number is out of range, a root touches an obstacle, or a later obstacle touches a segment. When `add_obstacles` refuses a batch, the obstacle that it names is at fault.
- `add_obstacles` adds just the obstacles in its batch, and no node, point or round. A point keeps its node, or stays without one, unless a new obstacle touches the point or its line to that node.
- No method of `Growth` panics, provided that `reached_by` is given the index of a point.

Of a finished drawing, with any options and at any stage of growth:

- It has every root, every node leads back to exactly one of them, and every segment is clear. Tips and radii follow the same rules as above, counting only its own nodes.
- Its nodes are the growth's nodes that `grown_as` names, in the same order and with the same parents and rounds. Only smoothing moves any, and never a root or a tip.
- Every point is either reached or listed once, in order, and never both. It's reached by the nearest node that it sees within `reach`, and only listed if there's none or it touches an obstacle. Its reason is `:trimmed` if the growth reaches it. Any other reason is true of the growth, but needn't be of the drawing.
- Every segment is in exactly one stroke, and strokes have no other segments. Each stroke ends at a tip, and there are as many strokes as tips.
- With dead ends cut, every tip but a bare root is in reach of a point that sees it.
- With a shortest twig of 0, it keeps every node that reaches a point in the growth, and it keeps all the others too unless dead ends are cut. With a longer one, only the roots are proved to be kept.
- It's refused just when the twig length is negative or NaN, or the passes aren't from 0 to 16.
- Asking for it can't change the growth, since `drawing` can only read it.

### Where the proofs stop
- They trust the crossing test for one segment and one obstacle. That it catches every real crossing, and blocks little else, is only tested. Where a search skips a group of obstacles or nodes, it's proved that testing each one would have given the same answer.
- What happens in a round is proved of `grow_round`. `grow` only calls that until it returns false, but no proof says that it does nothing else.
- Their distances and radii are the ones that floating point gives.
- They don't say that every branch of a growth reaches a point. Another may get there first, or a later obstacle may cut the point off, and leave it as a dead end.
- They don't say how soon growth ends, or rule out running out of memory or stack. Building and searching a tree of n obstacles or nodes recurses a small multiple of log2(n) deep. The three unproved guards that `stet add` mentions are the checks of that depth.

## What's checked at run time
A `Thickness` with a bad radius or exponent panics, and so does `reached_by` with an index that's too large.

## What's only tested
- The crossing test, against a numerical search for the distance, and on segments that exactly touch a shape at sizes where the arithmetic rounds.
- That it passes a segment with room to spare, however the scene is turned or moved, and one whose room is only 1e-13 of its coordinates, even beside a thin triangle or a nearly parallel rod.
- That its shortcuts, which rule out a far segment or find one plainly hidden, agree with each shape's own test on close calls at many scales.
- That grown segments really miss the obstacles, by geometry that shares no code with the package. That covers random worlds with every kind of obstacle in two and three dimensions, walls on a grid in exact arithmetic, and a field of 10,000 discs.
- That closed meshes and outlines keep branches in or out, and can't be seen through at their seams.
- That every point which can see a node is reached in the end, with a bounded number of nodes. Rounding can prevent that where coordinates are huge beside a step, or where a line of sight only just counts as clear.
- The direction and length of each step, that a node grows only one in a round, and which of two equally near nodes is pulled, by examples and by comparison with slow versions.
- The limits in the range checks.
- That obstacles added before any round give exactly what they would have at the start, in any batches, and that an empty or far batch changes nothing that grows later. Random worlds check both.
- Which obstacle a refusal names when several are at fault. Also which node reaches a point that's hidden from the one that had, when several are in reach.
- That obstacles which are taken later really miss what has grown, in random worlds and on grids, and that adding 1,000 discs of any size to a growth of 100,000 points takes no longer than growing it.
- How long it takes to grow around a leaning mesh, to hide points behind one obstacle of each shape, and to add obstacles one at a time.
- In a drawing, which twigs are cut, where smoothing moves a node, and which of two equally near nodes reaches a point. So are the child that a stroke carries on through, and the strokes' order, radii and parents. Examples and a slow version check these, and that a refusal names the right option.
- That rounding doesn't decide which twigs are cut, against counting their steps, at many scales and up to the limit on coordinates.
- That smoothed segments really miss the obstacles, in the same random worlds, grids and field of discs, and that finishing 100,000 points in that field takes no longer than growing them.
