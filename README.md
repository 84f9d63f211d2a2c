# branches

This Stet package grows trees, roots and veins that fill a shape of your choosing, in two or three dimensions. It's for illustrators and modelers who want branching forms to draw as paths or tubes.

You give it roots, obstacles, and points scattered through the shape. It grows branches from the roots toward the points, by a method called space colonization. You get back the branches with their thicknesses, and a list of the points that they couldn't reach.

## A first drawing
Add the package to your program with `stet add PATH/TO/THIS/FOLDER plants/branches`. The first time on each machine, that checks the package's proofs. It takes about two and a half minutes on two cores, and one and a half to two on four. Builds then take a few seconds.

Put this in src/main.stet, and run it with `stet run src/main.stet`. It grows from one root toward three points, the last of which is inside a stone.

```stet
import plants/branches { Finish, Growth, Obstacle, Settings, Thickness, point }

fn main() {
  stone = Obstacle.ball(point(0.0, 6.0), 1.0)
  var growth = Growth([point(0.0, 0.0)], Settings { step: 1.0, reach: 0.5 }, [stone])
  growth.add_points([point(-2.0, 4.0), point(2.0, 4.0), point(0.0, 6.0)])
  growth.grow()

  drawing = growth.drawing(Thickness { tip_radius: 0.1 }, Finish { smoothing_passes: 1 })
  for stroke in drawing.strokes {
    Console.print("stroke")
    for at, node in stroke.nodes {
      place = drawing.nodes[node].position
      radius = stroke.radii[at]
      Console.print("  ({place.x.to_fixed(1)}, {place.y.to_fixed(1)}), radius {radius.to_fixed(2)}")
    }
  }

  for missed in drawing.unreached { Console.print("point {missed.index}: {missed.reason}") }
}
```

It prints two strokes, which make a Y. The first is the trunk with its left branch, and the second is the right branch. The trunk is thicker because it carries both.

```text
stroke
  (0.0, 0.0), radius 0.14
  (0.0, 0.5), radius 0.14
  (0.0, 1.5), radius 0.14
  (0.0, 2.5), radius 0.14
  (-0.4, 3.2), radius 0.10
  (-1.8, 3.9), radius 0.10
stroke
  (0.0, 2.5), radius 0.10
  (0.4, 3.2), radius 0.10
  (1.8, 3.9), radius 0.10
point 2: in_obstacle
```

For real pictures, demo/ draws a leaf, a tree, or roots among stones, with one SVG path for each stroke. Run these in this folder:

    stet build demo/main.stet -o tmp/demo
    tmp/demo leaf > leaf.svg    # or tree, or roots

## Using it
A growth is made of *nodes*, each of which is a root or is joined to its parent by a *segment*. In each *round*, every point pulls on the nearest node that it can see, and each node that's pulled grows a child one step away. A point stops pulling once it's reached. At any time you can add more points or obstacles and carry on, or ask for a finished drawing, which is pruned, smoothed and joined into strokes.

| Call | What it does |
|-|-|
| `point(x, y)`, `point(x, y, z)` | Makes a point, which is a `vectors.Vec3<F64>`. For a flat drawing, leave z out everywhere. |
| `Growth(roots, settings, obstacles)` | Starts a growth. The obstacles are optional. It fails for a bad number, or a root that touches an obstacle. |
| `add_points(points)` | Adds attraction points, which are numbered from 0 across all calls. If one has a bad coordinate, it fails and adds none. |
| `add_obstacles(obstacles)` | Adds obstacles, and grows nothing. If one has a bad number, or touches a root or a branch, it fails and adds none. |
| `grow()` | Grows until no branch can get closer to any point. |
| `grow_round()` | Grows one round, and returns false if there's nothing more to do. Use it to animate, or to limit the work. |
| `nodes(thickness)` | Returns the skeleton in order of birth. Each node has a `position`, `parent`, `root`, `round`, `tips` and `radius`, and `grown_as` is its number in the growth. A node with no children is one tip, even if it's a root. |
| `drawing(thickness, finish)` | Returns a finished drawing, and leaves the growth as it was. `finish` is optional. It fails with a `BadFinish` that names a bad option. |
| `unreached()` | Lists the points that aren't reached. Each is `:in_obstacle`, or `:unseen` if it sees no node, or `:pulling` if it sees one that's out of reach. |
| `reached_by(index)` | Returns the node that reached a point, if any has. |
| `point_count()`, `rounds` | Say how many points have been added, and how many rounds have grown something. |

- **Settings.** `step` is how far a branch grows in a round. A point is reached once it sees a node within `reach`, so a longer reach gives fewer twigs. `sight` is how far a point can see, which has no limit by default.
- **Obstacles** are `ball(center, radius)`, `rod(a, b, radius)`, `box(corner, corner)` and `triangle(a, b, c)`. In a flat drawing a ball is a disc and a rod is a wall, and `outline(corners)` makes the walls of a polygon. Give a mesh as its triangles. Branches don't plan a way around an obstacle, so they need points beside it to lead them there. Touching an obstacle counts as crossing it.
- **Thickness.** A node's radius is `tip_radius * tips^(1 / exponent)`. The default exponent of 2 suits trees, and 3 suits veins. The radius has to be over 0 and the exponent at least 1, or making the `Thickness` panics.

### Adding obstacles later
Obstacles from `add_obstacles` count like those given at the start, and `unreached()` is right as soon as it returns. A batch may be empty.

- **What has grown stays,** so an obstacle can't go on top of it. The failure is `BadInput.obstacle_on_branch(at)`, or `BadInput.bad_obstacle(at)` for a bad number, where `at` is the obstacle's place in that batch.
- **A point that's hidden from its node** takes the nearest that it still sees, or else is `:unseen`. One that a new obstacle covers or touches is `:in_obstacle`. Every other point keeps its node.
- **That goes for points that were reached too,** so one may be listed again, and `grow()` may have more to do. The branch that had reached it stays, but `cut_dead_ends` drops it from a drawing if it now leads to no point.

### Finished drawings
The options of a `Finish` are all off by default, and apply in this order.

| Option | What it does |
|-|-|
| `cut_dead_ends` | Keeps only the roots, the nodes that `reached_by` now gives, and their ancestors. |
| `shortest_twig` | Cuts the children that are shorter than this, with all that they carry, but always leaves a node one child, as described below. It can be infinite, but not negative or NaN. |
| `smoothing_passes` | From 0 to 16. Each pass moves every node but the roots and tips halfway to its parent, unless a segment would then touch an obstacle. Nodes drift toward the root, so the last segment before a tip gets longer than a step. |

A child's length is the longest way from its parent, through it, to a tip. Lengths are compared with a slack of a millionth of a step. The child that always stays is the oldest whose length is within the slack of the longest child's. Any other goes only if it's shorter than `shortest_twig` by more than the slack.

So rounding doesn't decide between twigs of the same number of whole steps, unless coordinates are very large. A twig of up to 1,000 steps is safe while every coordinate is within a million steps of 0, and one of up to 10 steps within 100 million. In general the two numbers can multiply to a billion, for twigs of up to 30,000 steps.

| A `Drawing`'s | What it holds |
|-|-|
| `nodes` | The nodes that are kept, in order of birth and renumbered from 0. Tips and radii count only these. |
| `strokes` | One for each tip. A stroke has its `nodes` in order, the `radii` at them, and the `parent` stroke that it leaves, if any. It starts at a root or a fork, and carries on through the child with the most tips. A side stroke's first radius is the same as its second, and a bare root is a stroke of one node. The roots' strokes come first. |
| `reached_by` | For each point, the drawing's nearest node that it sees within reach, or none. |
| `unreached` | The other points, in order. Each has the growth's reason, or `:trimmed` if the growth had reached it. Smoothing can trim a point too, by moving a node out of its reach. |

## Speed
These times are for one core, with a reach of one step and points about two steps apart. A slower or busier machine can take twice as long. bench/ and test/ have programs that measure most of the table.

| Job | Sight | Time |
|-|-|-|
| Growing 100,000 points, in the open, among stones or around a mesh | 10 steps | 1 to 2 seconds |
| The same around a column of 4,000 long, thin triangles that leans | 10 steps | About 5 seconds, against 3 upright |
| Finishing 100,000 points with 4 passes | Any | About 0.2 seconds |
| Growing a million points, and finishing them | 10 steps | 15 to 35 seconds, and then 2 or 3, in up to 800 MB |
| Growing 40,000 points in the open | Any | 1 to 2 seconds |
| The same with 40,000 more behind one wall | Any | About 3 seconds, or up to 12 if the wall is slanted and close to the branches |
| Adding that wall afterward | Any | Under 0.1 seconds, or up to about 1.5 if it's slanted |
| Adding 1,000 discs of any size to a growth of 100,000 points | 10 steps | About 0.1 seconds |
| Adding 20,000 discs one at a time, before any points | Any | About 0.1 seconds |

Each call of `add_obstacles` goes through every node and point, so on a large growth add many obstacles in one batch.

**Set `sight` if many obstacles together hide many points,** since such a point is tested against most of the nodes in sight. With no limit on sight, 20,000 points take under a second in open space, but 5 to 15 seconds among stones, in an outline or around a closed mesh. Twice as many take three or four times as long.

A sight also gives a cleaner drawing. With no limit, far points pull on whichever nodes they glimpse between the obstacles, which makes dead ends and branches that cross.

### Scenes that are slow
- **Many overlapping discs of very different sizes are slow, even with a short sight.** Take a frame of 1,000 discs whose radii range from 1 to a million. Inside it, with a sight of 10 steps, 100,000 points take about 30 seconds to grow, and 17 to finish.
- **In three dimensions, a wall is only quick if it's a single obstacle,** such as a box. With no limit on sight, adding the wall in the table takes 35 to 45 seconds if it's two triangles. It takes 5 to 10 if it's one triangle that leans and has branches right up against it.
- **A long, thin shape takes many rounds,** each of which visits every point that's still to be reached. A line of 40,000 points, a step apart, takes about 7 seconds with a sight of 10 steps, and 20 with no limit.
- **So does a far stray point, which matters if many others are hidden.** With no limit on sight, 20,000 points of which an outline hides half take about 11 seconds. One more point, 100,000 steps away, makes that nearly three minutes. A sight that leaves that point unseen avoids it.
- **Thousands of roots that surround the points from afar are slow too.** In a disc, 100,000 points with 4,000 roots on a circle twice as wide take about 100 seconds, against 10 with one of those roots. Those times are with no limit on sight, since a short one would grow nothing.

## What's proved
Stet's prover checks these five promises for every input. The first four hold of a growth at any stage, and of a drawing with any options.

1. **Every branch leads back to exactly one of your roots.**
2. **No segment touches an obstacle,** as judged by the package's crossing test. That test's own geometry is only tested. Only a branch's center line is covered, so one that's drawn at its full radius can overlap an obstacle.
3. **A node carries as many tips as its children do together,** or one if it has none. Its radius is `tip_radius * tips^(1 / exponent)`.
4. **Every point is either reached or listed once, and never both.** A point is only called reached if a node is within `reach` of it, with nothing in between.
5. **Growth always stops, and nothing that has grown is ever moved or removed.**

The rest of this section gives the details. In it, a line or a point *touches* an obstacle if the crossing test says that it meets the obstacle or is inside it. A line is *clear* if it touches none of the growth's obstacles, whenever they were added. A point *sees* a node if the line between them is clear and no longer than `sight`.

### Growing
- Every node has finite coordinates. Its `round` is the one that grew it, or 0 for a root, and is later than its parent's. The nodes are listed in order of their rounds.
- A listed point's reason is true. It's `:in_obstacle` just when it touches an obstacle, and such a point is never called reached. If it's `:unseen`, it sees no node. If it's `:pulling`, it sees a node but none within `reach`, and pulls on the nearest that it sees.
- In each round, every node that a point pulls on grows, unless it's *stuck*. That means that a step straight toward the point wouldn't be clear, would end hidden from the point, or would neither reach it nor gain a quarter of a step.
- Each new node is a gain for a point that pulled on its parent. The point sees it, and it's nearer than any node that the point saw before that round.
- After `grow`, or once `grow_round` returns false, another round would change nothing, and a point is only still `:pulling` if its node is stuck.

### Giving it points and obstacles
- Input is refused just when a number is out of range, a root touches an obstacle, or a later obstacle touches a segment. A batch that's refused changes nothing, and the obstacle that `add_obstacles` names is at fault.
- No call moves or removes a point.
- `add_obstacles` adds just the obstacles in its batch, and no node, point or round. A point keeps its node, or stays without one, unless a new obstacle touches the point or its line to that node.
- `outline` joins each corner to the next, and the last to the first, by a rod of your radius.
- No method of `Growth` panics, provided that `reached_by` is given the index of a point. That index is checked on every call, as are the radius and exponent of a `Thickness`, and a bad one panics.

### Drawings
- A drawing has every root, and its nodes are the growth's nodes that `grown_as` names, in the same order and with the same parents and rounds. Only smoothing moves any, and never a root or a tip.
- A point is reached by the nearest of those nodes that it sees within `reach`. It's only listed if there's none or it touches an obstacle, and the list is in order. Its reason is `:trimmed` if the growth reaches it. Any other reason is true of the growth, but needn't be of the drawing.
- Every segment is in exactly one stroke, and strokes have no other segments. Each stroke ends at a tip, and there are as many strokes as tips.
- With dead ends cut, every tip but a bare root is in reach of a point that sees it.
- With a shortest twig of 0, a drawing keeps every node that reaches a point in the growth, and it keeps all the others too unless dead ends are cut. With a longer one, only the roots are proved to be kept.
- A drawing is refused just when the twig length is negative or NaN, or the passes aren't from 0 to 16. Asking for one can't change the growth, since `drawing` can only read it.

### Where the proofs stop
- The proofs trust the crossing test for one segment and one obstacle. That it catches every real crossing, and blocks little else, is only tested. Where a search skips a group of obstacles or nodes, it's proved that testing each one would have given the same answer.
- What happens in a round is proved of `grow_round`. `grow` only calls that until it returns false, but no proof says that it does nothing else.
- Their distances and radii are the ones that floating point gives.
- They don't say that every branch of a growth reaches a point. Another may get there first, or a later obstacle may cut the point off, and leave it as a dead end.
- They don't say how soon growth ends, or rule out running out of memory or stack. Building and searching a tree of n obstacles or nodes recurses a small multiple of log2(n) deep. The three unproved guards that `stet add` mentions are the checks of that depth.

## What's only tested
**The gap that matters most is the crossing test,** on which every promise about obstacles rests. Tests check these things about it:

- It agrees with a numerical search for the distance, and catches segments that exactly touch a shape at sizes where the arithmetic rounds.
- It passes a segment with room to spare, however the scene is turned or moved. That includes one whose room is only 1e-13 of its coordinates, even beside a thin triangle or a nearly parallel rod.
- Its shortcuts agree with its full check, on close calls at many scales.
- Grown and smoothed segments really miss the obstacles, including later ones, by geometry that shares no code with the package. That covers random worlds with every kind of obstacle in two and three dimensions, walls on a grid in exact arithmetic, and fields of thousands of discs.
- Closed meshes and outlines keep branches in or out, and can't be seen through at their seams.

**The exact shape that grows is only tested,** by examples and by comparison with slow versions.

- In a growth, that's the direction and length of each step, that a node grows only one child in a round, and which of two equally near nodes a point takes.
- In a drawing, it's which twigs are cut, where smoothing moves a node, and which of two equally near nodes reaches a point. It's also the child that a stroke carries on through, and the strokes' order, radii and parents.
- Rounding doesn't decide which twigs are cut. That's checked against counting their steps, at many scales and up to the limit on coordinates.
- Every point that can see a node is reached in the end, with a bounded number of nodes. Rounding can prevent that where coordinates are huge beside a step, or where a line of sight only just counts as clear.

**Some rules about input are only tested.**

- Obstacles that are added before any round give exactly what they would have at the start, in any batches. An empty or far batch changes nothing that grows later.
- When a new obstacle hides a point from the node that had reached it, the nearest other node in reach takes over.
- The range checks have the right limits, and a refusal names the right obstacle or option when several are at fault.

**Speed is only tested.** Scripts time growing around a leaning mesh, hiding points behind one obstacle of each shape, adding obstacles singly and in large batches, and finishing a large drawing.

## Working on the package
NOTES.md has the rules that must always hold, and the smaller ones that this page leaves out. Check a change with `stet prove --thorough`, and then `stet test --thorough --scripts`.

| Where | What's there |
|-|-|
| branches.stet, drawing.stet | These hold all that a caller uses, and the claims behind the promises above. Start here. |
| targets.stet, nearest.stet, steering.stet | Each point finds its nearest node, and each node chooses its step. |
| crossing.stet | This is the crossing test. Its opening comment explains the other files about obstacles. |
| pruning.stet, smoothing.stet, strokes.stet | These are the three stages of finishing a drawing. |
| proofs/ | These lemmas support the claims. Stet saves slow proofs in proofs/found. |
| The .tests files beside the code | Each tests one module, and can see inside it. |
| tests/ | These test the whole package as a caller sees it, with small examples, random worlds and slow versions. `stet test` runs them. |
| test/ | These are scripts, which only `stet test --scripts` runs. They're programs that check large scenes and real times, and the example on this page. |
