import ./geometry { point }
import ./tests/spots { Spot }

fn ObstacleTree.depth(self) -> Int {
  match @content {
    :one(_) => 0
    :fork(fork) => 1 + max(fork.first.depth(), fork.second.depth())
  }
}

test "a segment finds a box that it touches, in whatever batches they came" (
  batches: List<List<(Spot, Spot)>>,
  from: Spot,
  to: Spot,
) {
  var boxes: List<Obstacle> = [:box(point(9.0, 9.0), point(9.0, 9.0))]
  var tree = ObstacleTree(boxes)
  segment = Segment { from: from.point(), to: to.point() }
  for batch in batches {
    added = batch.map(((a, b)) => Obstacle.box(a.point(), b.point()))
    boxes.extend(added)
    tree.add(added)
    touched = boxes.filter(box => box.touches(segment))
    expect if tree.find_blocker(segment) is some(box) {
      touched.has(box)
    } else {
      touched.is_empty()
    }
  }
}

// No proof depends on this, but searches would be slow without it, and recurse too deep.
test "obstacles that come singly and in order leave the tree shallow" {
  spacing = each(1.0, -1.0, 0.0)
  var tree = ObstacleTree([Obstacle.ball(point(0.0, 0.0), 1.0)])
  for at in 1..1000 {
    tree.add([Obstacle.ball(point(F64(at) * spacing, 0.0), 1.0)])
    expect tree.depth() <= 20
  }
}
