// Grows toward 200,000 points around a ball, and checks the rules at that size.

import branches { Growth, Obstacle, Settings, Thickness, point }
import random
import ./helpers/checks { check }
import ./helpers/space { distance_to_segment }

const center = point(0.0, 0.0)

fn main() {
  var rng = random.new(1)
  points =
    List.filled_by(200_000, _ => (point(rng.float(), rng.float(), rng.float()) - 0.5) * 120.0)
  var growth = Growth(
    [point(0.0, -60.0), point(0.0, 60.0)],
    Settings { step: 1.0, reach: 1.0, sight: 8.0 },
    [Obstacle.ball(center, 30.0)],
  )

  growth.add_points(points)
  growth.grow()
  nodes = growth.nodes(Thickness { tip_radius: 0.1 })

  var is_tip = List.filled(nodes.size, true)
  for node in nodes {
    parent = node.parent else continue
    is_tip[parent] = false
    check(node.root == nodes[parent].root, "a node has its parent's root")
    clearance = distance_to_segment(center, nodes[parent].position, node.position)
    check(clearance > 30.0, "no segment enters the ball")
  }

  check(nodes[0].tips + nodes[1].tips == is_tip.count(flag => flag), "the roots carry every tip")
  listed = growth.unreached().map(missed => missed.position)
  check(listed == points.filter(p => p.length() <= 30.0), "just the points in the ball are listed")
}
