// Adds 1,000 discs to a growth of 100,000 points, and checks the time and the rules at that size.

import branches { Growth, Node, Obstacle, Point, Settings, Thickness, point }
import random
import ./helpers/checks { check }
import ./helpers/space { distance_to_segment }

const thickness = Thickness { tip_radius: 0.1 }
const radius = 0.4

// Whether a segment that's at most two steps long touches the disc around `center`.
fn touches(center: Point, from: Point, to: Point) -> Bool {
  (center - from).length_squared() <= 9.0 and distance_to_segment(center, from, to) <= radius
}

fn is_on_branch(center: Point, nodes: [Node]) -> Bool {
  nodes.any(node => {
    node.parent is some(parent) and touches(center, node.position, nodes[parent].position)
  })
}

fn check_points(growth: Growth, points: [Point], centers: [Point]) {
  nodes = growth.nodes(thickness)
  for index, target in points {
    from = nodes[growth.reached_by(index) else continue].position
    check((target - from).length() <= 2.0, "a point that's reached is in reach")
    check(
      not centers.any(center => touches(center, from, target)),
      "none is reached through a disc",
    )
  }

  inside = points.filter(target => centers.any(center => touches(center, target, target)))
  listed = growth.unreached().filter(missed => missed.reason == :in_obstacle)
  check(
    listed.map(missed => missed.position) == inside,
    "just the points in discs are in obstacles",
  )
}

fn main() {
  var rng = random.new(1)
  points = List.filled_by(100_000, _ => point(rng.float(), rng.float()) * 600.0)
  start = Clock.monotonic()
  var growth = Growth([point(300.0, 300.0)], Settings { step: 1.0, reach: 2.0, sight: 10.0 })
  growth.add_points(points)
  growth.grow()
  growing = Clock.monotonic() - start

  nodes = growth.nodes(thickness)
  var centers = List<Point>()
  while centers.size < 1000 {
    center = point(rng.float(), rng.float()) * 600.0
    if not is_on_branch(center, nodes) { centers.push(center) }
  }

  discs = centers.map(center => Obstacle.ball(center, radius))
  chosen = Clock.monotonic()
  growth.add_obstacles(discs)
  check(Clock.monotonic() - chosen <= growing, "adding the discs takes no longer than growing")
  check(growth.nodes(thickness) == nodes, "adding them grows nothing")
  check(growth.unreached().any(missed => missed.reason == :pulling), "some points pull again")
  check_points(growth, points, centers)

  growth.grow()
  check_points(growth, points, centers)
  check(growth.unreached().all(missed => missed.reason != :pulling), "none is left pulling")
  regrown = growth.nodes(thickness)
  check(not centers.any(center => is_on_branch(center, regrown)), "no segment enters a disc")
}
