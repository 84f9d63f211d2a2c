// Grows toward 100,000 points among 10,000 discs, and checks that every disc is avoided.

import branches { Growth, Obstacle, Point, Settings, Thickness, point }
import random

// The discs' centers are on a square grid, with this many in each row.
const row = 100
const spacing = 6.0
const radius = 1.5

data Broken { rule: Text }

fn check(holds: Bool, rule: Str) {
  if not holds { fail Broken { rule } }
}

// The distance from a segment to the center that's nearest its start. A segment that's a step long
// can't touch any other disc.
fn clearance(from: Point, to: Point) -> F64 {
  offset = from.map(x => (x / spacing).round() * spacing) - from
  along = to - from
  if from == to { return offset.length() }
  (offset - along * (offset.dot(along) / along.length_squared()).clamp(0.0, 1.0)).length()
}

fn main() {
  var rng = random.new(1)
  points = List.filled_by(100_000, _ => point(rng.float(), rng.float()) * spacing * F64(row - 1))
  discs = List.filled_by(
    row * row,
    at => Obstacle.ball(point(F64(at % row), F64(at / row)) * spacing, radius),
  )
  var growth = Growth([point(297.0, 297.0)], Settings { step: 1.0, reach: 1.0, sight: 10.0 }, discs)
  growth.add_points(points)
  growth.grow()

  nodes = growth.nodes(Thickness { tip_radius: 0.1 })
  for node in nodes {
    from = nodes[node.parent else continue].position
    check(clearance(from, node.position) > radius, "no segment enters a disc")
  }

  for index, target in points {
    from = nodes[growth.reached_by(index) else continue].position
    check(clearance(from, target) > radius, "no point is reached through a disc")
  }

  listed = growth.unreached().map(missed => missed.position)
  check(
    listed == points.filter(p => clearance(p, p) <= radius),
    "just the points in discs are listed",
  )
}
