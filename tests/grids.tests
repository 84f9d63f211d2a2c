// Drawings are often made on a grid, where distances tie, points repeat, and lines of sight pass
// exactly through the ends of walls.

import big { Integer }
import branches { Finish, Growth, Obstacle, Point, Settings, Thickness, point }
import random { Rng }

fn grid_point(edit rng: Rng, corner: Point) -> Point {
  corner + point(F64(rng.below(9)), F64(rng.below(9)))
}

test "on a grid, no segment touches a wall, and every point that can see a branch is reached" (
  seed: u32,
  is_far: Bool,
) {
  check_grid(seed, is_far)
}

test "far from the origin, a line of sight that grazes a wall's end doesn't strand its point" {
  check_grid(2093863651, true)
}

fn check_grid(seed: u32, is_far: Bool) {
  var rng = random.new(seed)
  corner = if is_far { point(1e6, -1e6) } else { point(0.0, 0.0) }
  ends = List.filled_by(4, _ => (grid_point(edit rng, corner), grid_point(edit rng, corner)))
  walls = ends.map(((a, b)) => Obstacle.rod(a, b, 0.0))
  settings = Settings { step: 0.25 * F64(1 + rng.below(6)), reach: 0.25 * F64(1 + rng.below(3)) }
  var growth = Growth([corner - point(1.0, 1.0), corner + point(9.0, 4.0)], settings, walls)
  var points = List<Point>()
  for _ in 0..4 {
    batch = List.filled_by(rng.below(6), _ => grid_point(edit rng, corner))
    points.extend(batch)
    growth.add_points(batch)
    growth.grow()
    expect growth.unreached().all(listed => listed.reason != :pulling)
  }

  nodes = growth.nodes(Thickness { tip_radius: 1.0 })
  expect not growth.grow_round() and growth.nodes(Thickness { tip_radius: 1.0 }) == nodes
  drawing =
    growth.drawing(Thickness { tip_radius: 1.0 }, Finish { smoothing_passes: 1 + rng.below(16) })
  for (a, b) in ends {
    for node in nodes {
      expect not meet(a, b, nodes[node.parent else continue].position, node.position)
    }

    for index, target in points {
      expect not meet(a, b, nodes[growth.reached_by(index) else continue].position, target)
    }

    for node in drawing.nodes {
      expect not meet(a, b, drawing.nodes[node.parent else continue].position, node.position)
    }

    for index, target in points {
      expect not meet(a, b, drawing.nodes[drawing.reached_by[index] else continue].position, target)
    }
  }
}

test "on a grid, no wall that's taken later touches a branch, or has a point reached through it" (
  seed: u32,
  is_far: Bool,
) {
  var rng = random.new(seed)
  corner = if is_far { point(1e6, -1e6) } else { point(0.0, 0.0) }
  settings = Settings { step: 0.5 * F64(1 + rng.below(3)), reach: 0.5 * F64(1 + rng.below(4)) }
  var growth = Growth([grid_point(edit rng, corner)], settings)
  var points = List<Point>(), ends = List<(Point, Point)>()
  for _ in 0..8 {
    points.push(grid_point(edit rng, corner))
    growth.add_points(points.last_items(1))
    for _ in 0..rng.below(6) { _ = growth.grow_round() }
    (a, b) = (grid_point(edit rng, corner), grid_point(edit rng, corner))
    growth.add_obstacles([:rod(a, b, 0.0)]) catch :obstacle_on_branch(_) { continue }
    ends.push((a, b))
  }

  growth.grow()
  nodes = growth.nodes(Thickness { tip_radius: 1.0 })
  for (a, b) in ends {
    for at, node in nodes {
      expect not meet(a, b, nodes[node.parent else at].position, node.position)
    }

    for index, target in points {
      expect not meet(a, b, nodes[growth.reached_by(index) else continue].position, target)
    }
  }

  for listed in growth.unreached() {
    is_on_wall = ends.any(((a, b)) => meet(a, b, listed.position, listed.position))
    expect listed.reason == if is_on_wall { :in_obstacle } else { :unseen }
  }
}

// Whether two segments in a flat drawing share a point. Nothing is rounded, so this is always
// right.
fn meet(a: Point, b: Point, p: Point, q: Point) -> Bool {
  low = a.min(b).max(p.min(q))
  high = a.max(b).min(p.max(q))
  low.x <= high.x
    and low.y <= high.y
    and turn(a, b, p) * turn(a, b, q) <= 0
    and turn(p, q, a) * turn(p, q, b) <= 0
}

// 1 if c is on the left of the line from a to b, -1 if it's on the right, and 0 if it's on the
// line.
fn turn(a: Point, b: Point, c: Point) -> Int {
  left = exact(b.x).sub(exact(a.x)).mul(exact(c.y).sub(exact(a.y)))
  right = exact(b.y).sub(exact(a.y)).mul(exact(c.x).sub(exact(a.x)))
  left.sub(right).sign()
}

// A coordinate in units so small that it's a whole number of them.
fn exact(x: F64) -> Integer {
  units = x.ldexp(400)
  expect units == units.floor()
  Integer.from_float(units) else panic("a coordinate isn't finite")
}

test "the exact check tells touching from missing by a hair" {
  (a, b) = (point(0.0, 0.0), point(3.0, 1.0))
  expect meet(a, b, point(1.0, 1.0), point(2.0, 0.0))
  expect meet(a, b, point(1.5, 0.5), point(0.0, 9.0))
  expect meet(a, b, b, b * 2.0)
  expect not meet(a, b, point(1.5, F64(0.5).nextafter(1.0)), point(0.0, 9.0))
  expect not meet(a, b, b * 2.0, b * 3.0)
}
