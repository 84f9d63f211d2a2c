// Drawings are often made on a grid, where distances tie, points repeat, and lines of sight pass
// exactly through the ends of walls.

import branches { Growth, Obstacle, Point, Settings, Thickness, point }
import random { Rng }

fn grid_point(edit rng: Rng, corner: Point) -> Point {
  corner + point(F64(rng.below(9)), F64(rng.below(9)))
}

test "on a grid, every point that can see a branch is reached" (seed: u32, is_far: Bool) {
  check_grid(seed, is_far)
}

test "far from the origin, a line of sight that grazes a wall's end doesn't strand its point" {
  check_grid(2093863651, true)
}

fn check_grid(seed: u32, is_far: Bool) {
  var rng = random.new(seed)
  corner = if is_far { point(1e6, -1e6) } else { point(0.0, 0.0) }
  walls = List.filled_by(
    4,
    _ => Obstacle.rod(grid_point(edit rng, corner), grid_point(edit rng, corner), 0.0),
  )
  settings = Settings { step: 0.25 * F64(1 + rng.below(6)), reach: 0.25 * F64(1 + rng.below(3)) }
  var growth = Growth([corner - point(1.0, 1.0), corner + point(9.0, 4.0)], settings, walls)
  for _ in 0..4 {
    growth.add_points(List.filled_by(rng.below(6), _ => grid_point(edit rng, corner)))
    growth.grow()
    expect growth.unreached().all(listed => listed.reason != :pulling)
  }

  nodes = growth.nodes(Thickness { tip_radius: 1.0 })
  expect not growth.grow_round() and growth.nodes(Thickness { tip_radius: 1.0 }) == nodes
}
