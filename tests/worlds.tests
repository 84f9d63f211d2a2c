// Random worlds to grow in, and a textbook test for crossing that shares no code with the package.

import branches { Obstacle, Point, Settings, point }
import random { Rng }

pub data World {
  settings: Settings,
  roots: List<Point>,
  obstacles: List<Obstacle>,
  batches: List<Batch>,
}

// Points to add, and how many rounds to grow before the next batch.
pub data Batch { points: List<Point>, rounds: Size }

pub fn random_world(seed: u32, is_flat: Bool) -> World {
  var rng = random.new(seed)
  step = 0.5 + 2.0 * rng.float()
  reach = step * (0.05 + 2.0 * rng.float())
  sight = if rng.chance(0.5) { F64.infinity() } else { reach + 8.0 * rng.float() }
  obstacles = List.filled_by(rng.below(16), _ => random_obstacle(edit rng, is_flat))
  roots = scatter(edit rng, 1 + rng.below(3), is_flat)
  batches = List.filled_by(1 + rng.below(5), _ => Batch {
    points: scatter(edit rng, rng.below(25), is_flat),
    rounds: rng.below(12),
  })

  World {
    settings: Settings { step, reach, sight },
    roots: roots.filter(root => is_clear(obstacles, root, root)),
    obstacles,
    batches,
  }
}

fn scatter(edit rng: Rng, count: Size, is_flat: Bool) -> List<Point> {
  List.filled_by(
    count,
    _ => point(rng.float(), rng.float(), if is_flat { 0.0 } else { rng.float() }) * 16.0,
  )
}

fn random_obstacle(edit rng: Rng, is_flat: Bool) -> Obstacle {
  p = scatter(edit rng, 3, is_flat)
  match rng.below(3) {
    0 => :ball(p[0], 2.0 * rng.float())
    1 => :box(p[0], p[0].mix(p[1], 0.3))
    else => if is_flat { :rod(p[0], p[0].mix(p[1], 0.6), 0.0) } else { :triangle(p[0], p[1], p[2]) }
  }
}

pub fn distance(a: Point, b: Point) -> F64 { (b - a).length() }

// This is only right for what `random_world` makes, where nothing just touches anything else.
pub fn is_clear(obstacles: [Obstacle], p: Point, q: Point) -> Bool {
  not obstacles.any(obstacle => match obstacle {
    :ball(center, radius) => distance(center, nearest_on_segment(center, p, q)) <= radius
    :box(a, b) => crosses_box(p, q, a.min(b), a.max(b))
    :rod(a, b, _) => turn(a, b, p) != turn(a, b, q) and turn(p, q, a) != turn(p, q, b)
    :triangle(a, b, c) => side(a, b, c, p) != side(a, b, c, q)
      and side(p, q, a, b) == side(p, q, b, c)
      and side(p, q, b, c) == side(p, q, c, a)
  })
}

fn nearest_on_segment(target: Point, p: Point, q: Point) -> Point {
  if p == q { return p }
  p.mix(q, ((target - p).dot(q - p) / (q - p).length_squared()).clamp(0.0, 1.0))
}

fn turn(a: Point, b: Point, c: Point) -> Bool { (b - a).cross(c - a).z > 0.0 }

fn side(a: Point, b: Point, c: Point, d: Point) -> Bool { (b - a).cross(c - a).dot(d - a) > 0.0 }

// A segment meets a box if it starts inside, or passes through a side.
fn crosses_box(p: Point, q: Point, low: Point, high: Point) -> Bool {
  if p.max(low).min(high) == p { return true }
  for axis in 0..3 {
    for corner in [low, high] {
      t = (corner - p).component(axis) / (q - p).component(axis)
      at = p.mix(q, t)
      if 0.0 <= t <= 1.0 and distance(at, at.max(low).min(high)) < 1e-12 { return true }
    }
  }

  false
}
