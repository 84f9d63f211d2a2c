// Random worlds, a way to play them, and a textbook test for crossing that shares no code with the
// package.

import branches { Finish, Growth, Obstacle, Point, Settings, point }
import random { Rng }
import ./helpers { thickness }

pub data World {
  settings: Settings,
  roots: List<Point>,
  obstacles: List<Obstacle>,
  batches: List<Batch>,
}

// Points to add, how many rounds to grow, and then batches of obstacles to offer.
pub data Batch { points: List<Point>, rounds: Size, offers: List<List<Obstacle>> = [] }

pub fn random_world(seed: u32, is_flat: Bool) -> World {
  var rng = random.new(seed)
  step = 0.5 + 2.0 * rng.float()
  reach = step * (0.05 + 2.0 * rng.float())
  sight = if rng.chance(0.5) { F64.infinity() } else { reach + 8.0 * rng.float() }

  // Most worlds have a few large obstacles, and some have hundreds of small ones.
  (count, scale) = if rng.chance(0.1) { (70 + rng.below(200), 0.15) } else { (rng.below(16), 1.0) }
  obstacles = List.filled_by(count, _ => random_obstacle(edit rng, is_flat, scale))
  roots = scatter(edit rng, 1 + rng.below(3), is_flat)
  batches = List.filled_by(1 + rng.below(5), _ => Batch {
    points: scatter(edit rng, rng.below(25), is_flat),
    rounds: rng.below(12),
  })

  World {
    settings: Settings { step, reach, sight },
    roots: roots.filter(root => is_clear(obstacles, root, root)),
    obstacles,
    batches,
  }
}

// A world that's offered more obstacles as it grows. Many of them land on a branch.
pub fn changing_world(seed: u32, is_flat: Bool) -> World {
  var world = random_world(seed, is_flat), rng = random.new(seed ^ 0x5555_5555)
  for edit batch in world.batches {
    batch.offers = List.filled_by(rng.below(12), _ => {
      List.filled_by(rng.below(4), _ => random_obstacle(edit rng, is_flat, 0.1 + rng.float()))
    })
  }

  world
}

// A growth in a world, and all that it has been given so far.
pub data Game { world: World, growth: Growth, points: List<Point> = [] }

pub fn Game.new(world: World) -> Game {
  Game { world, growth: Growth(world.roots, world.settings, world.obstacles) }
}

pub fn Game.play(edit self, batch: Batch) {
  _ = @grow(batch)
  @offer(batch.offers)
}

// Adds the batch's points and grows its rounds. Returns whether each of those grew anything.
pub fn Game.grow(edit self, batch: Batch) -> List<Bool> {
  @growth.add_points(batch.points)
  @points.extend(batch.points)
  List.filled_by(batch.rounds, _ => @growth.grow_round())
}

// Offers each batch of obstacles to the growth, which has to take just those that miss all of it.
// The world gains those too.
pub fn Game.offer(edit self, offers: [List<Obstacle>]) {
  nodes = @growth.nodes(thickness)
  rounds = @growth.rounds
  for offer in offers {
    at_fault = nodes.filter_map(node => {
      from = if node.parent is some(parent) { nodes[parent].position } else { node.position }
      offer.find_where(obstacle => not is_clear([obstacle], from, node.position))
    })

    if at_fault.first() is some(expected) {
      expect @growth.add_obstacles(offer) fails :obstacle_on_branch(at) and at == expected
    } else {
      @growth.add_obstacles(offer)
      @world.obstacles.extend(offer)
    }
  }

  expect @growth.nodes(thickness) == nodes and @growth.rounds == rounds
}

// Any mix of the options, each of which is often off.
pub fn random_finish(seed: u32) -> Finish {
  var rng = random.new(~seed)
  Finish {
    cut_dead_ends: rng.chance(0.5),
    shortest_twig: [0.0, 2.0 * rng.float(), 8.0 * rng.float(), F64.infinity()][rng.below(4)],
    smoothing_passes: if rng.chance(0.3) { 0 } else { 1 + rng.below(16) },
  }
}

fn scatter(edit rng: Rng, count: Size, is_flat: Bool) -> List<Point> {
  List.filled_by(
    count,
    _ => point(rng.float(), rng.float(), if is_flat { 0.0 } else { rng.float() }) * 16.0,
  )
}

fn random_obstacle(edit rng: Rng, is_flat: Bool, scale: F64) -> Obstacle {
  p = scatter(edit rng, 3, is_flat)
  (a, b, c) = (p[0], p[0].mix(p[1], scale), p[0].mix(p[2], scale))
  match rng.below(5) {
    0 => :ball(a, 2.0 * scale * rng.float())
    1 => :box(a, a.mix(b, 0.3))
    2 => :rod(a, a.mix(b, 0.6), 0.0)
    3 => :rod(a, a.mix(b, 0.6), scale * rng.float())
    else => :triangle(a, b, c)
  }
}

pub fn distance(a: Point, b: Point) -> F64 { (b - a).length() }

// This is only right where nothing just touches anything else, as in what `random_world` makes.
pub fn is_clear(obstacles: [Obstacle], p: Point, q: Point) -> Bool {
  not obstacles.any(obstacle => match obstacle {
    :ball(center, radius) => distance_to_segment(center, p, q) <= radius
    :box(a, b) => crosses_box(p, q, a.min(b), a.max(b))
    :rod(a, b, radius) => distance_between_segments(a, b, p, q) <= radius
    :triangle(a, b, c) => crosses_triangle(p, q, a, b, c)
  })
}

fn distance_to_segment(target: Point, p: Point, q: Point) -> F64 {
  if p == q { return distance(target, p) }
  distance(target, p.mix(q, ((target - p).dot(q - p) / (q - p).length_squared()).clamp(0.0, 1.0)))
}

// Two segments are nearest where their lines are, or else at one of their ends.
pub fn distance_between_segments(a: Point, b: Point, p: Point, q: Point) -> F64 {
  normal = (b - a).cross(q - p)
  s = (p - a).cross(q - p).dot(normal) / normal.length_squared()
  t = (p - a).cross(b - a).dot(normal) / normal.length_squared()
  if 0.0 <= s <= 1.0 and 0.0 <= t <= 1.0 { return (p - a).dot(normal).abs() / normal.length() }
  min(
    min(distance_to_segment(a, p, q), distance_to_segment(b, p, q)),
    min(distance_to_segment(p, a, b), distance_to_segment(q, a, b)),
  )
}

fn crosses_triangle(p: Point, q: Point, a: Point, b: Point, c: Point) -> Bool {
  // In a flat drawing, the segment has to start inside or cross an edge.
  if p.z == q.z == a.z == b.z == c.z {
    return agree(turn(a, b, p), turn(b, c, p), turn(c, a, p))
      or [(a, b), (b, c), (c, a)].any(((u, v)) => {
        turn(u, v, p) != turn(u, v, q) and turn(p, q, u) != turn(p, q, v)
      })
  }

  side(a, b, c, p) != side(a, b, c, q)
    and agree(side(p, q, a, b), side(p, q, b, c), side(p, q, c, a))
}

fn agree(a: Bool, b: Bool, c: Bool) -> Bool { a == b and b == c }

fn turn(a: Point, b: Point, c: Point) -> Bool { (b - a).cross(c - a).z > 0.0 }

fn side(a: Point, b: Point, c: Point, d: Point) -> Bool { (b - a).cross(c - a).dot(d - a) > 0.0 }

// A segment meets a box if it starts inside, or passes through a side.
fn crosses_box(p: Point, q: Point, low: Point, high: Point) -> Bool {
  if p.max(low).min(high) == p { return true }
  for axis in 0..3 {
    for corner in [low, high] {
      t = (corner - p).component(axis) / (q - p).component(axis)
      at = p.mix(q, t)
      if 0.0 <= t <= 1.0 and distance(at, at.max(low).min(high)) < 1e-12 { return true }
    }
  }

  false
}
