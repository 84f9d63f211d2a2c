// Compares the package with a slow version, which remembers nothing from one round to the next.

import branches { Point, point }
import ../test/helpers/answers { reachers }
import ./helpers { thickness }
import ./worlds { Game, World, changing_world, distance, is_clear, random_world }

data Model { world: World, nodes: List<(Point, Size?)>, points: List<Point> = [] }

fn Model.sees(self, from: Point, to: Point) -> Bool { is_clear(@world.obstacles, from, to) }

// The first of the nearest nodes that a point can see.
fn Model.nearest(self, target: Point) -> Size? {
  var best: Size? = none, best_distance = F64.infinity()
  for node, (position, _) in @nodes {
    away = distance(position, target)
    if away < best_distance and away <= @world.settings.sight and @sees(position, target) {
      best = node
      best_distance = away
    }
  }

  best
}

fn Model.is_reached(self, target: Point) -> Bool {
  @nearest(target) is some(node) and distance(@nodes[node].0, target) <= @world.settings.reach
}

// A point keeps the node that reached it for as long as it sees that node.
fn Model.reached_by(self, target: Point, before: Size?) -> Size? {
  if before is some(node) and @sees(@nodes[node].0, target) { return node }
  if @is_reached(target) { @nearest(target) } else { none }
}

fn Model.grow_round(edit self) -> Bool {
  count = @nodes.size
  pulls = @points.filter(p => not @is_reached(p)).map(p => (@nearest(p), p))
  for node in 0..count {
    pullers = pulls.filter(pull => pull.0 == node).map(pull => pull.1)
    if @step(@nodes[node].0, pullers) is some(to) { @nodes.push((to, node)) }
  }

  @nodes.size > count
}

// Tries the average way, and then the way to each point, nearest first.
fn Model.step(self, from: Point, pullers: [Point]) -> Point? {
  step = @world.settings.step
  nearest_first = pullers.sorted_by(p => distance(from, p))
  length = min(step, distance(from, try nearest_first.first()))
  var sum = point(0.0, 0.0)
  for p in pullers { sum += (p - from) / distance(from, p) }
  blended = from + sum.normalize_or_zero() * length
  if pullers.any(p => @helps(from, blended, p)) { return blended }

  for p in nearest_first {
    straight = from + (p - from).normalize_or_zero() * min(step, distance(from, p))
    if @helps(from, straight, p) { return straight }
  }

  none
}

fn Model.helps(self, from: Point, to: Point, p: Point) -> Bool {
  enough = max(@world.settings.reach, distance(from, p) - @world.settings.step / 4.0)
  distance(to, p) <= enough and @sees(from, to) and @sees(to, p)
}

test "growth matches the slow version" (seed: u32, is_flat: Bool) {
  compare(random_world(seed, is_flat))
}

test "growth matches the slow version as obstacles are added" (seed: u32, is_flat: Bool) {
  compare(changing_world(seed, is_flat))
}

fn compare(world: World) {
  var game = Game(world)
  var model = Model { world, nodes: world.roots.map(root => (root, none)) }
  for batch in world.batches {
    model.points.extend(batch.points)
    for has_grown in game.grow(batch) { expect has_grown == model.grow_round() }
    for offer in batch.offers {
      before = reachers(game.growth)
      game.offer([offer])
      model.world = game.world
      for index, p in model.points {
        expect game.growth.reached_by(index) == model.reached_by(p, before[index])
      }
    }

    for index, p in model.points {
      expect (game.growth.reached_by(index) is not none) == model.is_reached(p)
    }
  }

  nodes = game.growth.nodes(thickness)
  expect nodes.map(node => node.parent) == model.nodes.map(node => node.1)
  for at, node in nodes { expect distance(node.position, model.nodes[at].0) < 1e-9 }
}
