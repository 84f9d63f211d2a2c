// Checks the rules in NOTES.md on random worlds, using only what a caller can see.

import branches { Drawing, Finish, Node, Point }
import ./helpers { thickness }
import ./worlds { Game, World, changing_world, distance, is_clear, random_finish, random_world }

test "the rules hold while growing, and at the end" (seed: u32, is_flat: Bool) {
  check_growing(random_world(seed, is_flat), is_flat)
}

test "the rules hold as obstacles are added" (seed: u32, is_flat: Bool) {
  check_growing(changing_world(seed, is_flat), is_flat)
}

fn check_growing(start: World, is_flat: Bool) {
  var game = Game(start)
  for batch in start.batches {
    before = game.growth.nodes(thickness)
    game.play(batch)
    nodes = game.growth.nodes(thickness)
    for at, node in before {
      expect nodes[at] == Node { ..node, tips: nodes[at].tips, radius: nodes[at].radius }
    }

    check_points(game)
  }

  game.growth.grow()
  nodes = game.growth.nodes(thickness)
  check_skeleton(game.world, nodes)
  for node in nodes {
    from = nodes[node.parent else continue].position
    expect 0.0 < distance(from, node.position) <= start.settings.step + 1e-12
  }

  check_points(game)
  expect not is_flat or nodes.all(node => node.position.z == 0.0)

  // Every point that a branch could see has been reached, and there's nothing more to do.
  expect game.growth.unreached().all(listed => listed.reason != :pulling)
  expect not game.growth.grow_round() and game.growth.nodes(thickness) == nodes

  // No two points are 28 apart, and each node but a point's last gains it a quarter of a step.
  expect F64(nodes.size - start.roots.size)
    <= F64(game.points.size) * (4.0 * 28.0 / start.settings.step + 1.0)
}

fn check_skeleton(world: World, nodes: [Node]) {
  for at, node in nodes {
    children = nodes.filter(child => child.parent == at)
    expect node.tips == if children.is_empty() { 1 } else { children.sum(child => child.tips) }
    if node.parent is some(parent) {
      expect parent < at and node.root == nodes[parent].root
      expect nodes[parent].round < node.round and nodes[at - 1].round <= node.round
      expect is_clear(world.obstacles, nodes[parent].position, node.position)
    } else {
      expect node.root == at and node.position == world.roots[at] and node.round == 0
    }
  }
}

fn check_points(game: Game) {
  Game { world, growth, points } = game
  nodes = growth.nodes(thickness)
  unreached = growth.unreached()
  expect growth.point_count() == points.size
  for index, target in points {
    listed = unreached.filter(each => each.index == index)
    if growth.reached_by(index) is some(node) {
      expect listed.is_empty() and is_seen(world, nodes[node], target, world.settings.reach)
      continue
    }

    expect listed.size == 1 and listed[0].position == target
    expect not nodes.any(node => is_seen(world, node, target, world.settings.reach))
    is_pulling = nodes.any(node => is_seen(world, node, target, world.settings.sight))
    expect (listed[0].reason == :pulling) == is_pulling
    expect (listed[0].reason == :in_obstacle) == not is_clear(world.obstacles, target, target)
  }
}

fn is_seen(world: World, node: Node, target: Point, limit: F64) -> Bool {
  distance(node.position, target) <= limit and is_clear(world.obstacles, node.position, target)
}

test "a drawing keeps the rules, and changes nothing that grows" (seed: u32, is_flat: Bool) {
  check_drawings(random_world(seed, is_flat), random_finish(seed), is_flat)
}

test "a drawing keeps the rules as obstacles are added" (seed: u32, is_flat: Bool) {
  check_drawings(changing_world(seed, is_flat), random_finish(seed), is_flat)
}

fn check_drawings(start: World, finish: Finish, is_flat: Bool) {
  var game = Game(start), never_drawn = Game(start)
  for batch in start.batches {
    expect game.grow(batch) == never_drawn.grow(batch)
    taken = game.world.obstacles.size
    game.offer(batch.offers)
    if not batch.offers.is_empty() {
      never_drawn.growth.add_obstacles(game.world.obstacles[taken..])
    }

    Game { world, growth, points } = game
    drawing = growth.drawing(thickness, finish)
    check_skeleton(world, drawing.nodes)
    check_strokes(drawing)
    check_account(world, drawing, points)
    expect not is_flat or drawing.nodes.all(node => node.position.z == 0.0)
    for at, node in drawing.nodes {
      if finish.cut_dead_ends and node.parent is not none and is_tip(drawing, at) {
        expect points.any(target => is_seen(world, node, target, world.settings.reach))
      }
    }

    expect growth.nodes(thickness) == never_drawn.growth.nodes(thickness)
    expect growth.unreached() == never_drawn.growth.unreached()
  }
}

fn is_tip(drawing: Drawing, at: Size) -> Bool { not drawing.nodes.any(node => node.parent == at) }

fn check_strokes(drawing: Drawing) {
  var segments = List<(Size, Size)>(), tips = List<Size>()
  for at, node in drawing.nodes {
    if node.parent is some(parent) { segments.push((parent, at)) }
    if is_tip(drawing, at) { tips.push(at) }
  }

  drawn = drawing.strokes.flat_map(stroke => {
    List.filled_by(stroke.nodes.size - 1, at => (stroke.nodes[at], stroke.nodes[at + 1]))
  })

  expect drawn.sorted() == segments.sorted()
  expect drawing.strokes.map(stroke => stroke.nodes[stroke.nodes.size - 1]).sorted() == tips
}

fn check_account(world: World, drawing: Drawing, points: [Point]) {
  expect drawing.reached_by.size == points.size
  for index, target in points {
    listed = drawing.unreached.filter(each => each.index == index)
    if drawing.reached_by[index] is some(node) {
      expect listed.is_empty() and is_seen(world, drawing.nodes[node], target, world.settings.reach)
    } else {
      expect listed.size == 1 and listed[0].position == target
      expect not drawing.nodes.any(node => is_seen(world, node, target, world.settings.reach))
    }
  }
}
