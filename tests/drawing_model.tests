// Compares drawings with a slow version, which follows README.md and NOTES.md word for word.

import branches { Finish, Node, Point, Stroke, Thickness, Unreached }
import ../test/helpers/answers { reachers }
import ./worlds { Game, World, changing_world, distance, is_clear, random_finish, random_world }

const thickness = Thickness { tip_radius: 0.5, exponent: 3.0 }

// Nodes keep their numbers in the growth until the end, and `kept` lists those that are left.
data Model { world: World, nodes: List<Node>, kept: List<Size> }

fn Model.children(self, node: Size) -> List<Size> {
  @kept.filter(child => @nodes[child].parent == node)
}

fn Model.carries(self, ancestor: Size, node: Size) -> Bool {
  node == ancestor or (@nodes[node].parent is some(parent) and @carries(ancestor, parent))
}

fn Model.length(self, parent: Size, child: Size) -> F64 {
  beyond = @children(child).map(next => @length(child, next)).max() else 0.0
  distance(@nodes[parent].position, @nodes[child].position) + beyond
}

fn Model.tips(self, node: Size) -> Size { max(1, @children(node).sum(child => @tips(child))) }

fn Model.cut_dead_ends(edit self, goals: [Size]) {
  @kept = @kept.filter(node => @nodes[node].parent is none or goals.any(to => @carries(node, to)))
}

fn Model.cut_twigs(edit self, shortest: F64) {
  slack = @world.settings.step / 1_000_000.0
  var twigs = List<Size>()
  for node in @kept {
    children = @children(node)
    if children.size < 2 { continue }
    longest = children.map(child => @length(node, child)).max() else panic("there are two")
    stays = children.filter(child => longest - @length(node, child) <= slack).min()
    twigs.extend(
      children.filter(child => child != stays and shortest - @length(node, child) > slack)
    )
  }

  @kept = @kept.filter(node => not twigs.any(twig => @carries(twig, node)))
}

fn Model.smooth(edit self) {
  for node in @kept.reversed() {
    parent = @nodes[node].parent else continue
    children = @children(node)
    to = (@nodes[node].position + @nodes[parent].position) / 2.0
    if not children.is_empty() and (children + [parent]).all(other => @sees(other, to)) {
      @nodes[node].position = to
    }
  }
}

fn Model.sees(self, node: Size, place: Point) -> Bool {
  is_clear(@world.obstacles, @nodes[node].position, place)
}

fn Model.number(self, node: Size) -> Size { @kept.find(node) else panic("the node was cut") }

fn Model.radius(self, node: Size) -> F64 { 0.5 * F64(@tips(node)).pow(1.0 / 3.0) }

fn Model.drawn_nodes(self) -> List<Node> {
  @kept.map(node => Node {
    ..@nodes[node],
    parent: @nodes[node].parent.map(parent => @number(parent)),
    grown_as: node,
    tips: @tips(node),
    radius: @radius(node),
  })
}

// The way from a node to a tip, through the children with the most tips.
fn Model.way_on(self, node: Size) -> List<Size> {
  var way: List<Size> = [node]
  if @children(node).min_by(child => (-@tips(child), child)) is some(next) {
    way.append(@way_on(next))
  }

  way
}

fn Model.strokes(self) -> List<Stroke> {
  starts =
    @kept.filter(node => not (@nodes[node].parent is some(parent) and @way_on(parent).has(node)))
  ways = starts.map(start => @way_on(start))
  ways.map(way => {
    var stroke = Stroke {
      nodes: way.map(node => @number(node)),
      radii: way.map(node => @radius(node)),
      parent: none,
    }

    if @nodes[way[0]].parent is some(fork) {
      stroke.nodes.insert(0, @number(fork))
      stroke.radii.insert(0, @radius(way[0]))
      stroke.parent = ways.find_where(other => other.has(fork))
    }

    stroke
  })
}

fn Model.reached_by(self, target: Point) -> Size? {
  @kept
    .filter(node => distance(@nodes[node].position, target) <= @world.settings.reach)
    .filter(node => @sees(node, target))
    .min_by(node => ((@nodes[node].position - target).length_squared(), node))
    .map(node => @number(node))
}

fn compare(game: Game, finish: Finish) {
  Game { world, growth, points } = game
  nodes = growth.nodes(thickness)
  var model = Model { world, nodes, kept: List.filled_by(nodes.size, node => node) }
  if finish.cut_dead_ends {
    model.cut_dead_ends(reachers(growth).filter_map(goal => goal))
  }

  model.cut_twigs(finish.shortest_twig)
  for _ in 0..finish.smoothing_passes { model.smooth() }

  drawing = growth.drawing(thickness, finish)
  expect drawing.nodes == model.drawn_nodes()
  expect drawing.strokes == model.strokes()
  expect drawing.reached_by == points.map(target => model.reached_by(target))

  var unreached = List<Unreached>()
  for index, position in points {
    if model.reached_by(position) is not none { continue }
    listed = growth.unreached().first_where(listed => listed.index == index)
    unreached.push(Unreached { index, position, reason: listed?.reason else :trimmed })
  }

  expect drawing.unreached == unreached
}

test "a drawing matches the slow version" (seed: u32, is_flat: Bool) {
  set_time_limit(120s)
  grow_and_compare(random_world(seed, is_flat), random_finish(seed))
}

test "a drawing matches the slow version after obstacles are added" (seed: u32, is_flat: Bool) {
  set_time_limit(120s)
  grow_and_compare(changing_world(seed, is_flat), random_finish(seed))
}

fn grow_and_compare(world: World, finish: Finish) {
  var game = Game(world)
  for batch in world.batches { game.play(batch) }
  compare(game, finish)
}
