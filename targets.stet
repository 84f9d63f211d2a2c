// Attraction points, each of which keeps track of the nearest node that it can see.

import ./geometry { Point, Segment, distance_squared }
import ./nearest { Sighting, find_nearest }
import ./node_tree { NodeTree, Site }
import ./obstacle_batch { ObstacleBatch }
import ./obstacles { Obstacle }
import ./scene { Scene, misses_all }
import ./settings { Settings }
import ./skeleton { Joint }

// A search tree over a run of nodes.
pub type NodeRun { pub readonly first: Size, pub readonly end: Size, tree: NodeTree }
  claim every node in @first..@end {
    any site in @tree.sites { site.node == node }
  }

// Whether each of the run's nodes exists, and is where the run has it.
pub spec fn NodeRun.agrees_with(self, joints: [Joint]) -> Bool {
  @end <= joints.size and every site in @tree.sites {
    site.node < joints.size and identical(site.position, joints[site.node].position)
  }
}

// Whether the runs start at the first node, and leave no gaps.
pub spec fn are_consecutive(runs: [NodeRun], joints: [Joint]) -> Bool {
  every at, run in runs {
    run.agrees_with(joints) and run.first == if at == 0 { 0 } else { runs[at - 1].end }
  }
}

// Indexes the nodes from `first` on.
pub fn NodeRun.new(joints: [Joint], first: Size) -> NodeRun {
  proved require every joint in joints { joint.position.is_finite() }
  claim result.first == first and result.end == joints.size and result.agrees_with(joints)

  var sites = List<Site>()
  for node in first..joints.size { sites.push(Site { node, position: joints[node].position }) }
  NodeRun { first, end: joints.size, tree: NodeTree(sites) }
}

pub data Target { position: Point, view: View = :unseen }

pub type View =
  | in_obstacle       // It's inside an obstacle or touches one, so it never looks for a node.
  | unseen            // It sees no node.
  | seeing(Sighting)  // It pulls on this node, or is reached by it if that's near enough.

pub inline fn Target.nearest(self) -> Sighting? {
  if @view is :seeing(sighting) { sighting } else { none }
}

pub inline fn Target.is_in_obstacle(self) -> Bool { @view is :in_obstacle }

// Whether it's still to be reached, and could be.
pub fn Target.is_open(self, settings: Settings) -> Bool {
  not @is_in_obstacle() and @reached_by(settings) is none
}

// Whether a node at this position is in sight, with nothing in between.
pub spec fn Target.sees(self, node: Point, settings: Settings, scene: Scene) -> Bool {
  distance_squared(node, @position) <= settings.sight * settings.sight
    and misses_all(scene.obstacles, node, @position)
}

// Whether the target's nearest node exists, is visible, and is as far away as it has recorded.
pub spec fn Target.agrees_with(self, joints: [Joint], settings: Settings, scene: Scene) -> Bool {
  if @nearest() is some(nearest) {
    nearest.node < joints.size
      and @sees(joints[nearest.node].position, settings, scene)
      and identical(
        nearest.distance_squared,
        distance_squared(joints[nearest.node].position, @position),
      )
  }
}

// Whether a node at this position would be no better than the nearest that the target knows of.
pub spec fn Target.can_ignore(self, node: Point, settings: Settings, scene: Scene) -> Bool {
  if @sees(node, settings, scene) {
    @nearest() is some(nearest) and nearest.distance_squared <= distance_squared(node, @position)
  }
}

// Whether the target can see no node that's nearer than the one it knows of.
pub spec fn Target.has_looked_at(self, joints: [Joint], settings: Settings, scene: Scene) -> Bool {
  every joint in joints { @can_ignore(joint.position, settings, scene) }
}

// More obstacles can't bring a node into view.
pub proof fn still_has_looked(
  target: Target,
  joints: [Joint],
  settings: Settings,
  before: Scene,
  after: Scene,
  added: [Obstacle],
) {
  require identical(after.obstacles, before.obstacles + added)

  claim if target.has_looked_at(joints, settings, before) {
    target.has_looked_at(joints, settings, after)
  }
}

// Whether one of the obstacles touches the target, or hides its nearest node.
pub spec fn Target.is_cut_off(self, joints: [Joint], obstacles: [Obstacle]) -> Bool {
  not misses_all(obstacles, @position, @position)
    or (@nearest() is some(nearest)
      and nearest.node < joints.size
      and not misses_all(obstacles, joints[nearest.node].position, @position))
}

// A point that pulls on a node.
pub data Pull { node: Size, toward: Point }

// Whether a pull is this target's, on its nearest node.
pub spec fn Target.makes(self, pull: Pull) -> Bool {
  @nearest() is some(nearest) and nearest.node == pull.node and identical(@position, pull.toward)
}

// A whole number that falls whenever the target finds a nearer node, which shows that growth ends.
pub spec fn Target.remoteness(self) -> Int {
  if @nearest() is some(nearest) { Int(nearest.distance_squared.ordered_bits()) } else { 1 << 64 }
}

pub fn Target.reached_by(self, settings: Settings) -> Size? {
  nearest = try @nearest()
  if settings.is_in_reach(nearest.distance_squared) { nearest.node } else { none }
}

// Looks in a run for a visible node that's nearer than any so far, and returns whether there was
// one. Nodes and obstacles never move, so a run only has to be looked at again if a new obstacle
// hides the nearest node.
pub fn Target.look(
  edit self,
  run: NodeRun,
  joints: [Joint],
  settings: Settings,
  scene: Scene,
) -> Bool {
  proved require run.agrees_with(joints),
    @agrees_with(joints, settings, scene),
    @position.is_finite(),
    not @is_in_obstacle()
  claim identical(@position, old @position) and not @is_in_obstacle()
  claim @agrees_with(joints, settings, scene)
  claim every node, joint in joints {
    if run.first <= node < run.end or (old self).can_ignore(joint.position, settings, scene) {
      @can_ignore(joint.position, settings, scene)
    }
  }

  claim if result { @remoteness() < (old self).remoteness() } else { identical(self, old self) }

  limit = @nearest()?.distance_squared else settings.sight * settings.sight
  found = find_nearest(run.tree, @position, limit, scene) else return false
  if @nearest() is some(nearest) and not found.distance_squared < nearest.distance_squared {
    return false
  }

  @view = :seeing(found)
  true
}

// Forgets what the target knew, and finds the nearest of all the nodes that it can see. The oldest
// run comes first, so the older node wins a tie.
pub fn Target.look_afresh(
  edit self,
  runs: [NodeRun],
  joints: [Joint],
  settings: Settings,
  scene: Scene,
) {
  proved require are_consecutive(runs, joints),
    (runs.last()?.end else 0) == joints.size,
    @position.is_finite()
  claim identical(@position, old @position) and not @is_in_obstacle()
  claim @agrees_with(joints, settings, scene) and @has_looked_at(joints, settings, scene)

  @view = :unseen
  for done, run in runs {
    invariant if done > 0 {
      every node in 0..runs[done - 1].end { @can_ignore(joints[node].position, settings, scene) }
    }

    _ = @look(run, joints, settings, scene)
  }
}

// What a batch of new obstacles does to a target.
pub type Effect =
  | covered  // One of them touches it.
  | hidden   // None does, but one touches its line to its nearest node.
  | unaffected

pub fn find_effects(batch: ObstacleBatch, targets: [Target], joints: [Joint]) -> List<Effect> {
  proved require every joint in joints { joint.position.is_finite() }
  proved require every target in targets {
    target.position.is_finite()
      and if target.nearest() is some(nearest) { nearest.node < joints.size }
  }

  claim result.size == targets.size
  claim every at, target in targets {
    (result[at] == :covered) == not misses_all(batch.obstacles, target.position, target.position)
      and (result[at] == :unaffected) == not target.is_cut_off(joints, batch.obstacles)
  }

  covered = batch.find_touched(targets.map(target => Segment {
    from: target.position,
    to: target.position,
  }))

  hidden = batch.find_touched(targets.map(target => target.line_of_sight(joints)))
  List.filled_by(targets.size, at => {
    if covered[at] { :covered } else if hidden[at] { :hidden } else { :unaffected }
  })
}

// The way from the target's nearest node to it. If it has none, that's just the place where it is.
fn Target.line_of_sight(self, joints: [Joint]) -> Segment {
  proved require if @nearest() is some(nearest) { nearest.node < joints.size }

  Segment {
    from: if @nearest() is some(nearest) { joints[nearest.node].position } else { @position },
    to: @position,
  }
}
