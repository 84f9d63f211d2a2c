// Grows trees, roots and veins toward scattered points, by space colonization.
//
//     var growth = Growth([point(0.0, 0.0)], Settings { step: 1.0, reach: 2.0 })
//     growth.add_points([point(-8.0, 20.0), point(9.0, 22.0)])
//     growth.grow()
//     nodes = growth.nodes(Thickness { tip_radius: 0.1 })
//     drawing = growth.drawing(Thickness { tip_radius: 0.1 }, Finish { smoothing_passes: 4 })

pub module

part drawing

// These have a user's build check the proofs of every index, sum and loop, and not warn of them.
must only panic explicitly
must terminate

import ./geometry { Segment, distance_squared, is_in_range }
import ./obstacle_batch { ObstacleBatch }
import ./obstacles
import ./pruning
import ./scene { Scene, misses_all }
import ./settings
import ./skeleton { Skeleton, describes, is_tip, leads_to_roots, tips_add_up }
import ./smoothing
import ./steering
import ./strokes
import ./targets { NodeRun, Pull, Target, are_consecutive, find_effects, still_has_looked }
import ./tolerances { max_length }

pub type Exponent = skeleton.Exponent

pub type Radius = skeleton.Radius

pub type Point = geometry.Point
pub type Settings = settings.Settings
pub type BadSetting = settings.BadSetting
pub type Obstacle = obstacles.Obstacle
pub type Node = skeleton.Node
pub type Thickness = skeleton.Thickness
pub type Stroke = strokes.Stroke

// Leave z out for a flat drawing. If every root and point has the same z, so does every node.
pub fn point(x: F64, y: F64, z: F64 = 0.0) -> Point { geometry.point(x, y, z) }

// Returns the walls around a polygon, which keep branches in or out. Each is a rod of this radius.
pub fn outline(corners: [Point], radius: F64 = 0.0) -> List<Obstacle> {
  claim never panics

  // Each wall ends exactly where the next begins, so there's no gap.
  claim result.size == corners.size
  claim every at, wall in result {
    identical(wall, Obstacle.rod(corners[at], corners.get(at + 1) else corners[0], radius))
  }

  List.filled_by(
    corners.size,
    at => Obstacle.rod(corners[at], corners[(at + 1) % corners.size], radius),
  )
}

// Each case has a position in the list that the call was given.
pub type BadInput =
  | root_out_of_range(Size)
  | point_out_of_range(Size)
  | bad_obstacle(Size)
  | root_in_obstacle(Size)
  | obstacle_on_branch(Size)

BadInput is Shown {
  fn text(self) -> Text {
    match self {
      :root_out_of_range(at) => "root {at} has a coordinate that isn't within {max_length} of 0"
      :point_out_of_range(at) => "point {at} has a coordinate that isn't within {max_length} of 0"
      :bad_obstacle(at) =>
        "obstacle {at} has a negative radius, or a number that isn't within {max_length} of 0"
      :root_in_obstacle(at) => "root {at} is inside an obstacle or touches one"
      :obstacle_on_branch(at) => "obstacle {at} touches a root, or a branch that has already grown"
    }
  }
}

// Points are numbered from 0 in the order that they were added, across all calls of `add_points`.
pub data Unreached { index: Size, position: Point, reason: Reason }

pub type Reason =
  | in_obstacle  // It's inside an obstacle or touches one, so it can never be reached.
  | unseen       // Every node is hidden from it, or further away than `sight`.
  | pulling      // It pulls on a node. If growth has stopped, that node couldn't get any closer.
  | trimmed      // Only in a drawing: the growth reached it, but pruning or smoothing undid that.

pub type Growth {
  settings: Settings,
  scene: Scene,
  skeleton: Skeleton,
  targets: List<Target> = [],
  open: List<Size> = [],          // The targets that may yet be reached, in order.
  runs: List<NodeRun> = [],       // These are for a point to search afresh, oldest nodes first.
  pub readonly rounds: Size = 0,  // How many rounds have grown something.
}
  claim @settings.is_valid()
  claim @skeleton.is_whole()
  claim @rounds <= @skeleton.joints.size
  // The nodes are in order of birth, and each is born in a later round than its parent.
  claim every at, joint in @skeleton.joints {
    joint.round <= @rounds
      and if joint.parent is some(parent) {
        @skeleton.joints[parent].round < joint.round
          and @skeleton.joints[at - 1].round <= joint.round
      } else {
        joint.round == 0
      }
  }
  // Every segment has passed the test against each obstacle.
  claim every joint in @skeleton.joints {
    if joint.parent is some(parent) {
      misses_all(@scene.obstacles, @skeleton.joints[parent].position, joint.position)
    }
  }
  claim every target in @targets {
    target.position.is_finite() and target.agrees_with(@skeleton.joints, @settings, @scene)
  }
  claim every target in @targets {
    target.is_in_obstacle() == not misses_all(@scene.obstacles, target.position, target.position)
  }
  // Each open target pulls on the nearest node that it can see, if there is one.
  claim every index in @open {
    index < @targets.size
      and @targets[index].is_open(@settings)
      and @targets[index].has_looked_at(@skeleton.joints, @settings, @scene)
  }
  // A target is only dropped if it's reached, or is in an obstacle.
  claim every index, target in @targets { @open.has(index) or not target.is_open(@settings) }
  claim are_consecutive(@runs, @skeleton.joints)
  claim every pub method except [add_obstacles] { identical(@scene, old @scene) }
  // No call changes the settings, or moves or removes a node or a point.
  claim every pub method {
    identical(@settings, old @settings) and @skeleton.continues(old @skeleton)
  }
  claim every pub method {
    @targets.size >= old @targets.size
      and every at, target in old @targets { identical(@targets[at].position, target.position) }
  }

pub fn Growth.new(roots: [Point], settings: Settings, obstacles: [Obstacle] = []) -> Growth
    fails BadInput | settings.BadSetting {
  claim never panics except ["deep recursion"]
  claim succeeds
    == (settings.is_valid()
      and obstacles.all(obstacle => obstacle.is_valid())
      and roots.all(root => is_in_range(root) and misses_all(obstacles, root, root)))

  claim if succeeds {
    result.skeleton.root_count == roots.size
      and (every at, root in roots { identical(result.skeleton.joints[at].position, root) })
      and identical(result.scene.obstacles, obstacles)
      and identical(result.settings, settings)
      and result.point_count() == 0
  }

  settings.validate()
  if roots.find_where(root => not is_in_range(root)) is some(at) {
    fail BadInput.root_out_of_range(at)
  }

  validate_obstacles(obstacles)

  // Such a root could never grow, and the caller would get a bare skeleton with no hint of why.
  scene = Scene(obstacles)
  if roots.find_where(root => scene.covers(root)) is some(at) { fail BadInput.root_in_obstacle(at) }

  Growth { settings, scene, skeleton: Skeleton(roots) }
}

// Adds attraction points, before, during or after growth. If it fails, none of them is added.
pub fn Growth.add_points(edit self, points: [Point]) fails BadInput {
  claim never panics except ["deep recursion"]
  claim fails == points.any(position => not is_in_range(position))
  claim if fails { identical(self, old self) }
  claim if succeeds {
    @point_count() == (old self).point_count() + points.size and every at, position in points {
      identical(@targets[old @targets.size + at].position, position)
    }
  }

  if points.find_where(position => not is_in_range(position)) is some(at) {
    fail :point_out_of_range(at)
  }

  @update_runs()
  for position in points {
    var target = Target { position }
    if @scene.covers(position) {
      target.view = :in_obstacle
    } else {
      target.look_afresh(@runs, @skeleton.joints, @settings, @scene)
    }

    if target.is_open(@settings) { @open.push(@targets.size) }
    @targets.push(target)
  }
}

// Adds obstacles, before, during or after growth. What has grown stays as it is, so this fails if
// one of them touches a root or a branch. If it fails, none of them is added.
pub fn Growth.add_obstacles(edit self, obstacles: [Obstacle]) fails BadInput {
  claim never panics except ["deep recursion"]
  claim succeeds == every obstacle in obstacles { obstacle.is_valid() and @is_missed_by(obstacle) }
  claim if fails { identical(self, old self) }
  claim succeeds or fails :bad_obstacle(_) or fails :obstacle_on_branch(_)
  claim if fails :bad_obstacle(at) { at < obstacles.size and not obstacles[at].is_valid() }
  claim if fails :obstacle_on_branch(at) {
    at < obstacles.size and not @is_missed_by(obstacles[at])
  }

  claim if succeeds {
    identical(@scene.obstacles, old @scene.obstacles + obstacles)
  }

  claim identical(@skeleton, old @skeleton) and @rounds == old @rounds
  claim @point_count() == (old self).point_count()

  // A point is left as it was, unless a new obstacle touches it or hides its node.
  claim every index, target in old @targets {
    target.is_cut_off(@skeleton.joints, obstacles) or identical(@targets[index], target)
  }

  validate_obstacles(obstacles)
  batch = ObstacleBatch(obstacles)
  if @find_on_branch(batch) is some(at) { fail :obstacle_on_branch(at) }
  @update_runs()
  @admit(batch)
}

fn validate_obstacles(obstacles: [Obstacle]) fails BadInput {
  if obstacles.find_where(obstacle => not obstacle.is_valid()) is some(at) {
    fail :bad_obstacle(at)
  }
}

// Adds a batch that misses every branch, and brings the points up to date with it. That includes
// those that were reached. One that still sees its node keeps it, since an obstacle can't bring
// another into view.
fn Growth.admit(edit self, batch: ObstacleBatch) {
  proved require every obstacle in batch.obstacles { @is_missed_by(obstacle) }
  proved require (@runs.last()?.end else 0) == @skeleton.joints.size
  claim identical(@scene.obstacles, old @scene.obstacles + batch.obstacles)
  claim @targets.size == old @targets.size
  claim every index, target in old @targets {
    identical(@targets[index].position, target.position)
      and (target.is_cut_off(@skeleton.joints, batch.obstacles)
        or identical(@targets[index], target))
  }

  effects = find_effects(batch, @targets, @skeleton.joints)
  spec before = @scene
  @scene.add(batch.obstacles)
  prove every target in @targets {
    if target.is_open(@settings) { target.has_looked_at(@skeleton.joints, @settings, @scene) }
  } by {
    still_has_looked(target, @skeleton.joints, @settings, before, @scene, batch.obstacles)
  }

  @open.clear()
  for index, edit target in @targets {
    invariant every at in index..@targets.size { identical(@targets[at], (old @targets)[at]) }

    // Each point that's open again pulls on the nearest node that it still sees, if any.
    invariant every at in @open {
      at < index
        and @targets[at].is_open(@settings)
        and @targets[at].has_looked_at(@skeleton.joints, @settings, @scene)
    }

    match effects[index] {
      :covered => target.view = :in_obstacle
      :hidden => target.look_afresh(@runs, @skeleton.joints, @settings, @scene)
      :unaffected => {}
    }

    if target.is_open(@settings) { @open.push(index) }
  }
}

// Returns the first of the obstacles that touches the oldest root or segment that any of them does.
fn Growth.find_on_branch(self, batch: ObstacleBatch) -> Size? {
  claim if result is some(at) {
    at < batch.obstacles.size and not @is_missed_by(batch.obstacles[at])
  } else {
    every obstacle in batch.obstacles { @is_missed_by(obstacle) }
  }

  // The lots double in size, so that an obstacle on an old branch is refused quickly.
  var first: Size = 0
  while first < @skeleton.joints.size {
    invariant every done in 0..first {
      misses_all(batch.obstacles, @skeleton.segment_to(done).from, @skeleton.joints[done].position)
    }

    end = min(2 * first + 1, @skeleton.joints.size)
    var segments = List<Segment>()
    for node in first..end { segments.push(@skeleton.segment_to(node)) }
    if batch.find_touched(segments).find(true) is some(at) {
      segment = segments[at]
      return batch.obstacles.find_where(obstacle => obstacle.touches(segment))
    }

    first = end
  }

  none
}

// Whether every root and every segment passes the obstacle's test.
spec fn Growth.is_missed_by(self, obstacle: Obstacle) -> Bool {
  every joint in @skeleton.joints {
    not obstacle.touches(Segment {
      from: if joint.parent is some(parent) {
        @skeleton.joints[parent].position
      } else {
        joint.position
      },
      to: joint.position,
    })
  }
}

// Makes the runs cover every node. Each is kept over twice as long as the next, so there are few to
// search, and a caller who often adds points doesn't pay to index the whole skeleton each time.
fn Growth.update_runs(edit self) {
  claim (@runs.last()?.end else 0) == @skeleton.joints.size

  count = @skeleton.joints.size
  var first = @runs.last()?.end else 0
  if first == count { return }
  while @runs.last() is some(last) and last.end - last.first <= 2 * (count - first) {
    first = last.first
    _ = @runs.pop()
  }

  @runs.push(NodeRun(@skeleton.joints, first))
}

// Grows until every point is reached, or no branch can get closer to those that are left.
pub fn Growth.grow(edit self) {
  claim never panics except ["deep recursion"]
  claim terminates

  // Nothing is left to do, so another round would change nothing.
  claim @is_finished() and @plan_sprouts().is_empty()

  while @grow_round() {
    decreases @remoteness()
  }
}

// Grows one step from each node that a point pulls on, and returns whether that brought a branch
// closer to any point. Call this in place of `grow` to animate the growth, or to stop it early.
pub fn Growth.grow_round(edit self) -> Bool {
  claim never panics except ["deep recursion"]
  claim result == not (old self).plan_sprouts().is_empty()
  claim if result { @remoteness() < (old self).remoteness() }
  claim if not result { identical(self, old self) and @is_finished() }
  claim @rounds == old @rounds + Int(result)
  claim every node in old @skeleton.joints.size..@skeleton.joints.size {
    @skeleton.joints[node].round == @rounds
  }

  // Each new node is a gain for a point that pulled on its parent.
  claim every node in old @skeleton.joints.size..@skeleton.joints.size {
    @skeleton.joints[node].parent is some(parent)
      and (old self).is_wanted(parent, @skeleton.joints[node].position)
  }

  // Each node that a point pulled on has grown, unless it couldn't step toward that point.
  claim every target in old @targets {
    if (old self).is_waiting(target) {
      any node in old @skeleton.joints.size..@skeleton.joints.size {
        @skeleton.joints[node].parent == target.nearest()?.node
      }
    }
  }

  first_new = @skeleton.joints.size
  round: Size = @rounds + 1
  sprouts = @plan_sprouts()
  for done, sprout in sprouts {
    invariant @skeleton.joints.size == first_new + done
    invariant every at in 0..done {
      @skeleton.joints[first_new + at].parent == sprouts[at].parent
        and identical(@skeleton.joints[first_new + at].position, sprouts[at].position)
    }

    @skeleton.sprout(sprout.parent, sprout.position, round)
  }

  prove every sprout in sprouts {
    any node in first_new..@skeleton.joints.size { @skeleton.joints[node].parent == sprout.parent }
  }

  if @skeleton.joints.size == first_new { return false }
  @rounds = round

  newborn = NodeRun(@skeleton.joints, first_new)
  var is_closer = false
  for done, index in @open {
    invariant is_closer or identical(@targets, old @targets)
    invariant every waiting in @open {
      @targets[waiting].has_looked_at(old @skeleton.joints, @settings, @scene)
    }

    invariant every at in 0..done {
      @targets[@open[at]].has_looked_at(@skeleton.joints, @settings, @scene)
    }

    invariant @targets.sum(target => target.remoteness()) + Int(is_closer)
      <= (old self).remoteness()

    if @targets[index].look(newborn, @skeleton.joints, @settings, @scene) { is_closer = true }
  }

  // Some point wanted the first new node, and has now looked at it.
  prove is_closer by {
    spec first = @skeleton.joints[first_new].position
    prove (old self).is_wanted(sprouts[0].parent, first)
    prove every index in @open { @targets[index].can_ignore(first, @settings, @scene) }
  }

  @open.retain(index => @targets[index].reached_by(@settings) is none)
  is_closer
}

spec fn Growth.remoteness(self) -> Int { @targets.sum(target => target.remoteness()) }

// Whether each point that still pulls does so on a node that can't step toward it.
spec fn Growth.is_finished(self) -> Bool {
  every target in @targets { not @is_waiting(target) }
}

// Whether the point pulls on a node that can step toward it.
spec fn Growth.is_waiting(self, target: Target) -> Bool {
  target.reached_by(@settings) is none
    and target.nearest() is some(nearest)
    and not steering.is_stuck(
      @skeleton.joints[nearest.node].position,
      target.position,
      @settings,
      @scene,
    )
}

// Whether some point that pulls on `parent` would see a node here, and nearer than any that it sees
// now.
spec fn Growth.is_wanted(self, parent: Size, position: Point) -> Bool {
  any index in @open {
    @targets[index].nearest()?.node == parent
      and not @targets[index].can_ignore(position, @settings, @scene)
  }
}

// A node that's about to grow.
data Sprout { parent: Size, position: Point }

// Returns the nodes that this round adds, oldest parent first.
fn Growth.plan_sprouts(self) -> List<Sprout> {
  claim every sprout in result {
    sprout.parent < @skeleton.joints.size
      and sprout.position.is_finite()
      and misses_all(@scene.obstacles, @skeleton.joints[sprout.parent].position, sprout.position)
  }

  claim every sprout in result { @is_wanted(sprout.parent, sprout.position) }
  claim every target in @targets {
    if @is_waiting(target) {
      any sprout in result { sprout.parent == target.nearest()?.node }
    }
  }

  pulls = @pulls()
  var sprouts = List<Sprout>()
  groups = pulls.chunks_by(pull => pull.node)
  for done, group in groups {
    invariant every at in 0..done {
      every pull in groups[at] {
        steering.is_stuck(@skeleton.joints[pull.node].position, pull.toward, @settings, @scene)
          or any sprout in sprouts { sprout.parent == pull.node }
      }
    }

    parent = group[0].node
    from = @skeleton.joints[parent].position
    if steering.next_position(from, group.map(pull => pull.toward), @settings, @scene) is some(to) {
      sprouts.push(Sprout { parent, position: to })
    }
  }

  prove every pull in pulls {
    any group in groups {
      any other in group { identical(other, pull) }
    }
  }

  prove every pull in pulls {
    steering.is_stuck(@skeleton.joints[pull.node].position, pull.toward, @settings, @scene)
      or any sprout in sprouts { sprout.parent == pull.node }
  }

  sprouts
}

// Returns the pull of each open point that sees a node, oldest node first.
fn Growth.pulls(self) -> List<Pull> {
  claim every pull in result {
    pull.node < @skeleton.joints.size and any index in @open { @targets[index].makes(pull) }
  }

  claim every index in @open {
    if @targets[index].nearest() is not none {
      any pull in result { @targets[index].makes(pull) }
    }
  }

  var pulls = List<Pull>()
  for index in @open {
    target = @targets[index]
    if target.nearest() is some(nearest) {
      pulls.push(Pull { node: nearest.node, toward: target.position })
    }
  }

  pulls.sort_by_int(pull => pull.node)
  pulls
}

// Returns the skeleton as it stands, in order of birth.
pub fn Growth.nodes(self, thickness: Thickness) -> List<Node> {
  claim never panics
  claim describes(result, @skeleton.joints)
  claim leads_to_roots(result, @skeleton.root_count)
  claim tips_add_up(result)
  claim every node in result {
    identical(node.radius, thickness.tip_radius * F64(node.tips).pow(1.0 / thickness.exponent))
  }

  claim every node in result {
    if node.parent is some(parent) {
      misses_all(@scene.obstacles, result[parent].position, node.position)
    }
  }

  @skeleton.nodes(thickness)
}

pub fn Growth.point_count(self) -> Size { @targets.size }

// Returns the node that reached a point, or none if `unreached` lists the point.
pub fn Growth.reached_by(self, index: Size) -> Size? {
  require index < @point_count()

  claim never panics
  claim if result is some(node) {
    node < @skeleton.joints.size
      and distance_squared(@skeleton.joints[node].position, @targets[index].position)
        <= @settings.reach * @settings.reach
      and misses_all(@scene.obstacles, @skeleton.joints[node].position, @targets[index].position)
  }

  @targets[index].reached_by(@settings)
}

// Lists the points that haven't been reached, in the order that they were added.
pub fn Growth.unreached(self) -> List<Unreached> {
  claim never panics
  claim every index in 0..@point_count() {
    result.count(listed => listed.index == index) == if @reached_by(index) is none { 1 } else { 0 }
  }

  claim every listed in result {
    listed.index < @point_count() and identical(listed.position, @targets[listed.index].position)
  }

  claim every listed in result { @is_true_reason(listed.reason, @targets[listed.index]) }
  claim every index, target in @targets {
    misses_all(@scene.obstacles, target.position, target.position)
      or any listed in result { listed.index == index and listed.reason == :in_obstacle }
  }

  var listed = List<Unreached>()
  for index, target in @targets {
    invariant every entry in listed { entry.index < index }

    if target.reached_by(@settings) is not none { continue }
    listed.push(Unreached { index, position: target.position, reason: why_unreached(target) })
  }

  listed
}

// This is only for a target that isn't reached.
fn why_unreached(target: Target) -> Reason {
  match target.view {
    :in_obstacle => :in_obstacle
    :unseen => :unseen
    :seeing(_) => :pulling
  }
}

spec fn Growth.is_true_reason(self, reason: Reason, target: Target) -> Bool {
  match reason {
    :in_obstacle => not misses_all(@scene.obstacles, target.position, target.position)
    :unseen => every joint in @skeleton.joints {
      not target.sees(joint.position, @settings, @scene)
    }
    :pulling => (any joint in @skeleton.joints { target.sees(joint.position, @settings, @scene) })
      and every joint in @skeleton.joints {
        if target.sees(joint.position, @settings, @scene) {
          not @settings.is_in_reach(distance_squared(joint.position, target.position))
        }
      }
    :trimmed => false
  }
}
