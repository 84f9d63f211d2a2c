// Rounds off a skeleton's corners, without letting a segment touch an obstacle.

part proofs/smoothing

import ./geometry { Point }
import ./scene { Scene, misses_all }
import ./skeleton { Joint, Skeleton }

// Whether every segment passes the test of each obstacle.
pub spec fn is_clear(skeleton: Skeleton, scene: Scene) -> Bool {
  every joint in skeleton.joints {
    if joint.parent is some(parent) {
      misses_all(scene.obstacles, skeleton.joints[parent].position, joint.position)
    }
  }
}

// Whether the two skeletons differ in nothing but the positions of nodes that aren't roots or tips.
pub spec fn only_moves(after: Skeleton, before: Skeleton) -> Bool {
  after.root_count == before.root_count
    and after.joints.size == before.joints.size
    and every at, joint in after.joints {
      identical(joint, Joint { ..before.joints[at], position: joint.position })
        and (can_move(before, at) or identical(joint.position, before.joints[at].position))
    }
}

pub spec fn can_move(skeleton: Skeleton, at: Int) -> Bool {
  at >= skeleton.root_count and skeleton.has_child(at)
}

// Takes the nodes youngest first, and moves each halfway to its parent. Roots and tips stay put,
// and so does a node if the move would make one of its segments touch an obstacle.
pub fn smooth(edit skeleton: Skeleton, scene: Scene) {
  proved require is_clear(skeleton, scene)
  claim is_clear(skeleton, scene)
  claim only_moves(skeleton, old skeleton)

  // A node and its parent are both unmoved until the node's turn, so it's known beforehand where
  // the node would go. Each child can then rule that out, once its own place is settled.
  var moves = plan_moves(skeleton)
  for at in reverse 0..skeleton.joints.size {
    invariant every node, move in moves { move is none or can_move(old skeleton, node) }
    invariant every move in moves {
      if move is some(to) { to.is_finite() }
    }

    invariant every child in at..skeleton.joints.size {
      if skeleton.joints[child].parent is some(parent) and moves[parent] is some(to) {
        misses_all(scene.obstacles, to, skeleton.joints[child].position)
      }
    }

    parent = skeleton.joints[at].parent else continue
    if moves[at] is some(to) and scene.is_clear(skeleton.joints[parent].position, to) {
      skeleton.move(at, to)
    }

    if moves[parent] is some(to) and not scene.is_clear(to, skeleton.joints[at].position) {
      moves[parent] = none
    }
  }
}

// Returns where each node would go if nothing were in the way, or none for a root or a tip.
fn plan_moves(skeleton: Skeleton) -> List<Point?> {
  claim result.size == skeleton.joints.size
  claim every at, move in result { move is none or can_move(skeleton, at) }
  claim every move in result {
    if move is some(to) { to.is_finite() }
  }

  joints = skeleton.joints
  var moves: List<Point?> = List.filled(joints.size, none)
  for child in joints {
    at = child.parent else continue
    parent = joints[at].parent else continue
    moves[at] = halfway(joints[at].position, joints[parent].position)
  }

  moves
}

fn halfway(a: Point, b: Point) -> Point {
  claim if a.is_finite() and b.is_finite() { result.is_finite() }

  proof {
    halves_add_up(a.x, b.x)
    halves_add_up(a.y, b.y)
    halves_add_up(a.z, b.z)
  }

  a * 0.5 + b * 0.5
}
