// Rounds off a skeleton's corners, without letting a segment touch an obstacle.

import ./geometry { Point }
import ./scene { Scene }
import ./skeleton { Joint, Skeleton }

// Takes the nodes youngest first, and moves each halfway to its parent. Roots and tips stay put,
// and so does a node if the move would make one of its segments touch an obstacle.
pub fn smooth(edit skeleton: Skeleton, scene: Scene) {
  // A node and its parent are both unmoved until the node's turn, so it's known beforehand where
  // the node would go. Each child can then rule that out, once its own place is settled.
  var moves = plan_moves(skeleton.joints)
  for at in reverse 0..skeleton.joints.size {
    parent = skeleton.joints[at].parent else continue
    if moves[at] is some(to) and scene.is_clear(skeleton.joints[parent].position, to) {
      skeleton.move(at, to)
    }

    if moves[parent] is some(to) and not scene.is_clear(to, skeleton.joints[at].position) {
      moves[parent] = none
    }
  }
}

// Returns where each node would go if nothing were in the way, or none for a root or a tip.
fn plan_moves(joints: [Joint]) -> List<Point?> {
  var moves: List<Point?> = List.filled(joints.size, none)
  for child in joints {
    at = child.parent else continue
    parent = joints[at].parent else continue
    moves[at] = joints[at].position * 0.5 + joints[parent].position * 0.5
  }

  moves
}
