// Chooses the nodes that a drawing keeps. That's always the roots, and the parent of any that's
// kept.

import ./geometry { distance }
import ./skeleton { Skeleton }

// Returns whether each node is a root, is one of the goals, or is an ancestor of one.
pub fn leading_to(skeleton: Skeleton, goals: [Size]) -> List<Bool> {
  proved require every goal in goals { goal < skeleton.joints.size }
  claim skeleton.can_keep(result)

  var kept = skeleton.joints.map(joint => joint.parent is none)
  for goal in goals { kept[goal] = true }
  for at, joint in reverse skeleton.joints {
    invariant every done in at..kept.size {
      if kept[done] and skeleton.joints[done].parent is some(parent) { kept[parent] }
    }

    if kept[at] and joint.parent is some(parent) { kept[parent] = true }
  }

  kept
}

// Drops each child that's shorter than `shortest`, with all that it carries, unless it's its
// parent's longest. So no node becomes a tip that wasn't one.
pub fn cut_twigs(skeleton: Skeleton, edit kept: List<Bool>, shortest: F64) {
  proved require skeleton.can_keep(kept)
  claim skeleton.can_keep(kept)

  (lengths, longest) = measure(skeleton, kept)
  for at, joint in skeleton.joints {
    parent = joint.parent else continue
    is_twig = lengths[at] < shortest and longest[parent] != at
    if is_twig or not kept[parent] { kept[at] = false }
  }
}

// Returns each node's length, which is the longest way from its parent, through it, to a tip. Also
// returns each node's longest child, and the older of two that tie. Only kept nodes count.
fn measure(skeleton: Skeleton, kept: [Bool]) -> (List<F64>, List<Size?>) {
  proved require kept.size == skeleton.joints.size
  claim result.0.size == kept.size and result.1.size == kept.size

  joints = skeleton.joints
  var lengths = List.filled(joints.size, 0.0)
  var longest: List<Size?> = List.filled(joints.size, none)
  for at, joint in reverse joints {
    invariant every entry in longest {
      if entry is some(child) { child < joints.size }
    }

    if not kept[at] { continue }
    parent = joint.parent else continue
    beyond = if longest[at] is some(child) { lengths[child] } else { 0.0 }
    lengths[at] = distance(joints[parent].position, joint.position) + beyond
    if longest[parent] is some(younger) and lengths[younger] > lengths[at] { continue }
    longest[parent] = at
  }

  (lengths, longest)
}
