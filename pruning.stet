// Chooses the nodes that a drawing keeps. That's always the roots, and the parent of any that's
// kept.

import ./skeleton { Skeleton }

// Returns whether each node is a root, is one of the goals, or is an ancestor of one.
pub fn leading_to(skeleton: Skeleton, goals: [Size]) -> List<Bool> {
  var kept = skeleton.joints.map(joint => joint.parent is none)
  for goal in goals { kept[goal] = true }
  for at, joint in reverse skeleton.joints {
    if kept[at] and joint.parent is some(parent) { kept[parent] = true }
  }

  kept
}
