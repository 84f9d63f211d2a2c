// Chooses the nodes that a drawing keeps. That's always the roots, and the parent of any that's
// kept.

import ./geometry { distance }
import ./skeleton { Skeleton }

// Two lengths count as equal if they're within this part of a step, so that rounding doesn't decide
// between them.
const slack_in_steps = 1e-6

// Returns whether each node is a root, is one of the goals, or is an ancestor of one.
pub fn leading_to(skeleton: Skeleton, goals: [Size]) -> List<Bool> {
  proved require every goal in goals { goal < skeleton.joints.size }
  claim skeleton.can_keep(result)
  claim every goal in goals { result[goal] }
  claim every at, joint in skeleton.joints {
    if skeleton.is_kept_tip(result, at) { joint.parent is none or goals.has(at) }
  }

  var kept = skeleton.joints.map(joint => joint.parent is none)
  for goal in goals { kept[goal] = true }
  for at, joint in reverse skeleton.joints {
    if kept[at] and joint.parent is some(parent) { kept[parent] = true }
  }

  kept
}

// Drops each child that's shorter than `shortest` by more than the slack, with all that it carries.
// But a node always keeps its heir, which is its oldest child that's within the slack of the
// longest. So no node becomes a tip that wasn't one.
pub fn cut_twigs(skeleton: Skeleton, edit kept: List<Bool>, shortest: F64, step: F64) {
  proved require skeleton.can_keep(kept), step > 0.0
  claim skeleton.can_keep(kept)
  claim every at in 0..kept.size {
    if skeleton.is_kept_tip(kept, at) { skeleton.is_kept_tip(old kept, at) }
  }

  claim if shortest == 0.0 { kept == old kept }

  slack = slack_in_steps * step
  (lengths, longest) = measure(skeleton, kept)
  heirs = choose_heirs(skeleton, kept, lengths, longest, slack)
  for at, joint in skeleton.joints {
    invariant every node, other in skeleton.joints {
      kept[node]
        == ((old kept)[node]
          and if node < at and other.parent is some(parent) {
            kept[parent]
              and not (is_shorter(lengths[node], shortest, slack) and heirs[parent] != node)
          })
    }

    parent = joint.parent else continue
    is_twig = is_shorter(lengths[at], shortest, slack) and heirs[parent] != at
    if is_twig or not kept[parent] { kept[at] = false }
  }
}

fn is_shorter(length: F64, other: F64, slack: F64) -> Bool { length < other - slack }

// Returns each node's length, which is the longest way from its parent, through it, to a tip. Also
// returns each node's longest child. Only kept nodes count.
fn measure(skeleton: Skeleton, kept: [Bool]) -> (List<F64>, List<Size?>) {
  proved require kept.size == skeleton.joints.size
  claim result.0.size == kept.size and are_children(result.1, skeleton, kept)
  claim every length in result.0 { not length < 0.0 }

  joints = skeleton.joints
  var lengths = List.filled(joints.size, 0.0)
  var longest: List<Size?> = List.filled(joints.size, none)
  for at, joint in reverse joints {
    invariant every length in lengths { not length < 0.0 }
    invariant every done in at..joints.size {
      if kept[done] and joints[done].parent is some(parent) { longest[parent] is not none }
    }

    if not kept[at] { continue }
    parent = joint.parent else continue
    beyond = if longest[at] is some(child) { lengths[child] } else { 0.0 }
    lengths[at] = distance(joints[parent].position, joint.position) + beyond
    if longest[parent] is some(other) and lengths[other] > lengths[at] { continue }
    longest[parent] = at
  }

  (lengths, longest)
}

// Returns each node's oldest kept child whose length is within the slack of its longest child's.
fn choose_heirs(
  skeleton: Skeleton,
  kept: [Bool],
  lengths: [F64],
  longest: [Size?],
  slack: F64,
) -> List<Size?> {
  proved require lengths.size == kept.size, are_children(longest, skeleton, kept)
  claim are_children(result, skeleton, kept)

  // Children come youngest first, so the last to be chosen is the oldest.
  var heirs = copy longest
  for at, joint in reverse skeleton.joints {
    parent = joint.parent else continue
    if kept[at]
        and longest[parent] is some(best)
        and not is_shorter(lengths[at], lengths[best], slack) {
      heirs[parent] = at
    }
  }

  heirs
}

// Whether a kept child has been chosen for each kept node that has one.
spec fn are_children(chosen: [Size?], skeleton: Skeleton, kept: [Bool]) -> Bool {
  kept.size == skeleton.joints.size and chosen.size == kept.size and every at, entry in chosen {
    if entry is some(child) {
      child < kept.size and kept[child] and skeleton.joints[child].parent == at
    } else {
      not kept[at] or skeleton.is_kept_tip(kept, at)
    }
  }
}
