// The branches that have grown so far, and how thick each one is.

import ./geometry { Point, Segment }
import ./tolerances { max_length }

// What's fixed about a node when it's born.
pub data Joint { position: Point, parent: Size?, root: Size, round: Size, grown_as: Size }

// A root, or the far end of a segment that starts at the node's parent. Nodes are numbered in order
// of birth, and the roots come first.
pub data Node {
  position: Point,
  parent: Size?,   // This is none for a root.
  root: Size,      // The root that the node's parents lead back to.
  round: Size,     // The round of growth in which it was born, which is 0 for a root.
  grown_as: Size,  // Its number in the growth, which a pruned drawing may have changed.
  tips: Size,      // How many tips it carries. A node with no children is one tip.
  radius: F64,
}

pub type Radius = F64 where 0.0 < it <= max_length
pub type Exponent = F64 where it >= 1.0

// A branch's radius to the power `exponent` is the sum of the same over its children. At 2, a fork
// keeps its cross-section, as in Leonardo's rule for trees. 3 is Murray's law for veins.
pub data Thickness { tip_radius: Radius, exponent: Exponent = 2.0 }

fn Thickness.radius(self, tips: Size) -> F64 { @tip_radius * F64(tips).pow(1.0 / @exponent) }

pub type Skeleton { pub readonly joints: List<Joint>, pub readonly root_count: Size }
  claim @root_count <= @joints.size
  claim every joint in @joints { joint.position.is_finite() }
  claim every at, joint in @joints {
    if joint.parent is some(parent) {
      at >= @root_count and parent < at and joint.root == @joints[parent].root
    } else {
      at < @root_count and joint.root == at
    }
  }

pub fn Skeleton.new(roots: [Point]) -> Skeleton {
  proved require every root in roots { root.is_finite() }
  claim result.root_count == roots.size and result.joints.size == roots.size
  claim every at, root in roots { identical(result.joints[at].position, root) }

  var joints = List<Joint>()
  for at, position in roots {
    joints.push(Joint { position, parent: none, root: at, round: 0, grown_as: at })
  }

  Skeleton { joints, root_count: roots.size }
}

pub fn Skeleton.sprout(edit self, parent: Size, position: Point, round: Size) {
  require parent < @joints.size
  proved require position.is_finite()

  claim @root_count == old @root_count
  claim identical(
    @joints,
    old @joints + [
      Joint {
        position,
        parent,
        root: (old @joints)[parent].root,
        round,
        grown_as: old @joints.size,
      },
    ],
  )

  @joints.push(Joint {
    position,
    parent,
    root: @joints[parent].root,
    round,
    grown_as: @joints.size,
  })
}

// The way from a joint's parent to it. For a root, that's just the place where it is.
pub fn Skeleton.segment_to(self, at: Size) -> Segment {
  require at < @joints.size

  Segment { from: @joints[@joints[at].parent else at].position, to: @joints[at].position }
}

// This is for a drawing's own skeleton. A growth never moves a joint.
pub fn Skeleton.move(edit self, at: Size, position: Point) {
  require at < @joints.size
  proved require position.is_finite()

  claim @root_count == old @root_count
  claim identical(@joints, (old @joints).with_item_at(at, Joint { ..(old @joints)[at], position }))

  @joints[at].position = position
}

// Returns just the joints that are kept, in the same order and renumbered from 0.
pub fn Skeleton.only(self, kept: [Bool]) -> Skeleton {
  proved require @can_keep(kept), @is_whole()
  claim result.is_part_of(self)
  claim every joint in result.joints {
    kept[joint.grown_as] and identical(joint.position, @joints[joint.grown_as].position)
  }

  claim every at, is_kept in kept {
    if is_kept {
      any joint in result.joints { joint.grown_as == at }
    }
  }

  claim every at, joint in result.joints {
    result.has_child(at) or @is_kept_tip(kept, joint.grown_as)
  }

  var joints = List<Joint>()
  var numbers = List<Size>()  // Where each joint goes, if it's kept.
  for at, joint in @joints {
    invariant numbers.size == at and joints.size <= at and min(at, @root_count) <= joints.size
    invariant every done in 0..at {
      if kept[done] {
        numbers[done] < joints.size and joints[numbers[done]].grown_as == done
      }
    }

    invariant every new, copied in joints {
      copied.grown_as < at
        and kept[copied.grown_as]
        and numbers[copied.grown_as] == new
        and identical(copied.position, @joints[copied.grown_as].position)
        and (new < @root_count) == (copied.parent is none)
        and if copied.parent is some(parent) { parent < new } else { copied.grown_as == new }
    }

    invariant are_copies(joints, @joints)

    numbers.push(joints.size)
    if kept[at] {
      joints.push(Joint { ..joint, parent: joint.parent.map(parent => numbers[parent]) })
    }
  }

  Skeleton { joints, root_count: @root_count }
}

pub fn Skeleton.nodes(self, thickness: Thickness) -> List<Node> {
  claim describes(result, @joints)
  claim tips_add_up(result)
  claim every node in result { identical(node.radius, thickness.radius(node.tips)) }

  var nodes = @joints.map(joint => Node {
    position: joint.position,
    parent: joint.parent,
    root: joint.root,
    round: joint.round,
    grown_as: joint.grown_as,
    tips: 0,
    radius: 0.0,
  })

  // Children come after their parents, so going backward finishes each count before it's passed on.
  for at in reverse 0..nodes.size {
    invariant describes(nodes, @joints)
    invariant every done in at..nodes.size {
      nodes[done].tips == max(1, tips_under(done, nodes[at..]))
        and identical(nodes[done].radius, thickness.radius(nodes[done].tips))
    }

    invariant nodes[..at].sum(node => node.tips) <= nodes.size - at
    invariant every left in 0..at { nodes[left].tips == tips_under(left, nodes[at..]) }

    spec done = nodes[at + 1..]
    tips = max(1, nodes[at].tips)
    nodes[at].tips = tips
    nodes[at].radius = thickness.radius(tips)
    if nodes[at].parent is some(parent) { nodes[parent].tips += tips }
    prove identical(nodes[at..], [nodes[at]] + done)
  }

  nodes
}

// A parent is older than its child, so following parents always ends, and at the node's own root.
pub spec fn leads_to_roots(nodes: [Node], root_count: Int) -> Bool {
  every at, node in nodes {
    if node.parent is some(parent) {
      at >= root_count and parent < at and node.root == nodes[parent].root
    } else {
      at < root_count and node.root == at
    }
  }
}

// Whether every joint has the number that it grew with.
pub spec fn Skeleton.is_whole(self) -> Bool {
  every at, joint in @joints { joint.grown_as == at }
}

// Whether the joints that are kept include every root, and each one's parent.
pub spec fn Skeleton.can_keep(self, kept: [Bool]) -> Bool {
  kept.size == @joints.size and every at, joint in @joints {
    if joint.parent is some(parent) { kept[parent] or not kept[at] } else { kept[at] }
  }
}

pub spec fn Skeleton.has_child(self, at: Int) -> Bool {
  any joint in @joints { joint.parent == at }
}

// Whether a node is kept, and none of its children is.
pub spec fn Skeleton.is_kept_tip(self, kept: [Bool], at: Int) -> Bool {
  kept.get(at) == true
    and every child, joint in @joints { joint.parent != at or kept.get(child) != true }
}

// Whether this has the other's roots and some of its branches, wherever their joints now are.
pub spec fn Skeleton.is_part_of(self, whole: Skeleton) -> Bool {
  @root_count == whole.root_count and are_copies(@joints, whole.joints)
}

// Whether the joints are in order of birth, and each has the parent, root and round that it grew
// with.
spec fn are_copies(joints: [Joint], whole: [Joint]) -> Bool {
  every at, joint in joints {
    joint.grown_as < whole.size
      and (at == 0 or joints[at - 1].grown_as < joint.grown_as)
      and joint.root == whole[joint.grown_as].root
      and joint.round == whole[joint.grown_as].round
      and if joint.parent is some(parent) {
        parent < at and whole[joint.grown_as].parent == joints[parent].grown_as
      } else {
        whole[joint.grown_as].parent is none
      }
  }
}

// Whether the older joints are all still there, as they were.
pub spec fn Skeleton.continues(self, older: Skeleton) -> Bool {
  @root_count == older.root_count
    and @joints.size >= older.joints.size
    and every at, joint in older.joints { identical(@joints[at], joint) }
}

pub spec fn describes(nodes: [Node], joints: [Joint]) -> Bool {
  nodes.size == joints.size and every at, node in nodes {
    identical(node.position, joints[at].position)
      and node.parent == joints[at].parent
      and node.root == joints[at].root
      and node.round == joints[at].round
      and node.grown_as == joints[at].grown_as
  }
}

// Every node carries at least one tip, so only one with no children has a sum of 0.
pub spec fn tips_add_up(nodes: [Node]) -> Bool {
  every at, node in nodes { node.tips == max(1, tips_under(at, nodes)) }
}

// The sum of the tips of those nodes that are children of `parent`.
pub spec fn tips_under(parent: Int, nodes: [Node]) -> Int {
  nodes.sum(node => if node.parent == parent { node.tips } else { 0 })
}

pub spec fn is_tip(nodes: [Node], at: Int) -> Bool {
  every node in nodes { node.parent != at }
}
