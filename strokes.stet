// Joins a skeleton's segments into strokes, each of which can be drawn as one path or tube.

part proofs/strokes

import ./skeleton { Node, is_tip }

// A run of nodes from a root or a fork to a tip. A bare root is a stroke of one node.
pub data Stroke {
  nodes: List<Size>,
  radii: List<F64>,  // The radius at each node. A side stroke's first is the same as its second.
  parent: Size?,     // The stroke that this one leaves, which is none if it's a root's own.
}

pub spec fn parents_come_first(nodes: [Node]) -> Bool {
  every at, node in nodes {
    if node.parent is some(parent) { parent < at }
  }
}

// Whether the stroke has a radius at each node, and goes from parent to child all the way.
internal spec fn Stroke.follows(self, nodes: [Node]) -> Bool {
  @nodes.size > 0
    and @radii.size == @nodes.size
    and (every node in @nodes { node < nodes.size })
    and every at in 1..@nodes.size { nodes[@nodes[at]].parent == @nodes[at - 1] }
}

// How many times the strokes draw a segment that ends at this node.
pub spec fn times_drawn(strokes: [Stroke], node: Int) -> Int {
  strokes.sum(
    stroke => stroke.nodes.count(each => each == node) - Int(stroke.nodes.first() == node)
  )
}

// Returns the roots' strokes in order, and then the side strokes in order of their second nodes.
pub fn join(nodes: [Node]) -> List<Stroke> {
  proved require parents_come_first(nodes)
  claim every stroke in result { stroke.follows(nodes) }
  claim every at, node in nodes { times_drawn(result, at) == Int(node.parent is not none) }
  claim every stroke in result { stroke.nodes.last() is some(last) and is_tip(nodes, last) }
  claim result.size == range_list(0, nodes.size).count(at => is_tip(nodes, at))

  heirs = thickest_children(nodes)
  var strokes = List<Stroke>()
  var stroke_of = List<Size>()  // A fork counts as in the stroke that carries on through it.
  for at, node in nodes {
    invariant every stroke in stroke_of { stroke < strokes.size }
    invariant stroke_of.size == at
    invariant every stroke in strokes { stroke.follows(nodes) }
    invariant every end, other in nodes {
      times_drawn(strokes, end) == Int(end < at and other.parent is not none)
    }

    invariant every done in 0..at {
      if is_open(heirs, done, at) { strokes[stroke_of[done]].nodes.last() == done }
    }

    invariant every number, stroke in strokes {
      stroke.nodes.last() is some(last)
        and last < at
        and is_open(heirs, last, at)
        and stroke_of[last] == number
    }

    invariant strokes.size == open_ends(heirs, at)

    proof open_ends_after(nodes, heirs, at)

    if node.parent is some(parent) and heirs[parent] == at {
      stroke_of.push(stroke_of[parent])
    } else {
      stroke_of.push(strokes.size)
      strokes.push(
        if node.parent is some(fork) {
          // The fork's own radius would start the twig with a bulge.
          Stroke { nodes: [fork], radii: [node.radius], parent: stroke_of[fork] }
        } else {
          Stroke { nodes: [], radii: [], parent: none }
        }
      )
    }

    edit stroke = strokes[stroke_of[at]]
    stroke.nodes.push(at)
    stroke.radii.push(node.radius)
  }

  proof count_same(
    range_list(0, nodes.size),
    at => is_open(heirs, at, nodes.size),
    at => is_tip(nodes, at),
  )
  strokes
}

// Returns each node's child with the most tips, and the older of two that tie.
fn thickest_children(nodes: [Node]) -> List<Size?> {
  proved require parents_come_first(nodes)
  claim are_heirs(result, nodes)

  var heirs: List<Size?> = List.filled(nodes.size, none)
  for at, node in nodes {
    parent = node.parent else continue
    if heirs[parent] is some(older) and nodes[older].tips >= node.tips { continue }
    heirs[parent] = at
  }

  heirs
}
