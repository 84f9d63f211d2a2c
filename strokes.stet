// Joins a skeleton's segments into strokes, each of which can be drawn as one path or tube.

import ./skeleton { Node }

// A run of nodes from a root or a fork to a tip. A bare root is a stroke of one node.
pub data Stroke {
  nodes: List<Size>,
  radii: List<F64>,  // The radius at each node. A side stroke's first is the same as its second.
  parent: Size?,     // The stroke that this one leaves, which is none if it's a root's own.
}

pub spec fn parents_come_first(nodes: [Node]) -> Bool {
  every at, node in nodes {
    if node.parent is some(parent) { parent < at }
  }
}

// Returns the roots' strokes in order, and then the side strokes in order of their second nodes.
pub fn join(nodes: [Node]) -> List<Stroke> {
  proved require parents_come_first(nodes)

  heirs = thickest_children(nodes)
  var strokes = List<Stroke>()
  var stroke_of = List<Size>()  // A fork counts as in the stroke that carries on through it.
  for at, node in nodes {
    invariant every stroke in stroke_of { stroke < strokes.size }

    if node.parent is some(parent) and heirs[parent] == at {
      stroke_of.push(stroke_of[parent])
    } else {
      stroke_of.push(strokes.size)
      strokes.push(
        if node.parent is some(fork) {
          // The fork's own radius would start the twig with a bulge.
          Stroke { nodes: [fork], radii: [node.radius], parent: stroke_of[fork] }
        } else {
          Stroke { nodes: [], radii: [], parent: none }
        }
      )
    }

    edit stroke = strokes[stroke_of[at]]
    stroke.nodes.push(at)
    stroke.radii.push(node.radius)
  }

  strokes
}

// Returns each node's child with the most tips, and the older of two that tie.
fn thickest_children(nodes: [Node]) -> List<Size?> {
  proved require parents_come_first(nodes)
  claim result.size == nodes.size

  var heirs: List<Size?> = List.filled(nodes.size, none)
  for at, node in nodes {
    parent = node.parent else continue
    if heirs[parent] is some(older) and nodes[older].tips >= node.tips { continue }
    heirs[parent] = at
  }

  heirs
}
