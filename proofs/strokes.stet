// Each unfinished stroke ends at a node whose heir is still to come, and each finished one at a
// tip. So counting those nodes counts the strokes.

part of strokes

// Whether each node's heir is one of its children, and only a tip has none.
spec fn are_heirs(heirs: [Size?], nodes: [Node]) -> Bool {
  heirs.size == nodes.size and every at, heir in heirs {
    if heir is some(child) {
      at < child < nodes.size and nodes[child].parent == at
    } else {
      is_tip(nodes, at)
    }
  }
}

// Whether a stroke ends at this node once the first `done` nodes have been joined.
spec fn is_open(heirs: [Size?], node: Int, done: Int) -> Bool {
  0 <= node < heirs.size and if heirs[node] is some(heir) { heir >= done }
}

spec fn open_ends(heirs: [Size?], done: Int) -> Int {
  range_list(0, done).count(node => is_open(heirs, node, done))
}

// An heir takes over from its parent, and any other node adds an end.
proof fn open_ends_after(nodes: [Node], heirs: [Size?], at: Int) {
  require parents_come_first(nodes), are_heirs(heirs, nodes), 0 <= at < nodes.size

  claim open_ends(heirs, at + 1)
    == open_ends(heirs, at) + Int(not (nodes[at].parent is some(parent) and heirs[parent] == at))

  older = range_list(0, at)
  if nodes[at].parent is some(parent) and heirs[parent] == at {
    count_differs_at(
      older,
      parent,
      node => is_open(heirs, node, at),
      node => is_open(heirs, node, at + 1),
    )
  }
}
