// Finishes a growth as a drawing, which is a value of its own and leaves the growth as it was.

part of branches

pub data Drawing {
  nodes: List<Node>,  // In order of birth.
  strokes: List<Stroke>,
}

// Returns a finished drawing of what has grown so far.
pub fn Growth.drawing(self, thickness: Thickness) -> Drawing {
  nodes = @skeleton.nodes(thickness)
  Drawing { nodes, strokes: strokes.join(nodes) }
}
