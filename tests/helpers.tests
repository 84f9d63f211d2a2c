// What the small examples have in common.

import branches {
  Drawing, Growth, Node, Obstacle, Point, Reason, Settings, Thickness, Unreached, point,
}

pub const origin = point(0.0, 0.0)
pub const short_reach = Settings { step: 1.0, reach: 0.25 }
pub const long_reach = Settings { step: 1.0, reach: 1.0 }
pub const thickness = Thickness { tip_radius: 1.0 }

// Adds the points one at a time, with a full growth after each.
pub fn grown_in_turn(
  points: [Point],
  settings: Settings = short_reach,
  obstacles: [Obstacle] = [],
  root: Point = origin,
) -> Growth {
  var growth = Growth([root], settings, obstacles)
  for target in points {
    growth.add_points([target])
    growth.grow()
  }

  growth
}

// A trunk of four steps, with twigs of one step and of three.
pub fn two_twigs() -> Growth {
  grown_in_turn([point(0.0, 4.0), point(1.0, 2.0), point(-3.0, 1.0)])
}

// A trunk of six steps, with a shorter side branch that forks.
pub fn forked_side() -> Growth {
  grown_in_turn([point(0.0, 6.0), point(3.0, 1.0), point(2.0, 2.0)])
}

// Each node's x and y.
pub fn places(nodes: [Node]) -> List<(F64, F64)> {
  nodes.map(node => (node.position.x, node.position.y))
}

pub fn grown_as(drawing: Drawing) -> List<Size> { drawing.nodes.map(node => node.grown_as) }

pub fn paths(drawing: Drawing) -> List<List<Size>> { drawing.strokes.map(stroke => stroke.nodes) }

pub fn reasons(unreached: [Unreached]) -> List<(Size, Reason)> {
  unreached.map(listed => (listed.index, listed.reason))
}
