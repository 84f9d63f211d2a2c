// Small drawings whose every node is known.

import branches { BadFinish, Drawing, Finish, Growth, Obstacle, Stroke, point }
import ./helpers {
  forked_side, grown_as, grown_in_turn, long_reach, origin, paths, places, reasons, short_reach,
  thickness, two_twigs,
}

// The first root takes a step toward a point, which the second then reaches from around a wall.
fn race() -> Growth {
  wall = Obstacle.rod(point(5.0, 1.0), point(6.25, 1.0), 0.0)
  var growth = Growth([origin, point(6.0, 2.0)], short_reach, [wall])
  growth.add_points([point(6.0, 0.0), point(7.0, 2.0)])
  growth.grow()
  growth
}

fn parents(drawing: Drawing) -> List<Size?> { drawing.strokes.map(stroke => stroke.parent) }

test "with no options, the growth's own nodes are joined into strokes" {
  growth = two_twigs()
  drawing = growth.drawing(thickness)
  expect drawing.nodes.size == 9 and drawing.nodes == growth.nodes(thickness)
  expect grown_as(drawing) == [0, 1, 2, 3, 4, 5, 6, 7, 8]
  (root_2, root_3) = (F64(2.0).sqrt(), F64(3.0).sqrt())
  expect drawing.strokes == [
    Stroke { nodes: [0, 1, 2, 3, 4], radii: [root_3, root_3, root_2, 1.0, 1.0], parent: none },
    Stroke { nodes: [2, 5], radii: [1.0, 1.0], parent: 0 },
    Stroke { nodes: [1, 6, 7, 8], radii: [1.0, 1.0, 1.0, 1.0], parent: 0 },
  ]

  expect drawing.reached_by == [4, 5, 8] and drawing.unreached.is_empty()
}

test "a stroke carries on through the child with the most tips, and not the longest" {
  drawing = forked_side().drawing(thickness)
  expect paths(drawing) == [[0, 1, 7, 8, 9], [1, 2, 3, 4, 5, 6], [8, 10]]
  expect parents(drawing) == [none, 0, 0]
}

test "every root begins a stroke" {
  drawing = race().drawing(thickness)
  expect drawing.nodes.size == 6 and drawing.nodes[2].position == point(1.0, 0.0)
  expect paths(drawing) == [[0, 2], [1, 3, 4, 5]] and parents(drawing) == [none, none]
  expect grown_in_turn([]).drawing(thickness).strokes
    == [Stroke { nodes: [0], radii: [1.0], parent: none }]
}

test "a side stroke can leave a root, or another side stroke" {
  drawing = grown_in_turn([point(0.0, 3.0), point(-1.0, 2.0), point(3.0, 0.0), point(2.0, -1.0)])
    .drawing(thickness)
  expect paths(drawing) == [[0, 1, 2, 3], [2, 4], [0, 5, 6, 7], [6, 8]]
  expect parents(drawing) == [none, 0, 0, 2]
}

test "a point is reached by the nearest node, even if that grew after it was first reached" {
  var growth = Growth([origin], long_reach)
  growth.add_points([point(0.0, 2.0), point(0.0, 2.5), point(0.0, 5.0)])
  growth.grow()
  expect growth.reached_by(0) == 1

  // Nodes 2 and 3 are equally near the second point.
  expect growth.drawing(thickness).reached_by == [2, 2, 4]
}

test "a point that the growth missed is listed with the growth's reason" {
  wall = Obstacle.rod(point(-4.0, 0.1), point(4.0, 0.1), 0.0)
  var growth = Growth([origin], short_reach, [wall])
  growth.add_points([point(0.0, 0.2), point(0.0, -0.25), point(0.0, 0.1), point(0.0, -3.0)])
  drawing = growth.drawing(thickness)
  expect drawing.reached_by == [none, 0, none, none] and drawing.unreached == growth.unreached()
  expect reasons(drawing.unreached) == [(0, :unseen), (2, :in_obstacle), (3, :pulling)]
}

test "cutting dead ends removes a branch that lost the race to a point" {
  drawing = race().drawing(thickness, Finish { cut_dead_ends: true })
  expect grown_as(drawing) == [0, 1, 3, 4, 5]
  expect paths(drawing) == [[0], [1, 2, 3, 4]] and parents(drawing) == [none, none]
  expect drawing.reached_by == [4, 2] and drawing.unreached.is_empty()
}

test "a branch that's still on its way is a dead end, and grows on afterward" {
  var growth = Growth([origin], short_reach)
  growth.add_points([point(0.0, 5.0)])
  expect growth.grow_round() and growth.grow_round()
  drawing = growth.drawing(thickness, Finish { cut_dead_ends: true })
  expect drawing.nodes.map(node => node.tips) == [1] and paths(drawing) == [[0]]
  expect reasons(drawing.unreached) == [(0, :pulling)]

  growth.grow()
  expect growth.nodes(thickness).size == 6 and growth.reached_by(0) == 5
}

test "each pass of smoothing moves a node halfway to its parent, but not a root or a tip" {
  growth = grown_in_turn([point(0.0, 2.0), point(2.0, 2.0)])
  once = growth.drawing(thickness, Finish { smoothing_passes: 1 })
  twice = growth.drawing(thickness, Finish { smoothing_passes: 2 })
  expect places(once.nodes) == [(0.0, 0.0), (0.0, 0.5), (0.0, 1.5), (0.5, 2.0), (2.0, 2.0)]
  expect places(twice.nodes) == [(0.0, 0.0), (0.0, 0.25), (0.0, 1.0), (0.25, 1.75), (2.0, 2.0)]
  for drawing in [once, twice] {
    expect reasons(drawing.unreached) == [(0, :trimmed)] and drawing.reached_by == [none, 4]
  }
}

test "a corner stays put if moving would make its child's segment touch an obstacle" {
  growth =
    grown_in_turn([point(0.0, 2.0), point(2.0, 2.0)], obstacles: [:ball(point(0.25, 1.75), 0.125)])
  drawing = growth.drawing(thickness, Finish { smoothing_passes: 1 })
  expect places(drawing.nodes) == [(0.0, 0.0), (0.0, 0.5), (0.0, 2.0), (0.5, 2.0), (2.0, 2.0)]
  expect drawing.reached_by == [2, 4] and drawing.unreached.is_empty()
}

test "a fork stays put for any one of its children" {
  side = each(-1.0, 1.0)
  growth = grown_in_turn([point(0.0, 2.0), point(-1.0, 2.0), point(1.0, 2.0)], obstacles: [
    :ball(point(0.5 * side, 1.75), 0.125),
  ])

  drawing = growth.drawing(thickness, Finish { smoothing_passes: 1 })
  expect places(drawing.nodes) == [(0.0, 0.0), (0.0, 0.5), (0.0, 2.0), (-1.0, 2.0), (1.0, 2.0)]
}

test "smoothing can bring a node to a point that the growth hasn't reached" {
  var growth = grown_in_turn([point(0.0, 2.0)])
  growth.add_points([point(0.0, 0.5)])
  expect growth.reached_by(1) is none
  drawing = growth.drawing(thickness, Finish { smoothing_passes: 1 })
  expect drawing.reached_by == [2, 1] and drawing.unreached.is_empty()
}

test "a bad number of passes is refused by name" {
  finish = Finish { smoothing_passes: each(17, -1, Int.max_value()) }
  expect two_twigs().drawing(thickness, finish) fails BadFinish.smoothing_passes
  expect "{BadFinish.smoothing_passes}" == "smoothing_passes has to be from 0 to 16"
}

test "with no roots there's nothing to draw, and every point is listed" {
  var growth = Growth([], short_reach)
  growth.add_points([point(1.0, 1.0)])
  growth.grow()
  finish = Finish { cut_dead_ends: true, shortest_twig: 2.0, smoothing_passes: 16 }
  drawing = growth.drawing(thickness, finish)
  expect drawing.nodes.is_empty() and drawing.strokes.is_empty()
  expect reasons(drawing.unreached) == [(0, :unseen)]
}
