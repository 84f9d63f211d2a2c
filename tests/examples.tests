// Small growths that each use several features together.

import branches { BadFinish, Finish, Growth, Obstacle, point }
import ./helpers { long_reach, origin, paths, reasons, short_reach, thickness, two_twigs }

test "a drawing can be pruned and smoothed while a branch is still on its way" {
  var growth = two_twigs()
  growth.add_points([point(0.0, -5.0)])
  expect growth.grow_round() and growth.grow_round() and growth.nodes(thickness).size == 11

  finish = Finish { cut_dead_ends: true, shortest_twig: 1.5, smoothing_passes: 1 }
  drawing = growth.drawing(thickness, finish)
  trunk = [0.0, 0.5, 1.5, 2.5, 4.0].map(y => point(0.0, y))
  side = [-0.5, -1.5, -3.0].map(x => point(x, 1.0))
  expect drawing.nodes.map(node => node.position) == trunk + side
  expect paths(drawing) == [[0, 1, 2, 3, 4], [1, 5, 6, 7]]
  expect drawing.reached_by == [4, none, 7, none]
  expect reasons(drawing.unreached) == [(1, :trimmed), (3, :pulling)]
}

test "of two roots at one place, the older grows and the other is a stroke by itself" {
  var growth = Growth([origin, origin], short_reach)
  growth.add_points([point(0.0, 2.0)])
  growth.grow()
  nodes = growth.nodes(thickness)
  expect nodes.map(node => node.root) == [0, 1, 0, 0] and nodes[0].tips == nodes[1].tips == 1

  drawing = growth.drawing(thickness, Finish { cut_dead_ends: true })
  expect paths(drawing) == [[0, 2, 3], [1]]
}

test "a wall only stops what's at its own height" {
  var growth = Growth([point(0.0, 0.0, 7.0)], short_reach, [
    :rod(point(-1.0, 2.0, 7.0), point(1.0, 2.0, 7.0), 0.0),
    :rod(point(2.0, -1.0), point(2.0, 1.0), 0.0),
  ])

  growth.add_points([point(0.0, 3.0, 7.0), point(3.0, 0.0, 7.0)])
  growth.grow()
  expect growth.nodes(thickness).map(node => node.position)
    == [0.0, 1.0, 2.0, 3.0].map(x => point(x, 0.0, 7.0))
  expect growth.reached_by(1) == 3

  // Its line to the last node touches the end of the first wall.
  expect reasons(growth.unreached()) == [(0, :unseen)]
}

test "a point stays in its obstacle when a node is in reach, and another obstacle comes" {
  var growth = Growth([origin], short_reach, [Obstacle.ball(point(0.25, 2.0), 0.125)])
  growth.add_points([point(0.25, 2.0), point(0.0, 4.0)])
  growth.grow()
  growth.add_obstacles([:ball(point(9.0, 9.0), 1.0)])
  expect not growth.grow_round()
  expect growth.nodes(thickness).map(node => node.position)
    == [0.0, 1.0, 2.0, 3.0, 4.0].map(y => point(0.0, y))
  expect reasons(growth.unreached()) == [(0, :in_obstacle)]
  expect growth.drawing(thickness).unreached == growth.unreached()
}

test "a reached point that's hidden from its node is reached by the older of two that tie" {
  roots = [origin, point(0.5, 0.75), point(0.5, -0.75)]
  var growth = Growth(roots, long_reach)
  growth.add_points([point(0.5, 0.0)])
  expect growth.reached_by(0) == 0
  growth.add_obstacles([:rod(point(0.25, -0.125), point(0.25, 0.125), 0.0)])
  expect growth.reached_by(0) == 1 and not growth.grow_round()
}

test "a batch of points that's refused uses up no numbers" {
  var growth = Growth([origin], short_reach)
  growth.add_points([point(0.0, 1.0)])
  expect growth.add_points([point(5.0, 5.0), point(F64.nan(), 0.0)]) fails :point_out_of_range(1)
  growth.add_points([point(-2.0, 0.0)])
  growth.grow()
  expect growth.point_count() == 2
  expect growth.reached_by(1) is some(node)
    and growth.nodes(thickness)[node].position == point(-2.0, 0.0)
}

test "if two options are bad, the failure names the shortest twig" {
  finish = Finish { shortest_twig: -1.0, smoothing_passes: 17 }
  expect Growth([origin], short_reach).drawing(thickness, finish) fails BadFinish.shortest_twig
}
