// Small growths that are given obstacles after they've started.

import branches { Finish, Growth, Obstacle, Reason, point }
import ../test/helpers/answers { reachers }
import ./helpers { grown_in_turn, long_reach, origin, places, reasons, short_reach, thickness }

fn wall(x1: F64, y1: F64, x2: F64, y2: F64) -> Obstacle { :rod(point(x1, y1), point(x2, y2), 0.0) }

fn disc(x: F64, y: F64, radius: F64) -> Obstacle { :ball(point(x, y), radius) }

// A stem that has taken two steps of five toward its point.
fn on_its_way() -> Growth {
  var growth = Growth([origin], short_reach)
  growth.add_points([point(0.0, 5.0)])
  expect growth.grow_round() and growth.grow_round()
  growth
}

test "a new obstacle counts for points that are added later" {
  var growth = grown_in_turn([point(0.0, 2.0)])
  growth.add_obstacles([disc(3.0, 2.0, 1.0)])
  growth.add_points([point(3.0, 2.0), point(-2.0, 2.0)])
  growth.grow()
  expect places(growth.nodes(thickness))
    == [(0.0, 0.0), (0.0, 1.0), (0.0, 2.0), (-1.0, 2.0), (-2.0, 2.0)]
  expect reachers(growth) == [2, none, 4] and reasons(growth.unreached()) == [(1, :in_obstacle)]
}

test "a point behind a new wall is unseen at once, until a branch comes around the wall" {
  var growth = on_its_way()
  growth.add_obstacles([wall(-1.0, 3.0, 1.0, 3.0)])
  expect reasons(growth.unreached()) == [(0, :unseen)]
  expect growth.nodes(thickness).size == 3 and growth.rounds == 2 and not growth.grow_round()

  growth.add_points([point(4.0, 2.0)])
  growth.grow()
  expect growth.nodes(thickness).size == 12 and reachers(growth) == [11, 8]
}

test "a listed point that a new obstacle covers or touches is in an obstacle at once" {
  var growth = on_its_way()
  growth.add_obstacles([each(disc(0.0, 5.0, 1.0), disc(0.0, 6.0, 1.0), wall(0.0, 5.0, 1.0, 5.0))])
  expect reasons(growth.unreached()) == [(0, :in_obstacle)]
  growth.grow()
  expect growth.nodes(thickness).size == 3
}

test "an unseen point can be covered too" {
  var growth = on_its_way()
  growth.add_obstacles([wall(-1.0, 3.0, 1.0, 3.0)])
  growth.add_obstacles([disc(0.0, 5.0, 1.0)])
  expect reasons(growth.unreached()) == [(0, :in_obstacle)]
}

test "a point that's hidden from its node pulls on the nearest that it still sees" {
  var growth = Growth([origin, point(5.0, 0.0)], short_reach)
  growth.add_points([point(2.0, 0.0)])
  growth.add_obstacles([wall(1.0, -1.0, 1.0, 1.0)])
  expect reasons(growth.unreached()) == [(0, :pulling)]
  growth.grow()
  expect places(growth.nodes(thickness))[2..] == [(4.0, 0.0), (3.0, 0.0), (2.0, 0.0)]
  expect growth.nodes(thickness)[2..].all(node => node.root == 1) and reachers(growth) == [4]
}

test "a point that's hidden from its node pulls on the older of two that tie" {
  // After one step the two are in separate runs of nodes, and after two they're in the same one.
  steps = each(1, 2)
  var growth = Growth([origin, point(2.0, 3.0), point(2.0, -3.0 - F64(steps))], short_reach)
  growth.add_points([point(2.0, -3.0)])
  growth.grow()
  growth.add_points([point(2.0, 0.0)])
  growth.add_obstacles([wall(1.0, -1.0, 1.0, 1.0)])
  expect growth.grow_round()
  expect places(growth.nodes(thickness))[2 + steps..] == [(2.0, -3.0), (2.0, 2.0)]
}

test "smoothing keeps clear of a new obstacle" {
  var growth = grown_in_turn([point(0.0, 2.0), point(2.0, 2.0)])
  growth.add_obstacles([disc(0.25, 1.75, 0.125)])
  drawing = growth.drawing(thickness, Finish { smoothing_passes: 1 })
  expect places(drawing.nodes) == [(0.0, 0.0), (0.0, 0.5), (0.0, 2.0), (0.5, 2.0), (2.0, 2.0)]
  expect drawing.reached_by == [2, 4]
}

test "a batch with a bad obstacle, or one on a branch, is refused whole" {
  var growth = on_its_way()
  across = wall(-1.0, 3.0, 1.0, 3.0)
  expect growth.add_obstacles([across, disc(9.0, 9.0, -1.0)]) fails :bad_obstacle(1)
  expect growth.add_obstacles([across, disc(0.0, 1.0, 0.5)]) fails :obstacle_on_branch(1)
  expect reasons(growth.unreached()) == [(0, :pulling)]
  growth.grow()
  expect growth.nodes(thickness).size == 6 and reachers(growth) == [5]
}

test "an obstacle is refused wherever it touches what has grown" {
  var growth = on_its_way()
  on_branch = each(
    wall(-1.0, 1.5, 1.0, 1.5),  // Between two nodes.
    disc(1.0, 0.5, 1.0),        // Just touching a segment.
    disc(0.0, 3.0, 1.0),        // Just touching the tip.
    disc(0.0, -1.0, 1.0),       // Just touching the root.
    Obstacle.box(point(-9.0, -9.0), point(9.0, 9.0)),
    Obstacle.triangle(point(-1.0, 0.5, -1.0), point(1.0, 0.5, -1.0), point(0.0, 0.5, 1.0)),
  )

  expect growth.add_obstacles([on_branch]) fails :obstacle_on_branch(0)
}

test "an obstacle on a bare root is named by its place in its own batch" {
  var growth = Growth([origin, point(5.0, 0.0)], short_reach, [disc(9.0, 9.0, 1.0)])
  batch = [disc(20.0, 0.0, 1.0), disc(30.0, 0.0, 1.0), disc(5.0, 0.0, 1.0)]
  expect growth.add_obstacles(batch) fails :obstacle_on_branch(2)
}

test "of several faults, a bad number is named first, and then what touches the oldest node" {
  var growth = on_its_way()
  (on_tip, on_root) = (disc(0.0, 2.0, 0.1), disc(0.0, 0.0, 0.1))
  expect growth.add_obstacles([on_root, disc(9.0, 9.0, -1.0)]) fails :bad_obstacle(1)
  expect growth.add_obstacles([on_tip, on_root, on_root]) fails :obstacle_on_branch(1)
}

test "a point that still sees the node that reached it keeps that node" {
  var growth = grown_in_turn([point(0.0, 3.0), point(0.0, 6.0)], long_reach)
  expect reachers(growth) == [2, 5] and places(growth.nodes(thickness))[3] == (0.0, 3.0)
  growth.add_obstacles([])
  growth.add_obstacles([disc(50.0, 50.0, 1.0)])
  expect growth.nodes(thickness).size == 6 and growth.rounds == 5 and reachers(growth) == [2, 5]

  growth.add_obstacles([disc(0.25, 2.5, 0.125)])
  expect reachers(growth) == [2, 5]
}

test "a reached point that's covered or walled off is listed again, and leaves a dead end" {
  var growth = grown_in_turn([point(0.0, 3.0)], long_reach)
  (obstacle, reason) =
    each((disc(0.0, 3.0, 0.5), Reason.in_obstacle), (wall(-1.0, 2.5, 1.0, 2.5), Reason.unseen))
  growth.add_obstacles([obstacle])
  expect reachers(growth) == [none] and reasons(growth.unreached()) == [(0, reason)]
  expect not growth.grow_round() and growth.nodes(thickness).size == 3

  drawing = growth.drawing(thickness, Finish { cut_dead_ends: true })
  expect drawing.nodes.size == 1 and reasons(drawing.unreached) == [(0, reason)]
}

test "a reached point that's hidden from its node is reached by another in reach" {
  var growth = grown_in_turn([point(0.0, 4.0), point(0.5, 2.25)], long_reach)
  expect reachers(growth) == [3, 2]
  growth.add_obstacles([disc(0.25, 2.125, 0.0625)])
  expect reachers(growth) == [3, 3] and not growth.grow_round()
}

test "a reached point that now sees only a far node pulls again, and is reached again" {
  var growth = Growth([origin, point(4.0, 0.0)], long_reach)
  growth.add_points([point(1.0, 0.0)])
  expect reachers(growth) == [0]
  growth.add_obstacles([wall(0.5, -1.0, 0.5, 1.0)])
  expect reachers(growth) == [none] and reasons(growth.unreached()) == [(0, :pulling)]
  growth.grow()
  expect places(growth.nodes(thickness))[2..] == [(3.0, 0.0), (2.0, 0.0)]
    and reachers(growth) == [3]
}
