import ./tests/helpers { origin, reasons }

const unit = Settings { step: 1.0, reach: 0.5 }
const thin = Thickness { tip_radius: 0.1 }

// Adds all the points together, and then grows.
fn grown_at_once(
  roots: [Point],
  points: [Point],
  settings: Settings = unit,
  obstacles: [Obstacle] = [],
) -> Growth {
  var growth = Growth(roots, settings, obstacles)
  growth.add_points(points)
  growth.grow()
  growth
}

fn Growth.positions(self) -> List<Point> { @nodes(thin).map(node => node.position) }

test "a branch grows straight to a lone point, a step in each round" {
  growth = grown_at_once([origin], [point(0.0, 0.0, 3.0)])
  expect growth.positions() == [0.0, 1.0, 2.0, 3.0].map(z => point(0.0, 0.0, z))
  expect growth.nodes(thin).map(node => node.round) == [0, 1, 2, 3]
  expect growth.rounds == 3 and growth.reached_by(0) == 3 and growth.unreached().is_empty()
}

test "two points share a trunk, and then it forks" {
  growth = grown_at_once([origin], [point(-5.0, 20.0), point(5.0, 20.0)])
  nodes = growth.nodes(thin)
  expect nodes[10].position == point(0.0, 10.0) and nodes[10].tips == 2
  expect nodes[0].radius.is_near(0.1 * F64(2.0).sqrt(), 1e-15)
  expect growth.unreached().is_empty()
}

test "points whose pulls cancel are all reached, with no wasted nodes" {
  growth = grown_at_once([origin], [point(-3.0, 0.0), point(3.0, 0.0)])
  expect growth.unreached().is_empty() and growth.nodes(thin).size == 7
}

test "a point pulls on the nearest root, and on the older of two that tie" {
  growth = grown_at_once([origin, point(10.0, 0.0)], [point(8.0, 0.0), point(5.0, 30.0)])
  nodes = growth.nodes(thin)
  expect (nodes[2].root, nodes[3].root) == (0, 1)
  expect nodes[3].position == point(9.0, 0.0)
}

test "a point that's already in reach causes no growth" {
  growth = grown_at_once([origin], [origin, point(0.5, 0.0)])
  expect growth.rounds == 0 and growth.reached_by(0) == 0 and growth.reached_by(1) == 0
}

test "with no roots every point is listed, and with no points nothing grows" {
  expect reasons(grown_at_once([], [origin, origin]).unreached()) == [(0, :unseen), (1, :unseen)]
  expect grown_at_once([origin], []).positions() == [origin]
}

test "a point that's out of sight is listed, until later points lead a branch to it" {
  var growth = grown_at_once([origin], [point(8.0, 0.0)], Settings { ..unit, sight: 4.0 })
  expect growth.unreached() == [Unreached { index: 0, position: point(8.0, 0.0), reason: :unseen }]
  growth.add_points([point(4.0, 0.0)])
  expect reasons(growth.unreached()) == [(0, :unseen), (1, :pulling)]
  growth.grow()
  expect growth.reached_by(0) == 8 and growth.reached_by(1) == 4
}

test "a later point can make an old node sprout" {
  var growth = grown_at_once([origin], [point(0.0, 6.0)])
  growth.add_points([point(1.0, 2.0)])
  growth.grow()
  newest = growth.nodes(thin)[7]
  expect newest.parent == 2 and newest.round == 7 and growth.nodes(thin)[0].tips == 2
}

test "growth that's stalled by rounding stops, and lists its point" {
  var growth = grown_at_once([point(1e20, 0.0)], [point(2e20, 0.0)])
  expect reasons(growth.unreached()) == [(0, :pulling)]
  expect not growth.grow_round() and growth.nodes(thin).size == 1
}

test "a point is listed if its line of sight only just clears a wall, and a step along it doesn't" {
  post = Obstacle.rod(point(107.0, 103.0), point(107.0, 95.0), 0.0)
  var growth =
    grown_at_once([point(100.0, 100.0)], [point(114.0, 106.00000000000308)], obstacles: [post])
  expect reasons(growth.unreached()) == [(0, :pulling)] and not growth.grow_round()
}

test "growth works at the smallest and the largest scale" {
  scale = each(1e-50, 1e48)
  points = [point(-5.0, 20.0) * scale, point(5.0, 20.0, 7.0) * scale]
  growth = grown_at_once([origin], points, Settings { step: scale, reach: scale })
  expect growth.unreached().is_empty()
}

test "a bad coordinate is refused, and its batch with it" {
  bad = each(F64.nan(), F64.infinity(), -1e51)
  position = each(point(bad, 0.0), point(0.0, bad), point(0.0, 0.0, bad))
  expect Growth([origin, position], unit) fails BadInput.root_out_of_range(1)
  var growth = Growth([origin], unit)
  expect growth.add_points([origin, position]) fails :point_out_of_range(1)
  expect growth.point_count() == 0
}

test "a bad setting is refused" {
  bad = each(0.0, -1.0, F64.nan(), F64.infinity(), 1e-51)
  expect Growth([], Settings { ..unit, step: bad }) fails BadSetting.step
  expect Growth([], Settings { ..unit, reach: bad }) fails BadSetting.reach
  expect Growth([], Settings { ..unit, sight: each(0.4, F64.nan()) }) fails BadSetting.sight
}

const wall = Obstacle.rod(point(-4.0, 5.0), point(4.0, 5.0), 0.0)

test "a point behind a wall is listed, until later points lead a branch around the wall" {
  var growth = grown_at_once([origin], [point(0.0, 10.0)], obstacles: [wall])
  expect reasons(growth.unreached()) == [(0, :unseen)] and growth.rounds == 0
  growth.add_points([point(8.0, 6.0)])
  growth.grow()
  expect growth.unreached().is_empty()
}

test "a point pulls on a far root that it can see, and not on a near one that it can't" {
  growth = grown_at_once([origin, point(0.0, 30.0)], [point(0.0, 6.0)], obstacles: [wall])
  expect growth.nodes(thin)[2..].all(node => node.root == 1) and growth.unreached().is_empty()
}

test "a point isn't reached through a wall" {
  growth = grown_at_once([point(0.0, 4.9)], [point(0.0, 5.1)], obstacles: [wall])
  expect reasons(growth.unreached()) == [(0, :unseen)]
}

test "a hidden node doesn't hide another whose line of sight just clears the same wall" {
  slanted = Obstacle.rod(origin, point(4.0, 4.0), 0.0)
  grazing = point(-1.0 - 6e-14, 1.0)
  hidden = point(1.0, 2.0)
  (points, settings) = ([point(3.0, -3.0)], Settings { step: 1.0, reach: 6.0 })
  expect grown_at_once([grazing], points, settings, [slanted]).reached_by(0) == 0
  expect grown_at_once([grazing, hidden], points, settings, [slanted]).reached_by(0) == 0
}

fn on_slope(x: F64, y: F64) -> Point { point(x, y, 50_000.0 + 0.3 * x + 0.1 * y) }

test "a triangle doesn't hide a point that's in front of it, on the same slope" {
  triangle = Obstacle.triangle(on_slope(0.0, 0.0), on_slope(8.0, 0.0), on_slope(0.0, 8.0))
  target = on_slope(each(5.0, 6.0, 7.0), each(5.0, 6.0, 7.0))
  growth = grown_at_once([on_slope(8.0, 8.0)], [target], obstacles: [triangle])
  expect reasons(growth.unreached()) == []
}

// Turns a position so that it follows none of the axes.
fn askew(x: F64, y: F64, z: F64) -> Point {
  (point(2.0, 3.0, 6.0) * x + point(3.0, -6.0, 2.0) * y + point(6.0, 2.0, -3.0) * z) / 7.0
}

test "a point just above a very thin triangle isn't in it" {
  sliver = Obstacle.triangle(askew(-1.0, 0.0, 0.0), askew(1.0, -1e-8, 0.0), askew(1.0, 1e-8, 0.0))
  growth = grown_at_once([], [askew(0.0, 0.0, 1e-10)], obstacles: [sliver])
  expect reasons(growth.unreached()) == [(0, :unseen)]
}

test "a point is seen along a wire that's just below the line of sight" {
  slant = each(1e-9, 3e-9, 1e-8, 3e-8)
  wire = Obstacle.rod(askew(-1.0, -slant, 0.0), askew(1.0, slant, 0.0), 0.0)
  growth = grown_at_once([askew(-1.0, 0.0, 1e-10)], [askew(1.0, 0.0, 1e-10)], obstacles: [wire])
  expect reasons(growth.unreached()) == []
}

test "a point in an obstacle is listed as that" {
  growth = grown_at_once([origin], [point(0.0, 9.0), point(1.0, 5.0)], obstacles: [
    wall,
    :ball(point(0.0, 9.5), 1.0),
  ])
  expect reasons(growth.unreached()) == [(0, :in_obstacle), (1, :in_obstacle)]
}

test "an outline keeps branches in, even at its corners" {
  walls = outline([point(-5.0, 0.0), point(0.0, 5.0), point(5.0, 0.0), point(0.0, -5.0)])
  growth =
    grown_at_once([origin], [point(0.0, 9.0), point(-9.0, -9.0), point(0.0, 4.0)], obstacles: walls)
  expect reasons(growth.unreached()) == [(0, :unseen), (1, :unseen)]
  expect outline([]).is_empty()
}

test "a root in an obstacle is refused" {
  expect Growth([origin, point(4.0, 5.0)], unit, [wall]) fails BadInput.root_in_obstacle(1)
}

test "a bad obstacle is refused" {
  far = point(F64.nan(), 0.0)
  bad: Obstacle = each(
    Obstacle.ball(far, 1.0),
    Obstacle.ball(origin, -1.0),
    Obstacle.rod(origin, far, 1.0),
    Obstacle.rod(origin, origin, F64.infinity()),
    Obstacle.box(far, origin),
    Obstacle.triangle(origin, origin, far),
  )

  expect Growth([], unit, [wall, bad]) fails BadInput.bad_obstacle(1)
  var growth = Growth([], unit, [wall])
  expect growth.add_obstacles([wall, bad]) fails :bad_obstacle(1)
}

test "a refusal says what was wrong, and where" {
  expect "{BadInput.root_in_obstacle(2)}" == "root 2 is inside an obstacle or touches one"
  expect "{BadInput.root_out_of_range(3)}".starts_with("root 3 has a coordinate")
  expect "{BadInput.point_out_of_range(4)}".starts_with("point 4 has a coordinate")
  expect "{BadInput.bad_obstacle(5)}".starts_with("obstacle 5 has a negative radius")
  expect "{BadInput.obstacle_on_branch(6)}".starts_with("obstacle 6 touches a root, or a branch")
  expect "{BadSetting.step}" == "step has to be from 1e-50 to 1e+50"
  expect "{BadSetting.reach}".starts_with("reach has to be")
  expect "{BadSetting.sight}" == "sight has to be at least as long as reach"
}
