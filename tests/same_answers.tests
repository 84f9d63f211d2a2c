// Obstacles that should make no difference: by when they come, or by coming at all.

import branches { Finish, Growth, Obstacle, Point, point }
import random
import ./helpers { thickness }
import ./worlds { Game, World, random_finish, random_world }

// Every number has to be exactly the same.
fn expect_same(a: Growth, b: Growth, finish: Finish) {
  expect a.rounds == b.rounds and a.nodes(thickness) == b.nodes(thickness)
  expect a.point_count() == b.point_count() and a.unreached() == b.unreached()
  for index in 0..a.point_count() { expect a.reached_by(index) == b.reached_by(index) }
  expect a.drawing(thickness, finish) == b.drawing(thickness, finish)
}

test "obstacles added before any round give what they would have at the start, in any batches" (
  seed: u32,
  is_flat: Bool,
  is_after_points: Bool,
) {
  world = random_world(seed, is_flat)
  var rng = random.new(seed), left = copy world.obstacles
  var at_start = Game(world)
  var later = Game(World { ..world, obstacles: left.split_off(rng.below(left.size + 1)) })
  if is_after_points {
    at_start.growth.add_points(world.batches[0].points)
    later.growth.add_points(world.batches[0].points)
  }

  rng.shuffle(edit left)
  while not left.is_empty() {
    later.growth.add_obstacles(left.split_off(rng.below(left.size + 1)))
  }

  for batch in world.batches {
    expect_same(at_start.growth, later.growth, random_finish(seed))
    at_start.play(batch)
    later.play(batch)
  }

  at_start.growth.grow()
  later.growth.grow()
  expect_same(at_start.growth, later.growth, random_finish(seed))
}

// One of each kind of obstacle, well outside a random world.
fn far_from_everything(at: Point) -> List<Obstacle> {
  [
    :ball(at, 9.0),
    :rod(at, at * 2.0, 1.0),
    :box(at, at * 3.0),
    :triangle(at, at * 2.0, at + point(0.0, 5.0, 5.0)),
  ]
}

test "a batch that's refused, empty or far away changes no answer, then or later" (
  seed: u32,
  is_flat: Bool,
) {
  world = random_world(seed, is_flat)
  var left_alone = Game(world)
  var disturbed = Game(world)
  for batch in world.batches {
    left_alone.play(batch)
    disturbed.play(batch)

    // These would cover the latest points, if their batch were taken.
    covers = batch.points.map(target => Obstacle.ball(target, 0.01))
    bad = Obstacle.ball(point(9.0, 9.0), -1.0)
    expect disturbed.growth.add_obstacles(covers + [bad]) fails :bad_obstacle(at)
      and at == covers.size
    if disturbed.growth.nodes(thickness).last() is some(newest) {
      on_branch = Obstacle.ball(newest.position, 0.0)
      expect disturbed.growth.add_obstacles(covers + [on_branch]) fails :obstacle_on_branch(_)
    }

    disturbed.growth.add_obstacles([])
    disturbed.growth.add_obstacles(far_from_everything(point(100.0, 50.0)))
    disturbed.growth.add_obstacles(far_from_everything(point(-1e49, 1e49)))
    expect_same(left_alone.growth, disturbed.growth, random_finish(seed))
  }

  left_alone.growth.grow()
  disturbed.growth.grow()
  expect_same(left_alone.growth, disturbed.growth, random_finish(seed))
}
