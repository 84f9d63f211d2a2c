// Obstacles that should make no difference: by when they come, or by coming at all.

import branches { Finish, Growth, Obstacle, Point, Thickness, point }
import random
import ./worlds { Batch, random_finish, random_world }

const thickness = Thickness { tip_radius: 1.0 }

fn play(edit growth: Growth, batch: Batch) {
  growth.add_points(batch.points)
  for _ in 0..batch.rounds { _ = growth.grow_round() }
}

// Every number has to be exactly the same.
fn expect_same(a: Growth, b: Growth, finish: Finish) {
  expect a.rounds == b.rounds and a.nodes(thickness) == b.nodes(thickness)
  expect a.point_count() == b.point_count() and a.unreached() == b.unreached()
  for index in 0..a.point_count() { expect a.reached_by(index) == b.reached_by(index) }
  expect a.drawing(thickness, finish) == b.drawing(thickness, finish)
}

test "obstacles added before any round give what they would have at the start, in any batches" (
  seed: u32,
  is_flat: Bool,
  is_after_points: Bool,
) {
  world = random_world(seed, is_flat)
  var rng = random.new(seed), left = copy world.obstacles
  var at_start = Growth(world.roots, world.settings, world.obstacles)
  var later = Growth(world.roots, world.settings, left.split_off(rng.below(left.size + 1)))
  if is_after_points {
    at_start.add_points(world.batches[0].points)
    later.add_points(world.batches[0].points)
  }

  rng.shuffle(edit left)
  while not left.is_empty() {
    later.add_obstacles(left.split_off(rng.below(left.size + 1)))
  }

  for batch in world.batches {
    expect_same(at_start, later, random_finish(seed))
    play(edit at_start, batch)
    play(edit later, batch)
  }

  at_start.grow()
  later.grow()
  expect_same(at_start, later, random_finish(seed))
}

// One of each kind of obstacle, well outside a random world.
fn far_from_everything(at: Point) -> List<Obstacle> {
  [
    :ball(at, 9.0),
    :rod(at, at * 2.0, 1.0),
    :box(at, at * 3.0),
    :triangle(at, at * 2.0, at + point(0.0, 5.0, 5.0)),
  ]
}

test "a batch that's refused, empty or far away changes no answer, then or later" (
  seed: u32,
  is_flat: Bool,
) {
  world = random_world(seed, is_flat)
  var left_alone = Growth(world.roots, world.settings, world.obstacles)
  var disturbed = Growth(world.roots, world.settings, world.obstacles)
  for batch in world.batches {
    play(edit left_alone, batch)
    play(edit disturbed, batch)

    // These would cover the latest points, if their batch were taken.
    covers = batch.points.map(target => Obstacle.ball(target, 0.01))
    bad = Obstacle.ball(point(9.0, 9.0), -1.0)
    expect disturbed.add_obstacles(covers + [bad]) fails :bad_obstacle(at) and at == covers.size
    if disturbed.nodes(thickness).last() is some(newest) {
      on_branch = Obstacle.ball(newest.position, 0.0)
      expect disturbed.add_obstacles(covers + [on_branch]) fails :obstacle_on_branch(_)
    }

    disturbed.add_obstacles([])
    disturbed.add_obstacles(far_from_everything(point(100.0, 50.0)))
    disturbed.add_obstacles(far_from_everything(point(-1e49, 1e49)))
    expect_same(left_alone, disturbed, random_finish(seed))
  }

  left_alone.grow()
  disturbed.grow()
  expect_same(left_alone, disturbed, random_finish(seed))
}
