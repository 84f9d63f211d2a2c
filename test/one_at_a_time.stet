// Adds 20,000 obstacles, one to a call, and times that and the growing among them afterward.

import branches { Growth, Obstacle, Point, Settings, point }
import random { Rng }
import ./helpers/answers { have_same_answers }
import ./helpers/checks { check }
import ./helpers/space { scatter }
import ./helpers/timing { Timing, check_time, time }

const settings = Settings { step: 1.0, reach: 1.0, sight: 10.0 }

fn check_singly(name: Str, obstacles: [Obstacle]) {
  empty = Growth([point(498.0, 0.0)], settings)
  var singly = copy empty
  check_time("adding {name} takes a second at most", () => {
    singly = copy empty
    took = time(() => {
      for obstacle in obstacles { singly.add_obstacles([obstacle]) }
    })

    Timing { took, allowed: 1s }
  })

  var at_once = copy empty
  at_once.add_obstacles(obstacles)
  var rng = random.new(2)
  points = scatter(edit rng, 40_000, point(500.0, -200.0), point(900.0, 200.0))
  check_time("growing among {name} takes at most twice as long as after one batch", () => {
    var a = copy singly, b = copy at_once
    took = time(() => {
      a.add_points(points)
      a.grow()
    })

    usual = time(() => {
      b.add_points(points)
      b.grow()
    })

    check(have_same_answers(a, b), "{name} give what they do in one batch")
    Timing { took, allowed: usual * 2 }
  })
}

// With no limit on sight, points are slow to look through so many discs, so there are only a few.
fn check_from_afar(discs: [Obstacle]) {
  var singly = Growth([point(0.0, 0.0)], Settings { step: 1.0, reach: 1.0 }), at_once = copy singly
  for disc in discs { singly.add_obstacles([disc]) }
  at_once.add_obstacles(discs)
  var rng = random.new(3)
  points = scatter(edit rng, 100, point(480.0, -50.0), point(580.0, 50.0))
  singly.add_points(points)
  at_once.add_points(points)
  singly.grow()
  at_once.grow()
  check(
    have_same_answers(singly, at_once),
    "discs that are seen from afar give what they do in one batch",
  )
}

fn small_shape(edit rng: Rng, at: Point) -> Obstacle {
  near = scatter(edit rng, 2, at, at + point(1.0, 1.0))
  match rng.below(4) {
    0 => :ball(at, 0.5)
    1 => :rod(at, near[0], 0.1)
    2 => :box(at, near[0])
    else => :triangle(at, near[0], near[1])
  }
}

fn main() {
  var rng = random.new(1)
  centers = scatter(edit rng, 20_000, point(500.0, -500.0), point(1500.0, 500.0))
  discs = centers.map(center => Obstacle.ball(center, 0.5))
  check_singly("scattered discs", discs)
  check_from_afar(discs)

  // A model's pieces usually come in order, which unbalances a search tree that's only added to.
  check_singly(
    "discs in a sweep",
    centers.sorted_by(center => center.x).map(center => Obstacle.ball(center, 0.5)),
  )
  check_singly(
    "shapes from the middle out",
    centers
      .sorted_by(center => (center - point(650.0, 0.0)).length())
      .map(center => small_shape(edit rng, center)),
  )
  check_singly("copies of one disc", centers.map(_ => Obstacle.ball(point(900.0, 0.0), 5.0)))
}
