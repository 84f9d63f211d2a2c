// Adds 20,000 obstacles, one to a call, and times that and the growing among them afterward.

import branches { Growth, Obstacle, Settings, point }
import random
import ./timing { Timing, check, check_time, have_same_answers, scatter, time }

const settings = Settings { step: 1.0, reach: 1.0 }

fn check_singly(name: Str, obstacles: [Obstacle]) {
  empty = Growth([point(0.0, 0.0)], settings)
  var singly = copy empty
  check_time("adding {name} takes a second at most", () => {
    singly = copy empty
    took = time(() => {
      for obstacle in obstacles { singly.add_obstacles([obstacle]) }
    })

    Timing { took, allowed: 1s }
  })

  var at_once = copy empty
  at_once.add_obstacles(obstacles)
  var rng = random.new(2)
  points = scatter(edit rng, 20_000, point(500.0, -150.0), point(800.0, 150.0))
  check_time("growing among {name} takes at most twice as long as after one batch", () => {
    var a = copy singly, b = copy at_once
    took = time(() => {
      a.add_points(points)
      a.grow()
    })

    usual = time(() => {
      b.add_points(points)
      b.grow()
    })

    check(have_same_answers(a, b), "{name} give what they do in one batch")
    Timing { took, allowed: usual * 2 }
  })
}

fn main() {
  var rng = random.new(1)
  centers = scatter(edit rng, 20_000, point(500.0, -500.0), point(1500.0, 500.0))
  check_singly("scattered discs", centers.map(center => Obstacle.ball(center, 0.5)))
}
