// Adds frames of 1,000 large discs around a growth of 100,000 points, and times that.

import branches { Growth, Obstacle, Point, Settings, point }
import math { tau }
import random
import ./helpers/answers { have_same_answers }
import ./helpers/checks { check }
import ./helpers/space { scatter }
import ./helpers/timing { Timing, check_time, time }

// The discs are evenly spaced, and each has its edge this far from the middle.
fn frame(middle: Point, inner: F64, radii: [F64]) -> List<Obstacle> {
  List.filled_by(1000, at => {
    angle = tau * F64(at) / 1000.0
    radius = radii[at % radii.size]
    Obstacle.ball(middle + point(angle.cos(), angle.sin()) * (inner + radius), radius)
  })
}

fn check_frames(middle: Point, frames: [(Str, List<Obstacle>)]) {
  var rng = random.new(1)
  square = scatter(edit rng, 130_000, point(-356.0, -356.0), point(356.0, 356.0))
  points = square.filter(p => p.length() <= 356.0).first_items(100_000).map(p => middle + p)
  var growth = Growth([middle], Settings { step: 1.0, reach: 1.0, sight: 10.0 })
  growing = time(() => {
    growth.add_points(points)
    growth.grow()
  })

  for (name, discs) in frames {
    check_time("adding {name} takes no longer than growing", () => {
      var framed = copy growth
      took = time(() => framed.add_obstacles(discs))
      check(have_same_answers(framed, growth), "adding {name} changes no answer")
      Timing { took, allowed: growing }
    })
  }
}

fn main() {
  origin = point(0.0, 0.0)
  check_frames(origin, [
    ("discs of radius 2,000", frame(origin, 360.0, [2000.0])),
    ("discs of radius 200", frame(origin, 358.0, [200.0])),
    ("discs of radius 1,000,000", frame(origin, 358.0, [1e6])),
  ])

  var rng = random.new(2)
  on_a_map = point(500_000.0, 4_000_000.0)
  mixed = List.filled_by(1000, _ => F64(10.0).pow(6.0 * rng.float()))
  check_frames(on_a_map, [
    ("discs of mixed sizes", frame(on_a_map, 358.0, mixed)),
    ("copies of one disc", List.filled(1000, frame(on_a_map, 358.0, [5000.0])[125])),
  ])
}
