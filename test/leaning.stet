// Grows toward points around a mesh of long, thin triangles, upright and then leaning.

import branches { Growth, Obstacle, Point, Settings, point }
import math { pi, tau }
import random
import ./helpers/checks { check }
import ./helpers/space { Lean, scatter }
import ./helpers/timing { Timing, check_time, time }

fn rim(lean: Lean, side: Int, height: F64) -> Point {
  angle = tau * F64(side % 1000) / 1000.0
  lean.turn(point(15.0 * angle.cos(), 15.0 * angle.sin(), height))
}

// A closed column of radius 15 and length 100. It has 1,000 sides, and each end is a fan.
fn column(lean: Lean) -> List<Obstacle> {
  var faces = List<Obstacle>()
  for side in 0..1000 {
    (a, b) = (rim(lean, side, -50.0), rim(lean, side + 1, -50.0))
    (c, d) = (rim(lean, side, 50.0), rim(lean, side + 1, 50.0))
    (bottom, top) = (lean.turn(point(0.0, 0.0, -50.0)), lean.turn(point(0.0, 0.0, 50.0)))
    faces.extend([
      :triangle(a, b, d),
      :triangle(a, d, c),
      :triangle(bottom, a, b),
      :triangle(top, c, d),
    ])
  }

  faces
}

fn time_column(lean: Lean, count: Size) -> Duration {
  var rng = random.new(1)
  points = scatter(edit rng, count, point(-46.0, -46.0, -46.0), point(46.0, 46.0, 46.0))
  var growth =
    Growth([point(0.0, -45.0)], Settings { step: 1.0, reach: 1.0, sight: 10.0 }, column(lean))
  took = time(() => {
    growth.add_points(points)
    growth.grow()
  })

  axis = lean.turn(point(0.0, 0.0, 1.0))
  for index, p in points {
    // The sides are flat, so they're up to 0.0001 inside the circle.
    is_inside = axis.dot(p).abs() < 50.0 and axis.cross(p).length() < 14.9999
    check(not is_inside or growth.reached_by(index) is none, "no point in the column is reached")
  }

  check(growth.unreached().size < count / 10, "the points outside are reached")
  took
}

// A flat drawing of 2,000 walls that are 200 long and 0.01 apart, turned about z.
fn time_hatching(swing: F64) -> Duration {
  lean = Lean { swing }
  walls = List.filled_by(2000, at => {
    y = 10.0 + 0.01 * F64(at)
    Obstacle.rod(lean.turn(point(-100.0, y)), lean.turn(point(100.0, y)), 0.0)
  })

  var rng = random.new(1)
  var growth = Growth([point(0.0, 0.0)], Settings { step: 1.0, reach: 1.0, sight: 10.0 }, walls)
  points = scatter(edit rng, 25_000, point(-150.0, -150.0), point(150.0, 150.0))
  time(() => {
    growth.add_points(points.map(p => lean.turn(p)))
    growth.grow()
  })
}

fn main() {
  upright = time_column(Lean { tilt: 0.0 }, 100_000)
  check_time("leaning by 45 degrees takes at most five times as long", () => {
    Timing { took: time_column(Lean { tilt: pi / 4.0 }, 100_000), allowed: upright * 5 }
  })

  // The first of these is as far from every axis as it can be.
  var rng = random.new(2)
  leans = [Lean { tilt: -0.955, swing: pi / 4.0 }]
    + List.filled_by(4, _ => Lean { tilt: pi * rng.float(), swing: tau * rng.float() })
  fewer = time_column(Lean { tilt: 0.0 }, 25_000)
  for lean in leans {
    check_time("{lean} takes at most five times as long", () => {
      Timing { took: time_column(lean, 25_000), allowed: fewer * 5 }
    })
  }

  level = time_hatching(0.0)
  check_time("slanted walls take at most five times as long as level ones", () => {
    Timing { took: time_hatching(0.7), allowed: level * 5 }
  })
}
