// Hides 40,000 points from a growth of 40,000 behind one wall, with no limit on sight, and times
// that.

import branches { Growth, Obstacle, Point, Settings, point }
import random { Rng }
import ./timing { Timing, check, check_time, have_same_answers, scatter, time }

const origin = point(0.0, 0.0)
const settings = Settings { step: 1.0, reach: 1.0 }

fn check_walls(near: [Point], far: [Point], walls: [(Str, Obstacle)]) {
  var open = Growth([origin], settings)
  growing = time(() => {
    open.add_points(near)
    open.grow()
  })

  open.add_points(far)
  for (name, wall) in walls {
    var later = copy open
    check_time("adding {name} takes at most five times as long as growing", () => {
      later = copy open
      Timing { took: time(() => later.add_obstacles([wall])), allowed: growing * 5 }
    })

    listed = later.unreached()
    check(listed.map(missed => missed.position) == far, "just the points behind {name} are listed")
    check(listed.all(missed => missed.reason == :unseen), "they're all unseen")
    check_time("giving {name} first is as quick", () => {
      var first = Growth([origin], settings, [wall])
      took = time(() => {
        first.add_points(near)
        first.add_points(far)
        first.grow()
      })

      check(have_same_answers(first, later), "giving {name} first has the same answer")
      Timing { took, allowed: growing + growing * 5 }
    })
  }
}

// A turn about y and then about z, which leaves nothing square to the axes.
fn turned(p: Point, tilt: F64) -> Point {
  x = p.x * tilt.cos() + p.z * tilt.sin()
  point(0.8 * x - 0.6 * p.y, 0.6 * x + 0.8 * p.y, p.z * tilt.cos() - p.x * tilt.sin())
}

fn check_flat(edit rng: Rng) {
  near = scatter(edit rng, 40_000, point(-200.0, -200.0), point(200.0, 200.0))
  far = scatter(edit rng, 40_000, point(230.0, -200.0), point(630.0, 200.0))
  (a, b) = (point(215.0, -1000.0), point(215.0, 1000.0))
  check_walls(near, far, [
    ("a wall", :rod(a, b, 0.0)),
    ("a flat box", :box(point(210.0, -205.0), point(220.0, 205.0))),
  ])

  check_walls(near.map(p => turned(p, 0.0)), far.map(p => turned(p, 0.0)), [
    ("a thick, slanted wall", :rod(turned(a, 0.0), turned(b, 0.0), 5.0)),
    ("a flat triangle", :triangle(turned(a, 0.0), turned(b, 0.0), turned(point(225.0, 0.0), 0.0))),
  ])

  check_walls(near, far.map(p => p + point(2000.0, 0.0)), [
    ("a disc", :ball(point(1215.0, 0.0), 1000.0)),
  ])
}

fn check_solid(edit rng: Rng) {
  near = scatter(edit rng, 40_000, point(-34.0, -34.0, -34.0), point(34.0, 34.0, 34.0))
  far = near.map(p => turned(p, 0.5) + turned(point(500.0, 0.0), 0.5))
  corners = [
    point(99.0, -900.0, -300.0),
    point(99.0, 900.0, -300.0),
    point(99.0, 0.0, 900.0),
    point(260.0, -900.0),
    point(260.0, 900.0),
  ].map(p => turned(p, 0.5))
  check_walls(near, far, [
    ("a leaning triangle", :triangle(corners[0], corners[1], corners[2])),
    ("a leaning pillar", :rod(corners[3], corners[4], 190.0)),
    ("a ball", :ball(corners[3].mix(corners[4], 0.5), 190.0)),
    ("a box", :box(point(50.0, -900.0, -900.0), point(51.0, 900.0, 900.0))),
  ])
}

fn main() {
  var rng = random.new(1)
  check_flat(edit rng)
  check_solid(edit rng)
}
