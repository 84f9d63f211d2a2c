// Hides as many points as a growth has reached behind one wall, with no limit on sight, and times
// that.

import branches { Growth, Obstacle, Point, Settings, point }
import random { Rng }
import ./helpers/answers { have_same_answers }
import ./helpers/checks { check }
import ./helpers/space { Lean, scatter }
import ./helpers/timing { Timing, check_time, time }

const origin = point(0.0, 0.0)
const settings = Settings { step: 1.0, reach: 1.0 }

// With a wall given first, how many times as long the whole job may take as growing the near points
// alone. That's once for them, and five times for the hidden ones.
const usual_times = 6

// Boxes of nodes stick out past a slanted wall, so it takes several smaller ones to show that
// they're hidden.
const slanted_times = 10

// The turn about z that slants a wall, to run three across for every four along.
const swing = F64(3.0).atan2(4.0)

fn grown(points: [Point]) -> Growth {
  var growth = Growth([origin], settings)
  growth.add_points(points)
  growth.grow()
  growth
}

fn check_walls(near: [Point], far: [Point], walls: [(Str, Obstacle)], times: Int = usual_times) {
  var open = grown([])
  growing = time(() => open = grown(near))
  open.add_points(far)
  for (name, wall) in walls {
    var later = copy open
    check_time("adding {name} takes at most five times as long as growing", () => {
      later = copy open
      Timing { took: time(() => later.add_obstacles([wall])), allowed: growing * 5 }
    })

    listed = later.unreached()
    check(listed.map(missed => missed.position) == far, "just the points behind {name} are listed")
    check(listed.all(missed => missed.reason == :unseen), "they're all unseen")
    check_time("giving {name} first is as quick", () => {
      var first = Growth([origin], settings, [wall])
      took = time(() => {
        first.add_points(near)
        first.add_points(far)
        first.grow()
      })

      check(have_same_answers(first, later), "giving {name} first has the same answer")
      Timing { took, allowed: time(() => _ = grown(near)) * times }
    })
  }
}

fn check_long_wall(edit rng: Rng) {
  near = scatter(edit rng, 40_000, point(-200.0, -200.0), point(200.0, 200.0))
  far = scatter(edit rng, 40_000, point(230.0, -200.0), point(630.0, 200.0))
  check_walls(near, far, [("a wall", :rod(point(215.0, -1000.0), point(215.0, 1000.0), 0.0))])
}

fn check_flat(edit rng: Rng) {
  near = scatter(edit rng, 10_000, point(-100.0, -100.0), point(100.0, 100.0))
  far = scatter(edit rng, 10_000, point(2230.0, -100.0), point(2430.0, 100.0))
  check_walls(near, far, [
    ("a flat box", :box(point(110.0, -105.0), point(120.0, 105.0))),
    ("a disc", :ball(point(1115.0, 0.0), 1000.0)),
  ])

  lean = Lean { swing }
  (a, b) = (lean.turn(point(130.0, -1000.0)), lean.turn(point(130.0, 1000.0)))
  check_walls(
    near.map(p => lean.turn(p)),
    far.map(p => lean.turn(p)),
    [
      ("a thick, slanted wall", :rod(a, b, 5.0)),
      ("a flat triangle", :triangle(a, b, lean.turn(point(140.0, 0.0)))),
    ],
    slanted_times,
  )
}

fn check_solid(edit rng: Rng) {
  lean = Lean { tilt: 0.5, swing }
  near = scatter(edit rng, 20_000, point(-27.0, -27.0, -27.0), point(27.0, 27.0, 27.0))
  far = near.map(p => lean.turn(p) + lean.turn(point(500.0, 0.0)))
  corners = [
    point(99.0, -900.0, -300.0),
    point(99.0, 900.0, -300.0),
    point(99.0, 0.0, 900.0),
    point(260.0, -900.0),
    point(260.0, 900.0),
  ].map(p => lean.turn(p))
  check_walls(
    near,
    far,
    [
      ("a leaning triangle", :triangle(corners[0], corners[1], corners[2])),
      ("a leaning pillar", :rod(corners[3], corners[4], 190.0)),
    ],
    slanted_times,
  )

  check_walls(near, far, [
    ("a ball", :ball(corners[3].mix(corners[4], 0.5), 190.0)),
    ("a box", :box(point(50.0, -900.0, -900.0), point(51.0, 900.0, 900.0))),
  ])
}

fn main() {
  var rng = random.new(1)
  check_long_wall(edit rng)
  check_flat(edit rng)
  check_solid(edit rng)
}
