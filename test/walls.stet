// Hides 40,000 points from a growth of 40,000 behind one wall, with no limit on sight, and times
// that.

import branches { Growth, Obstacle, Point, Settings, point }
import random
import ./timing { Timing, check, check_time, have_same_answers, scatter, time }

const origin = point(0.0, 0.0)
const settings = Settings { step: 1.0, reach: 1.0 }

fn check_walls(near: [Point], far: [Point], walls: [(Str, Obstacle)]) {
  var open = Growth([origin], settings)
  growing = time(() => {
    open.add_points(near)
    open.grow()
  })

  open.add_points(far)
  for (name, wall) in walls {
    var later = copy open
    check_time("adding {name} takes at most five times as long as growing", () => {
      later = copy open
      Timing { took: time(() => later.add_obstacles([wall])), allowed: growing * 5 }
    })

    listed = later.unreached()
    check(listed.map(missed => missed.position) == far, "just the points behind {name} are listed")
    check(listed.all(missed => missed.reason == :unseen), "they're all unseen")
    check_time("giving {name} first is as quick", () => {
      var first = Growth([origin], settings, [wall])
      took = time(() => {
        first.add_points(near)
        first.add_points(far)
        first.grow()
      })

      check(have_same_answers(first, later), "giving {name} first has the same answer")
      Timing { took, allowed: growing + growing * 5 }
    })
  }
}

fn main() {
  var rng = random.new(1)
  near = scatter(edit rng, 40_000, point(-200.0, -200.0), point(200.0, 200.0))
  far = scatter(edit rng, 40_000, point(230.0, -200.0), point(630.0, 200.0))
  check_walls(near, far, [("a wall", :rod(point(215.0, -1000.0), point(215.0, 1000.0), 0.0))])
}
