// Chooses where a node grows, given the points that pull on it.
//
// The usual rule is to step along the average of the pulls. By itself that can go on forever: two
// points on opposite sides make a node sprout between them, no closer to either, in every round. So
// a step is only taken if it's a real gain for some point, and otherwise the node heads straight
// for one of them.

part proofs/steering

import ./geometry { Point, distance, distance_squared, point }
import ./scene { Scene, misses_all }
import ./settings { Settings }
import ./tolerances { max_length }

// The part of a step by which a new node has to be closer to some point. This bounds how many nodes
// a point can cause.
const least_gain = 0.25

// Whether a step straight toward the point would be blocked, or wouldn't get anywhere. If the point
// can see `from`, only rounding can cause that.
pub spec fn is_stuck(from: Point, puller: Point, settings: Settings, scene: Scene) -> Bool {
  opaque

  away = distance(from, puller)
  to = if away <= settings.step { puller } else { from + (puller - from) / away * settings.step }
  not misses_all(scene.obstacles, from, to)
    or not misses_all(scene.obstacles, to, puller)
    or not (settings.is_in_reach(distance_squared(to, puller))
      or away - distance(to, puller) >= 0.25 * settings.step)
}

// Whether a point that's out of reach of `from` would find `to` nearer, and not hidden.
pub spec fn is_nearer(
  from: Point,
  to: Point,
  puller: Point,
  settings: Settings,
  scene: Scene,
) -> Bool {
  before = distance_squared(from, puller)
  if not before.is_nan() and not settings.is_in_reach(before) {
    distance_squared(to, puller) < before and misses_all(scene.obstacles, to, puller)
  }
}

// Returns none if no step gets anywhere. The pullers all have to be out of reach of `from`.
pub fn next_position(from: Point, pullers: [Point], settings: Settings, scene: Scene) -> Point? {
  proved require settings.is_valid()
  claim if result is some(to) { to.is_finite() and misses_all(scene.obstacles, from, to) }
  claim if result is some(to) {
    any puller in pullers { is_nearer(from, to, puller, settings, scene) }
  } else {
    every puller in pullers { is_stuck(from, puller, settings, scene) }
  }

  var pull = point(0.0, 0.0), length = settings.step
  for puller in pullers {
    away = distance(from, puller)
    pull += (puller - from) / away
    length = min(length, away)  // A longer step could overshoot the point.
  }

  if pull.normalize() is some(direction) {
    to = from + direction * length
    if scene.is_clear(from, to)
        and pullers.any(puller => is_gain(from, to, puller, settings, scene)) {
      return to
    }
  }

  nearest_first = pullers.sorted_by(puller => distance_squared(from, puller))
  for done, puller in nearest_first {
    invariant every at in 0..done { is_stuck(from, nearest_first[at], settings, scene) }

    away = distance(from, puller)
    to = if away <= settings.step { puller } else { from + (puller - from) / away * settings.step }
    if scene.is_clear(from, to) and is_gain(from, to, puller, settings, scene) { return to }
  }

  none
}

fn is_gain(from: Point, to: Point, puller: Point, settings: Settings, scene: Scene) -> Bool {
  proved require settings.is_valid()
  claim if result {
    to.is_finite() and is_nearer(from, to, puller, settings, scene)
  }

  is_closer = settings.is_in_reach(distance_squared(to, puller))
    or distance(from, puller) - distance(to, puller) >= least_gain * settings.step
  proof {
    gain_is_finite(distance_squared(from, puller), distance_squared(to, puller), settings)
    gain_is_nearer(distance_squared(from, puller), distance_squared(to, puller), settings)
    finite_distance_has_finite_end(to, puller)
  }

  is_closer and scene.is_clear(to, puller)
}
