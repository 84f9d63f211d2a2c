import random
import ./geometry { point }

test "just the segments that an obstacle touches are found" (seed: u32, is_flat: Bool) {
  var rng = random.new(seed)
  depth = point(1.0, 1.0, if is_flat { 0.0 } else { 1.0 })
  places = List.filled_by(
    600,
    _ => point(F64(rng.below(40)), F64(rng.below(40)), F64(rng.below(40))) * depth,
  )
  obstacles = List.filled_by(rng.below(60), at => Obstacle.ball(places[at], F64(rng.below(5))))
  segments = List.filled_by(rng.below(250), at => {
    from = places[100 + at]
    Segment { from, to: from.mix(places[350 + at], [0.0, 0.05, 1.0][rng.below(3)]) }
  })

  expect ObstacleBatch(obstacles).find_touched(segments)
    == segments.map(segment => obstacles.any(obstacle => obstacle.touches(segment)))
}
