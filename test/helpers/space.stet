// The scripts' own geometry, which shares no code with the package that they check.

import branches { Point, point }
import random { Rng }

// Points that are spread evenly over a box with these corners.
pub fn scatter(edit rng: Rng, count: Size, low: Point, high: Point) -> List<Point> {
  List.filled_by(count, _ => low + (high - low) * point(rng.float(), rng.float(), rng.float()))
}

pub fn distance_to_segment(place: Point, from: Point, to: Point) -> F64 {
  offset = place - from
  along = to - from
  if from == to { return offset.length() }
  (offset - along * (offset.dot(along) / along.length_squared()).clamp(0.0, 1.0)).length()
}

// A turn from z toward x, and then about z, in radians.
pub data Lean { tilt: F64 = 0.0, swing: F64 = 0.0 }

pub fn Lean.turn(self, p: Point) -> Point {
  x = p.x * @tilt.cos() + p.z * @tilt.sin()
  point(
    x * @swing.cos() - p.y * @swing.sin(),
    x * @swing.sin() + p.y * @swing.cos(),
    p.z * @tilt.cos() - p.x * @tilt.sin(),
  )
}
