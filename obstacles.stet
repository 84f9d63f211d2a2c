// The shapes that stop a branch, and hide one from a point. crossing.stet has the test of whether
// one touches a segment.

part crossing, proofs/crossing

import ./beams { Beam, beam_includes, touches_outer_box }
import ./envelopes { Envelope, touches_outer_envelope }
import ./geometry { Bounds, Point, Segment, distance_squared, is_in_range }
import ./planes { misses_ball, misses_rod, misses_triangle }
import ./shadows {
  ball_hides, ball_hides_each, box_hides, box_hides_each, rod_hides, rod_hides_each, triangle_hides,
  triangle_hides_each,
}
import ./tolerances { max_extent, max_length }

// Every shape is solid, and includes its surface.
pub type Obstacle =
  | ball(Point, F64)  // A center and a radius. In a flat drawing it's a disc.
  | rod(Point, Point, F64)  // Two ends and a radius, which may be 0. In a flat drawing it's a wall.
  | box(Point, Point)  // Two opposite corners of a box whose sides follow the axes.
  | triangle(Point, Point, Point)  // Such as one face of a mesh.

internal fn Obstacle.is_valid(self) -> Bool {
  match self {
    :ball(center, radius) => is_in_range(center) and 0.0 <= radius <= max_length
    :rod(a, b, radius) => is_in_range(a) and is_in_range(b) and 0.0 <= radius <= max_length
    :box(a, b) => is_in_range(a) and is_in_range(b)
    :triangle(a, b, c) => is_in_range(a) and is_in_range(b) and is_in_range(c)
  }
}

internal inline fn Obstacle.bounds(self) -> Bounds {
  claim if @is_valid() { result.fits(max_extent) }

  match self {
    :ball(center, radius) => Bounds.at(center).widened(radius)
    :rod(a, b, radius) => Bounds.between(a, b).widened(radius)
    :box(a, b) => Bounds.between(a, b).widened(0.0)
    :triangle(a, b, c) => Bounds.between(a, b).join(Bounds.at(c)).widened(0.0)
  }
}

internal inline fn Obstacle.envelope(self) -> Envelope {
  claim if @is_valid() { result.holds(result) }

  match self {
    :ball(center, radius) => Envelope(Bounds.at(center), Bounds.at(center), radius)
    :rod(a, b, radius) => Envelope(Bounds.at(a), Bounds.at(b), radius)
    :box(a, b) => Envelope(Bounds.between(a, b), Bounds.between(a, b), 0.0)
    :triangle(a, b, c) => triangle_envelope(a, b, c)
  }
}

// A triangle counts as flattened if its shortest edge is this many times its height. Either kind of
// envelope holds any triangle, so the number only affects speed.
const flattened = 4.0

// A thin triangle either has one short edge, or is flattened, with a corner close to its longest
// edge. The first fits a fan of lines from the short edge, and the second a rod along the long one.
inline fn triangle_envelope(a: Point, b: Point, c: Point) -> Envelope {
  claim if is_in_range(a) and is_in_range(b) and is_in_range(c) { result.holds(result) }

  (p, q, tip) = shortest_edge_first(a, b, c)
  far = if distance_squared(p, tip) > distance_squared(q, tip) { p } else { q }
  height = ((q - p).cross(tip - far).length_squared() / distance_squared(far, tip)).sqrt()
  if height <= max_length and flattened * flattened * height * height < distance_squared(p, q) {
    Envelope(Bounds.at(far), Bounds.at(tip), height)
  } else {
    Envelope(Bounds.between(p, q), Bounds.at(tip), 0.0)
  }
}

inline fn shortest_edge_first(a: Point, b: Point, c: Point) -> (Point, Point, Point) {
  (ab, bc, ca) = (distance_squared(a, b), distance_squared(b, c), distance_squared(c, a))
  if ab <= bc and ab <= ca { (a, b, c) } else if bc <= ca { (b, c, a) } else { (c, a, b) }
}
