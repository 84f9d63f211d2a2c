// The shapes that stop a branch, and hide one from a point.
//
// Each shape is convex, so a segment misses it just when some plane lies between them. The code
// proposes a few planes, and `is_apart` accepts one only if it has room to spare for rounding. So a
// badly computed plane can block a segment that's clear, but can't let one through.
//
// The room also allows for the rounding of a node's own position, which grows with its distance
// from the origin. Otherwise a point could see a node along a line that only rounding has moved off
// a corner, and the node's next step toward it could be rounded back onto the corner and be
// refused.

part proofs/obstacles

import ./beams { Beam, beam_includes, touches_outer_box }
import ./envelopes { Envelope, touches_outer_envelope }
import ./geometry { Bounds, Point, Segment, distance_squared, is_in_range }
import ./shadows {
  ball_hides, ball_hides_each, box_hides, box_hides_each, rod_hides, rod_hides_each, triangle_hides,
  triangle_hides_each,
}
import ./tolerances { max_extent, max_length, rounding, underflow }

// Every shape is solid, and includes its surface.
pub type Obstacle =
  | ball(Point, F64)  // A center and a radius. In a flat drawing it's a disc.
  | rod(Point, Point, F64)  // Two ends and a radius, which may be 0. In a flat drawing it's a wall.
  | box(Point, Point)  // Two opposite corners of a box whose sides follow the axes.
  | triangle(Point, Point, Point)  // Such as one face of a mesh.

internal fn Obstacle.is_valid(self) -> Bool {
  match self {
    :ball(center, radius) => is_in_range(center) and 0.0 <= radius <= max_length
    :rod(a, b, radius) => is_in_range(a) and is_in_range(b) and 0.0 <= radius <= max_length
    :box(a, b) => is_in_range(a) and is_in_range(b)
    :triangle(a, b, c) => is_in_range(a) and is_in_range(b) and is_in_range(c)
  }
}

internal inline fn Obstacle.bounds(self) -> Bounds {
  claim if @is_valid() { result.fits(max_extent) }

  match self {
    :ball(center, radius) => Bounds.at(center).widened(radius)
    :rod(a, b, radius) => Bounds.between(a, b).widened(radius)
    :box(a, b) => Bounds.between(a, b).widened(0.0)
    :triangle(a, b, c) => Bounds.between(a, b).join(Bounds.at(c)).widened(0.0)
  }
}

internal inline fn Obstacle.envelope(self) -> Envelope {
  claim if @is_valid() { result.holds(result) }

  match self {
    :ball(center, radius) => Envelope(Bounds.at(center), Bounds.at(center), radius)
    :rod(a, b, radius) => Envelope(Bounds.at(a), Bounds.at(b), radius)
    :box(a, b) => Envelope(Bounds.between(a, b), Bounds.between(a, b), 0.0)
    :triangle(a, b, c) => triangle_envelope(a, b, c)
  }
}

// A triangle counts as flattened if its shortest edge is this many times its height. Either kind of
// envelope holds any triangle, so the number only affects speed.
const flattened = 4.0

// A thin triangle either has one short edge, or is flattened, with a corner close to its longest
// edge. The first fits a fan of lines from the short edge, and the second a rod along the long one.
inline fn triangle_envelope(a: Point, b: Point, c: Point) -> Envelope {
  claim if is_in_range(a) and is_in_range(b) and is_in_range(c) { result.holds(result) }

  (p, q, tip) = shortest_edge_first(a, b, c)
  far = if distance_squared(p, tip) > distance_squared(q, tip) { p } else { q }
  height = ((q - p).cross(tip - far).length_squared() / distance_squared(far, tip)).sqrt()
  if height <= max_length and flattened * flattened * height * height < distance_squared(p, q) {
    Envelope(Bounds.at(far), Bounds.at(tip), height)
  } else {
    Envelope(Bounds.between(p, q), Bounds.at(tip), 0.0)
  }
}

inline fn shortest_edge_first(a: Point, b: Point, c: Point) -> (Point, Point, Point) {
  (ab, bc, ca) = (distance_squared(a, b), distance_squared(b, c), distance_squared(c, a))
  if ab <= bc and ab <= ca { (a, b, c) } else if bc <= ca { (b, c, a) } else { (c, a, b) }
}

// Returns true if the segment touches the obstacle, and also if rounding leaves that in doubt.
internal fn Obstacle.stops(self, segment: Segment) -> Bool {
  claim if @hides(Beam.along(segment)) { result }

  beam = Beam.along(segment)
  @is_near(beam) and @is_hit_by(segment, beam)
}

inline fn Obstacle.is_near(self, beam: Beam) -> Bool {
  beam.may_touch(@bounds()) and @envelope().may_touch(beam)
}

// The part of `stops` that's left once the segment, whose beam this is, is known to be near. A
// shadow settles most of those that are blocked, and either of the other tests can settle a case
// that the other doubts.
internal fn Obstacle.is_hit_by(self, segment: Segment, beam: Beam) -> Bool {
  claim if @shades(beam) { result }

  @shades(beam) or (@blocks(segment) and @bounds().may_touch(segment))
}

// Whether the obstacle plainly stops every one of the beam's segments.
internal fn Obstacle.hides(self, beam: Beam) -> Bool { @shades(beam) and @is_near(beam) }

inline fn Obstacle.shades(self, beam: Beam) -> Bool {
  beam.is_in_range and match self {
    :ball(center, radius) => ball_hides(center - beam.to, radius, beam.ways)
    :rod(a, b, radius) => rod_hides(a - beam.to, b - beam.to, radius, beam.ways)
    :box(a, b) => box_hides(Bounds.between(a, b), beam)
    :triangle(a, b, c) => triangle_hides(a - beam.to, b - beam.to, c - beam.to, beam.ways)
  }
}

// The test for each shape, once the segment is known to get to the obstacle's box.
fn Obstacle.blocks(self, segment: Segment) -> Bool {
  match self {
    :ball(center, radius) => not is_apart(segment, [center], radius, way_to(center, segment))
    :rod(a, b, radius) => not misses_rod(segment, Segment { from: a, to: b }, radius)
    :box(_, _) => @bounds().may_touch(segment)
    :triangle(a, b, c) => not misses_triangle(segment, a, b, c)
  }
}

// Whether a plane that faces along `normal` has the segment on one side, and on the other
// everything within `radius` of the corners. A normal of 0 makes NaNs, which fail every comparison.
inline fn is_apart(segment: Segment, corners: [Point], radius: F64, normal: Point) -> Bool {
  axis = normal / normal.max_abs_component()
  margin = radius * axis.length() * (1.0 + rounding) + underflow
  var is_ahead = true, is_behind = true
  for corner in corners {
    for offset in [corner - segment.from, corner - segment.to] {
      gap = axis.dot(offset)
      needed = margin + rounding * axis.abs().dot(offset.abs() + corner.abs())
      is_ahead = is_ahead & (gap > needed)
      is_behind = is_behind & (gap < -needed)
    }
  }

  is_ahead or is_behind
}

// The direction of the shortest way from a segment to a point. Cross products keep it square to the
// segment even when that's very long, which subtracting the nearest point wouldn't.
fn way_to(target: Point, segment: Segment) -> Point {
  along = segment.to - segment.from
  offset = target - segment.from
  if along.dot(offset) <= 0.0 { return offset }
  if along.dot(target - segment.to) >= 0.0 { return target - segment.to }
  along.cross(offset).cross(along)
}

// A direction that's square to two others. Where they're nearly parallel, rounding tilts their
// cross product along them, so two more cross products take that tilt out.
fn square_to_both(u: Point, v: Point) -> Point { u.cross(u.cross(v)).cross(u) }

// The shortest way between the segment and one of a shape's edges is usually square to both.
inline fn is_apart_across(segment: Segment, corners: [Point], radius: F64, edge: Segment) -> Bool {
  is_apart(segment, corners, radius, square_to_both(segment.to - segment.from, edge.to - edge.from))
}

// Otherwise it starts at one of their four ends.
inline fn is_apart_at_ends(segment: Segment, corners: [Point], radius: F64, edge: Segment) -> Bool {
  is_apart(segment, corners, radius, way_to(segment.from, edge))
    or is_apart(segment, corners, radius, way_to(segment.to, edge))
    or is_apart(segment, corners, radius, way_to(edge.from, segment))
    or is_apart(segment, corners, radius, way_to(edge.to, segment))
}

fn misses_rod(segment: Segment, rod: Segment, radius: F64) -> Bool {
  ends = [rod.from, rod.to]
  is_apart_at_ends(segment, ends, radius, rod) or is_apart_across(segment, ends, radius, rod)
}

fn misses_triangle(segment: Segment, a: Point, b: Point, c: Point) -> Bool {
  corners = [a, b, c]
  if is_apart(segment, corners, 0.0, square_to_both(b - a, c - a)) { return true }
  edges = [Segment { from: a, to: b }, Segment { from: b, to: c }, Segment { from: c, to: a }]
  edges.any(edge => is_apart_across(segment, corners, 0.0, edge))
    or edges.any(edge => is_apart_at_ends(segment, corners, 0.0, edge))
}
