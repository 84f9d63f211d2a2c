// Whether a segment misses one shape. This is the crossing test's full check, which settles what
// its shortcuts can't.
//
// Each shape is convex, so a segment misses it just when some plane lies between them. The code
// proposes a few planes, and `is_apart` accepts one only if it has room to spare for rounding. So a
// badly computed plane can block a segment that's clear, but can't let one through.
//
// The room also allows for the rounding of a node's own position, which grows with its distance
// from the origin. Otherwise a point could see a node along a line that only rounding has moved off
// a corner, and the node's next step toward it could be rounded back onto the corner and be
// refused.

import ./geometry { Point, Segment }
import ./tolerances { rounding, underflow }

pub inline fn misses_ball(segment: Segment, center: Point, radius: F64) -> Bool {
  is_apart(segment, [center], radius, way_to(center, segment))
}

pub fn misses_rod(segment: Segment, rod: Segment, radius: F64) -> Bool {
  ends = [rod.from, rod.to]
  is_apart_at_ends(segment, ends, radius, rod) or is_apart_across(segment, ends, radius, rod)
}

pub fn misses_triangle(segment: Segment, a: Point, b: Point, c: Point) -> Bool {
  corners = [a, b, c]
  if is_apart(segment, corners, 0.0, square_to_both(b - a, c - a)) { return true }
  edges = [Segment { from: a, to: b }, Segment { from: b, to: c }, Segment { from: c, to: a }]
  edges.any(edge => is_apart_across(segment, corners, 0.0, edge))
    or edges.any(edge => is_apart_at_ends(segment, corners, 0.0, edge))
}

// Whether a plane that faces along `normal` has the segment on one side, and on the other
// everything within `radius` of the corners. A normal of 0 makes NaNs, which fail every comparison.
inline fn is_apart(segment: Segment, corners: [Point], radius: F64, normal: Point) -> Bool {
  axis = normal / normal.max_abs_component()
  margin = radius * axis.length() * (1.0 + rounding) + underflow
  var is_ahead = true, is_behind = true
  for corner in corners {
    for offset in [corner - segment.from, corner - segment.to] {
      gap = axis.dot(offset)
      needed = margin + rounding * axis.abs().dot(offset.abs() + corner.abs())
      is_ahead = is_ahead & (gap > needed)
      is_behind = is_behind & (gap < -needed)
    }
  }

  is_ahead or is_behind
}

// The direction of the shortest way from a segment to a point. Cross products keep it square to the
// segment even when that's very long, which subtracting the nearest point wouldn't.
fn way_to(target: Point, segment: Segment) -> Point {
  along = segment.to - segment.from
  offset = target - segment.from
  if along.dot(offset) <= 0.0 { return offset }
  if along.dot(target - segment.to) >= 0.0 { return target - segment.to }
  along.cross(offset).cross(along)
}

// A direction that's square to two others. Where they're nearly parallel, rounding tilts their
// cross product along them, so two more cross products take that tilt out.
fn square_to_both(u: Point, v: Point) -> Point { u.cross(u.cross(v)).cross(u) }

// The shortest way between the segment and one of a shape's edges is usually square to both.
inline fn is_apart_across(segment: Segment, corners: [Point], radius: F64, edge: Segment) -> Bool {
  is_apart(segment, corners, radius, square_to_both(segment.to - segment.from, edge.to - edge.from))
}

// Otherwise it starts at one of their four ends.
inline fn is_apart_at_ends(segment: Segment, corners: [Point], radius: F64, edge: Segment) -> Bool {
  is_apart(segment, corners, radius, way_to(segment.from, edge))
    or is_apart(segment, corners, radius, way_to(segment.to, edge))
    or is_apart(segment, corners, radius, way_to(edge.from, segment))
    or is_apart(segment, corners, radius, way_to(edge.to, segment))
}
