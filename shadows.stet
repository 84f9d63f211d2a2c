// Whether one shape plainly hides a whole box from a point, so that a search can skip all the nodes
// in it.
//
// Each test has room to spare for rounding, so it's only true if every one of the beam's segments
// really meets the shape. And if it's true of a box, then it's true of any box or point inside.
//
// A shape that comes with `ways` is measured from the beam's point.

part proofs/shadows

import ./beams { Beam }
import ./geometry { Bounds, Point, lengths_keep_order, point, squares_keep_order, sums_keep_order }
import ./ranges { Range, Ranges, cross_each_covers, cross_holds, least_along_grows, toward_holds }
import ./tolerances { max_length, max_offset, shadow_rounding, shadow_underflow }

// A way is in a ball's shadow if it's inside the cone that touches the ball, and goes past where
// they touch.
pub fn ball_hides(center: Point, radius: F64, ways: Ranges) -> Bool {
  inner = radius - shadow_rounding * (radius + center.max_abs_component())
  tangent_squared = center.length_squared() - inner * inner
  inner > 0.0
    and tangent_squared > shadow_underflow
    and ways.least_along(center) > tangent_squared
    and is_in_cone(ways, center, tangent_squared / (inner * inner))
}

// `narrowness` is the square of how many times longer the cone is than its radius.
inline fn is_in_cone(ways: Ranges, axis: Point, narrowness: F64) -> Bool {
  along = ways.least_along(axis)
  across = ways.cross(Ranges.between(axis, axis)).magnitudes()
  along > 0.0 and (across.length_squared() + shadow_underflow) * narrowness.abs() < along * along
}

// A rod's shadow is that of its middle part and those of its two round ends.
pub inline fn rod_hides(a: Point, b: Point, radius: F64, ways: Ranges) -> Bool {
  middle_hides = if a.z == b.z == 0.0 {
    wall_hides(a, b, ways)
  } else {
    radius > 0.0 and shaft_hides(a, b, radius, ways)
  }

  middle_hides or (radius > 0.0 and (ball_hides(a, radius, ways) or ball_hides(b, radius, ways)))
}

pub inline fn triangle_hides(a: Point, b: Point, c: Point, ways: Ranges) -> Bool {
  if not a.z == b.z == c.z == 0.0 {
    return polygon_hides(a, b, c, none, a.abs() + b.abs() + c.abs(), ways)
  }

  (p, q) = widest_edge(a, b, c)
  wall_hides(p, q, ways)
}

// Seen from outside a flat triangle, one edge spans the other two, and it turns the opposite way
// from them.
inline fn widest_edge(a: Point, b: Point, c: Point) -> (Point, Point) {
  (ab, bc, ca) = (a.cross(b).z > 0.0, b.cross(c).z > 0.0, c.cross(a).z > 0.0)
  if bc == ca { (a, b) } else if ca == ab { (b, c) } else { (c, a) }
}

// A segment meets a box if their spans overlap, and it passes between corners as seen along each
// axis. That goes without saying in a view where the segment stays between two of the box's sides.
pub fn box_hides(box: Bounds, beam: Beam) -> Bool {
  (corners, ways) = (Ranges.toward(box, 0.0, beam.to), beam.ways)
  sides = corners.cross_each(ways)
  (x, y, z) =
    (stays_in(corners.x, ways.x), stays_in(corners.y, ways.y), stays_in(corners.z, ways.z))
  not box.is_apart_from(beam.span)
    and (y or z or straddles_zero(sides.x))
    and (z or x or straddles_zero(sides.y))
    and (x or y or straddles_zero(sides.z))
}

fn stays_in(sides: Range, ways: Range) -> Bool {
  sides.low <= 0.0 <= sides.high and sides.low <= ways.low and ways.high <= sides.high
}

fn straddles_zero(range: Range) -> Bool {
  range.low < -shadow_underflow and range.high > shadow_underflow
}

// The same as `polygon_hides`, for a line in a flat drawing.
inline fn wall_hides(a: Point, b: Point, ways: Ranges) -> Bool {
  size = a.abs() + b.abs()
  error = point(size.y, size.x) * shadow_rounding
  turn = a.x * b.y - a.y * b.x
  facing = if turn < 0.0 { -1.0 } else { 1.0 }
  ways.z.low == ways.z.high == 0.0
    and turn.abs() > error.dot(size) + shadow_underflow
    and is_beyond(ways, point(b.y - a.y, a.x - b.x) * facing, turn.abs() + error.dot(size), error)
    and is_beyond(ways, point(-a.y, a.x) * facing, 0.0, error)
    and is_beyond(ways, point(b.y, -b.x) * facing, 0.0, error)
}

// Between its ends, a rod hides what the rectangle between its two outlines does.
fn shaft_hides(a: Point, b: Point, radius: F64, ways: Ranges) -> Bool {
  (left, right) = outlines(a, b, radius) else return false
  size = a.abs() + b.abs() + point(radius, radius, radius)
  polygon_hides(a + left, b + left, b + right, a + right, size, ways)
}

// Returns the ways from a rod's axis to its two outlines, unless it's seen end on.
fn outlines(a: Point, b: Point, radius: F64) -> (Point, Point)? {
  along = try (b - a).normalize()
  sideways = try along.cross(a).normalize()
  away = sideways.cross(along)
  sine = radius / away.dot(a)
  if not 0.0 < sine < 1.0 { return none }
  (nearer, half_width) = (away * (-radius * sine), sideways * (radius * (1.0 - sine * sine).sqrt()))
  (nearer + half_width, nearer - half_width)
}

// Whether each of the ways leads from the origin through a triangle or a parallelogram. Its corners
// may have been rounded, as numbers that are no larger than `size` would be.
inline fn polygon_hides(
  a: Point,
  b: Point,
  c: Point,
  d: Point?,
  size: Point,
  ways: Ranges,
) -> Bool {
  error = point(size.y * size.z, size.z * size.x, size.x * size.y) * shadow_rounding
  face = (b - a).cross(c - a)
  facing = if face.dot(a) < 0.0 { -1.0 } else { 1.0 }
  depth = face.dot(a).abs()
  depth > error.dot(size) + shadow_underflow
    and is_beyond(ways, face * facing, depth + error.dot(size), error)
    and is_beyond(ways, a.cross(b) * facing, 0.0, error)
    and is_beyond(ways, b.cross(c) * facing, 0.0, error)
    and is_beyond(ways, c.cross(d else a) * facing, 0.0, error)
    and (d is not some(last) or is_beyond(ways, last.cross(a) * facing, 0.0, error))
}

// Whether each of the ways ends beyond a plane, even if each part of its normal is wrong by
// `error`.
inline fn is_beyond(ways: Ranges, normal: Point, depth: F64, error: Point) -> Bool {
  ways.least_along(normal) > depth.abs() + (error.abs().dot(ways.magnitudes()) + shadow_underflow)
}
