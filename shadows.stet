// Whether one shape plainly hides a whole box from a point, so that a search can skip all the nodes
// in it.
//
// Each test has room to spare for rounding, so it's only true if every one of the beam's segments
// really meets the shape. And if it's true of a box, then it's true of any box or point inside.

import ./beams { Beam }
import ./geometry { Bounds, Point, point }
import ./ranges { Range, Ranges }

// A relative error that's well over what one of these tests can add up to.
const doubt = 1e-13

// An absolute error that covers a product which underflows, and is then multiplied by a length.
const tiny = 1e-250

// A segment is in a ball's shadow if it's inside the cone that touches the ball, and goes past
// where they touch.
pub fn ball_hides(center: Point, radius: F64, beam: Beam) -> Bool {
  axis = center - beam.to
  inner = radius - doubt * (radius + axis.max_abs_component())
  tangent_squared = axis.length_squared() - inner * inner
  along = beam.ways.least_along(axis)
  if not (inner > 0.0 and tangent_squared > tiny and along > tangent_squared) { return false }
  across = beam.ways.cross(Ranges.between(axis, axis)).magnitudes()
  across.length_squared() + tiny < inner * inner / tangent_squared * (along * along)
}

// A rod's shadow is that of its middle part and those of its two round ends.
pub inline fn rod_hides(a: Point, b: Point, radius: F64, beam: Beam) -> Bool {
  middle_hides = if is_flat(beam, a, b) {
    wall_hides(a, b, beam)
  } else {
    radius > 0.0 and shaft_hides(a, b, radius, beam)
  }

  middle_hides or (radius > 0.0 and (ball_hides(a, radius, beam) or ball_hides(b, radius, beam)))
}

pub inline fn triangle_hides(a: Point, b: Point, c: Point, beam: Beam) -> Bool {
  (u, v, w) = (a - beam.to, b - beam.to, c - beam.to)
  if not is_flat(beam, a, b) or c.z != a.z {
    return polygon_hides([u, v, w], u.abs() + v.abs() + w.abs(), beam.ways)
  }

  // In a flat drawing, one edge spans the other two, and it turns the opposite way from them.
  (ab, bc, ca) = (u.cross(v).z > 0.0, v.cross(w).z > 0.0, w.cross(u).z > 0.0)
  (p, q) = if bc == ca { (a, b) } else if ca == ab { (b, c) } else { (c, a) }
  wall_hides(p, q, beam)
}

// A segment meets a box if their spans overlap, and it passes between corners as seen along each
// axis. That goes without saying in a view where the segment stays between two of the box's sides.
pub fn box_hides(box: Bounds, beam: Beam) -> Bool {
  (corners, ways) = (Ranges.toward(box, 0.0, beam.to), beam.ways)
  sides = corners.cross_each(ways)
  (x, y, z) =
    (stays_in(corners.x, ways.x), stays_in(corners.y, ways.y), stays_in(corners.z, ways.z))
  not box.is_apart_from(beam.span)
    and (y or z or straddles_zero(sides.x))
    and (z or x or straddles_zero(sides.y))
    and (x or y or straddles_zero(sides.z))
}

fn stays_in(sides: Range, ways: Range) -> Bool {
  sides.low <= 0.0 <= sides.high and sides.low <= ways.low and ways.high <= sides.high
}

fn straddles_zero(range: Range) -> Bool { range.low < -tiny and range.high > tiny }

fn is_flat(beam: Beam, a: Point, b: Point) -> Bool { beam.is_level and beam.to.z == a.z == b.z }

// The same as `polygon_hides`, for a line in a flat drawing.
inline fn wall_hides(a: Point, b: Point, beam: Beam) -> Bool {
  (u, v, ways) = (a - beam.to, b - beam.to, beam.ways)
  size = u.abs() + v.abs()
  error = point(size.y, size.x) * doubt
  margin = error.dot(ways.magnitudes()) + tiny
  turn = u.x * v.y - u.y * v.x
  facing = if turn < 0.0 { -1.0 } else { 1.0 }
  turn.abs() > error.dot(size) + tiny
    and ways.least_along(point(v.y - u.y, u.x - v.x) * facing)
      > turn.abs() + error.dot(size) + margin
    and ways.least_along(point(-u.y, u.x) * facing) > margin
    and ways.least_along(point(v.y, -v.x) * facing) > margin
}

// Between its ends, a rod hides what the rectangle between its two outlines does.
fn shaft_hides(a: Point, b: Point, radius: F64, beam: Beam) -> Bool {
  (u, v) = (a - beam.to, b - beam.to)
  along = (b - a).normalize() else return false
  sideways = along.cross(u).normalize() else return false
  away = sideways.cross(along)
  sine = radius / away.dot(u)
  if not 0.0 < sine < 1.0 { return false }
  (nearer, half_width) = (away * (-radius * sine), sideways * (radius * (1.0 - sine * sine).sqrt()))
  (left, right) = (nearer + half_width, nearer - half_width)
  polygon_hides(
    [u + left, v + left, v + right, u + right],
    u.abs() + v.abs() + point(radius, radius, radius),
    beam.ways,
  )
}

// Whether each of the ways leads from the origin through a flat, convex polygon. Its corners may
// have been rounded, as numbers that are no larger than `size` would be.
inline fn polygon_hides(corners: [Point], size: Point, ways: Ranges) -> Bool {
  require corners.size >= 3

  // How wrong each part of a cross product of corners may be, and so how wrong its product with a
  // way.
  error = point(size.y * size.z, size.z * size.x, size.x * size.y) * doubt
  margin = error.dot(ways.magnitudes()) + tiny
  face = (corners[1] - corners[0]).cross(corners[2] - corners[0])
  facing = if face.dot(corners[0]) < 0.0 { -1.0 } else { 1.0 }
  depth = face.dot(corners[0]).abs()
  if not depth > error.dot(size) + tiny { return false }
  if not ways.least_along(face * facing) > depth + error.dot(size) + margin { return false }
  for at, corner in corners {
    side = corner.cross(corners[(at + 1) % corners.size])
    if not ways.least_along(side * facing) > margin { return false }
  }

  true
}
