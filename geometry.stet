// Points in space. A flat drawing uses the same points, with z at 0.

import vectors

pub type Point = vectors.Vec3<F64>

// The geometry multiplies up to four lengths together. Between these sizes, such a product neither
// overflows nor vanishes in an F64.
pub const max_length = 1e50
pub const min_length = 1e-50

pub fn point(x: F64, y: F64, z: F64 = 0.0) -> Point { vectors.vec3(x, y, z) }

// This is false for NaN and for the infinities too.
pub fn is_in_range(position: Point) -> Bool {
  position.x.abs() <= max_length
    and position.y.abs() <= max_length
    and position.z.abs() <= max_length
}

pub fn distance_squared(a: Point, b: Point) -> F64 { (b - a).length_squared() }

pub fn distance(a: Point, b: Point) -> F64 { distance_squared(a, b).sqrt() }

// A relative error that's well over what the few operations in one test can add up to.
pub const rounding = 1e-14

// An absolute error that covers results which are too small for an F64 to hold in full.
pub const underflow = 1e-290

pub data Segment { from: Point, to: Point }

// A box whose sides follow the axes.
pub data Bounds { low: Point, high: Point }

pub fn Bounds.at(position: Point) -> Bounds { Bounds { low: position, high: position } }

pub fn Bounds.between(a: Point, b: Point) -> Bounds { Bounds { low: a.min(b), high: a.max(b) } }

pub fn Bounds.join(self, other: Bounds) -> Bounds {
  Bounds { low: @low.min(other.low), high: @high.max(other.high) }
}

pub fn Bounds.center(self) -> Point { (@low + @high) * 0.5 }

// For a box that's one point, this is exactly `distance_squared`, and it's no more for a box around
// it.
pub fn Bounds.distance_squared(self, position: Point) -> F64 {
  point(
    gap(position.x, @low.x, @high.x),
    gap(position.y, @low.y, @high.y),
    gap(position.z, @low.z, @high.z),
  ).length_squared()
}

// Plain comparisons are faster here than `min` and `max`, which have to allow for NaN.
fn gap(x: F64, low: F64, high: F64) -> F64 {
  raised = if x > low { x } else { low }
  x - if raised < high { raised } else { high }
}

// Moves each side outward by `margin`, and by enough more to make up for rounding.
pub fn Bounds.widened(self, margin: F64) -> Bounds {
  extra = point(margin, margin, margin) * (1.0 + rounding)
  Bounds {
    low: @low - (extra + @low.abs() * rounding),
    high: @high + (extra + @high.abs() * rounding),
  }
}

// Returns true if the segment touches the box, and also if rounding leaves that in doubt.
pub fn Bounds.may_touch(self, segment: Segment) -> Bool {
  span = Bounds.between(segment.from, segment.to)
  if span.high.x < @low.x or span.low.x > @high.x { return false }
  if span.high.y < @low.y or span.low.y > @high.y { return false }
  if span.high.z < @low.z or span.low.z > @high.z { return false }

  // Narrow down the part of the segment that's between each pair of sides.
  var enter = 0.0, leave = 1.0
  for axis in 0..3 {
    start = segment.from.component(axis)
    run = segment.to.component(axis) - start
    if run == 0.0 { continue }
    a = (@low.component(axis) - start) / run
    b = (@high.component(axis) - start) / run
    enter = max(enter, min(a, b))
    leave = min(leave, max(a, b))
  }

  enter <= leave + rounding
}
