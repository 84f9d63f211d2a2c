// Points in space. A flat drawing uses the same points, with z at 0.

part proofs/geometry

import vectors
import ./tolerances { max_extent, max_length, rounding }

pub type Point = vectors.Vec3<F64>

pub fn point(x: F64, y: F64, z: F64 = 0.0) -> Point { vectors.vec3(x, y, z) }

// This is false for NaN and for the infinities too.
pub fn is_in_range(position: Point) -> Bool {
  position.x.abs() <= max_length
    and position.y.abs() <= max_length
    and position.z.abs() <= max_length
}

pub fn distance_squared(a: Point, b: Point) -> F64 { (b - a).length_squared() }

pub fn distance(a: Point, b: Point) -> F64 { distance_squared(a, b).sqrt() }

pub data Segment { from: Point, to: Point }

pub fn Segment.span(self) -> Bounds { Bounds.between(@from, @to) }

// A box whose sides follow the axes.
pub data Bounds { low: Point, high: Point }

// Whether the inner box is the right way round, and has no side beyond this one's.
pub spec fn Bounds.holds(self, inner: Bounds) -> Bool {
  @low.x <= inner.low.x <= inner.high.x <= @high.x
    and @low.y <= inner.low.y <= inner.high.y <= @high.y
    and @low.z <= inner.low.z <= inner.high.z <= @high.z
}

// Whether the box is the right way round, and has no NaN.
pub spec fn Bounds.is_proper(self) -> Bool { @holds(self) }

// Whether the box is proper, and has no coordinate that's larger than the limit.
pub spec fn Bounds.fits(self, limit: F64) -> Bool {
  Bounds { low: point(-limit, -limit, -limit), high: point(limit, limit, limit) }.holds(self)
}

pub fn Bounds.at(position: Point) -> Bounds { Bounds { low: position, high: position } }

pub inline fn Bounds.between(a: Point, b: Point) -> Bounds { Bounds.at(a).join(Bounds.at(b)) }

pub inline fn Bounds.join(self, other: Bounds) -> Bounds {
  claim if @is_proper() and other.is_proper() { result.holds(self) and result.holds(other) }

  Bounds {
    low: point(
      smaller(@low.x, other.low.x),
      smaller(@low.y, other.low.y),
      smaller(@low.z, other.low.z),
    ),
    high: point(
      larger(@high.x, other.high.x),
      larger(@high.y, other.high.y),
      larger(@high.z, other.high.z),
    ),
  }
}

pub fn Bounds.center(self) -> Point { (@low + @high) * 0.5 }

pub fn Bounds.is_in_range(self) -> Bool { is_in_range(@low) and is_in_range(@high) }

// The size of its largest coordinate.
pub fn Bounds.magnitude(self) -> F64 {
  larger(larger(larger(-@low.x, @high.x), larger(-@low.y, @high.y)), larger(-@low.z, @high.z))
}

pub inline fn Bounds.is_apart_from(self, other: Bounds) -> Bool {
  other.high.x < @low.x
    or other.low.x > @high.x
    or other.high.y < @low.y
    or other.low.y > @high.y
    or other.high.z < @low.z
    or other.low.z > @high.z
}

pub fn Bounds.distance_squared_to(self, other: Bounds) -> F64 { @gaps_to(other).length_squared() }

fn Bounds.gaps_to(self, other: Bounds) -> Point {
  point(
    larger(larger(@low.x - other.high.x, other.low.x - @high.x), 0.0),
    larger(larger(@low.y - other.high.y, other.low.y - @high.y), 0.0),
    larger(larger(@low.z - other.high.z, other.low.z - @high.z), 0.0),
  )
}

// For a box that's one point, this is exactly `distance_squared`, and it's no more for a box around
// it.
pub fn Bounds.distance_squared(self, position: Point) -> F64 {
  point(
    gap(position.x, @low.x, @high.x),
    gap(position.y, @low.y, @high.y),
    gap(position.z, @low.z, @high.z),
  ).length_squared()
}

fn gap(x: F64, low: F64, high: F64) -> F64 { x - smaller(larger(x, low), high) }

// Plain comparisons are faster than `min` and `max`, which have to allow for NaN.
pub inline fn smaller(a: F64, b: F64) -> F64 {
  if a < b { a } else { b }
}

pub inline fn larger(a: F64, b: F64) -> F64 {
  if a > b { a } else { b }
}

// Moves each side outward by `margin`, and by enough more to make up for rounding.
pub fn Bounds.widened(self, margin: F64) -> Bounds {
  claim if @is_proper()
      and is_in_range(@low)
      and is_in_range(@high)
      and 0.0 <= margin <= max_length {
    result.holds(self) and result.fits(max_extent)
  }

  extra = point(margin, margin, margin) * (1.0 + rounding)
  Bounds {
    low: @low - (extra + @low.abs() * rounding),
    high: @high + (extra + @high.abs() * rounding),
  }
}

// Returns true if the segment touches the box, and also if rounding leaves that in doubt.
pub fn Bounds.may_touch(self, segment: Segment) -> Bool {
  if @is_apart_from(segment.span()) { return false }

  inside = Stretch { enter: 0.0, leave: 1.0 }
    .clipped(segment.from.x, segment.to.x, @low.x, @high.x)
    .clipped(segment.from.y, segment.to.y, @low.y, @high.y)
    .clipped(segment.from.z, segment.to.z, @low.z, @high.z)
  not inside.enter > inside.leave + rounding  // A NaN counts as doubt.
}

// A part of a segment, which starts at 0 and ends at 1.
data Stretch { enter: F64, leave: F64 }

// Keeps the part that's between two sides of a box, given the segment's ends on that axis.
inline fn Stretch.clipped(self, from: F64, to: F64, low: F64, high: F64) -> Stretch {
  run = to - from
  if run == 0.0 { return self }
  a = (low - from) / run
  b = (high - from) / run
  Stretch { enter: max(@enter, min(a, b)), leave: min(@leave, max(a, b)) }
}
