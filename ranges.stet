// Arithmetic on ranges of numbers (interval arithmetic). A result holds whatever floating point
// would give for numbers within the ranges, since rounding keeps numbers in order. Beams, envelopes
// and shadows use it to work on a whole box of places at once.

part proofs/ranges

import ./geometry { Bounds, Point, is_in_range, larger, point, smaller }
import ./tolerances { max_extent, max_length, max_offset, max_room, underflow }

pub data Range { low: F64, high: F64 }

// Whether neither end of the other range reaches further than this one's. Either may be inside out.
pub spec fn Range.covers(self, other: Range) -> Bool { @low <= other.low and other.high <= @high }

// Whether the inner range is also the right way round.
pub spec fn Range.holds(self, inner: Range) -> Bool { @low <= inner.low <= inner.high <= @high }

pub spec fn Range.fits(self, limit: F64) -> Bool {
  -limit <= @low <= limit and -limit <= @high <= limit
}

pub inline fn Range.plus(self, other: Range) -> Range {
  Range { low: @low + other.low, high: @high + other.high }
}

pub inline fn Range.minus(self, other: Range) -> Range {
  Range { low: @low - other.high, high: @high - other.low }
}

inline fn Range.scaled(self, factor: F64) -> Range {
  Range { low: smaller(@low * factor, @high * factor), high: larger(@low * factor, @high * factor) }
}

inline fn Range.join(self, other: Range) -> Range {
  Range { low: smaller(@low, other.low), high: larger(@high, other.high) }
}

inline fn Range.meet(self, other: Range) -> Range {
  Range { low: larger(@low, other.low), high: smaller(@high, other.high) }
}

pub inline fn Range.times(self, other: Range) -> Range {
  @scaled(other.low).join(@scaled(other.high))
}

// What's common to this range scaled by each of the factors. Where nothing is, the result is inside
// out, but each of its ends is still the one that reaches least far.
pub inline fn Range.times_each(self, factors: Range) -> Range {
  if factors.low == factors.high { return @scaled(factors.low) }
  common = @scaled(factors.low).meet(@scaled(factors.high))
  if factors.low < 0.0 < factors.high { common.meet(Range { low: 0.0, high: 0.0 }) } else { common }
}

inline fn Range.least_times(self, factor: F64) -> F64 {
  factor * if factor > 0.0 { @low } else { @high }
}

pub inline fn Range.is_apart_from(self, other: Range) -> Bool {
  (@low > other.high) | (@high < other.low)
}

// Whether it's all on one side of 0, by more than underflow could account for.
pub inline fn Range.misses_zero(self) -> Bool { (@low > underflow) | (@high < -underflow) }

// A range for each axis.
pub data Ranges { x: Range, y: Range, z: Range }

pub spec fn Ranges.covers(self, other: Ranges) -> Bool {
  @x.covers(other.x) and @y.covers(other.y) and @z.covers(other.z)
}

pub spec fn Ranges.holds(self, inner: Ranges) -> Bool {
  @x.holds(inner.x) and @y.holds(inner.y) and @z.holds(inner.z)
}

pub spec fn Ranges.fits(self, limit: F64) -> Bool {
  @x.fits(limit) and @y.fits(limit) and @z.fits(limit)
}

pub spec fn Ranges.is_single(self) -> Bool {
  @x.low == @x.high and @y.low == @y.high and @z.low == @z.high
}

// The ways from a point to everything within `room` of a box.
pub inline fn Ranges.toward(box: Bounds, room: F64, origin: Point) -> Ranges {
  Ranges {
    x: Range { low: box.low.x - origin.x - room, high: box.high.x - origin.x + room },
    y: Range { low: box.low.y - origin.y - room, high: box.high.y - origin.y + room },
    z: Range { low: box.low.z - origin.z - room, high: box.high.z - origin.z + room },
  }
}

pub inline fn Ranges.between(low: Point, high: Point) -> Ranges {
  Ranges {
    x: Range { low: low.x, high: high.x },
    y: Range { low: low.y, high: high.y },
    z: Range { low: low.z, high: high.z },
  }
}

// The size of the largest number in each range.
pub inline fn Ranges.magnitudes(self) -> Point {
  point(larger(-@x.low, @x.high), larger(-@y.low, @y.high), larger(-@z.low, @z.high))
}

// The least dot product of any of these ways with a direction.
pub inline fn Ranges.least_along(self, direction: Point) -> F64 {
  @x.least_times(direction.x) + @y.least_times(direction.y) + @z.least_times(direction.z)
}

pub inline fn Ranges.minus(self, other: Ranges) -> Ranges {
  Ranges { x: @x.minus(other.x), y: @y.minus(other.y), z: @z.minus(other.z) }
}

pub inline fn Ranges.cross(self, other: Ranges) -> Ranges {
  Ranges {
    x: @rotated().turn(other.rotated()),
    y: @rotated().rotated().turn(other.rotated().rotated()),
    z: @turn(other),
  }
}

pub inline fn Ranges.cross_each(self, ways: Ranges) -> Ranges {
  Ranges {
    x: @rotated().turn_each(ways.rotated()),
    y: @rotated().rotated().turn_each(ways.rotated().rotated()),
    z: @turn_each(ways),
  }
}

// The z of a cross product.
pub inline fn Ranges.turn(self, other: Ranges) -> Range {
  @x.times(other.y).minus(@y.times(other.x))
}

pub inline fn Ranges.turn_each(self, ways: Ranges) -> Range {
  @x.times_each(ways.y).minus(@y.times_each(ways.x))
}

inline fn Ranges.rotated(self) -> Ranges { Ranges { x: @y, y: @z, z: @x } }

pub inline fn Ranges.dot_each(self, ways: Ranges) -> Range {
  @x.times_each(ways.x).plus(@y.times_each(ways.y)).plus(@z.times_each(ways.z))
}
