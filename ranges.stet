// Arithmetic on ranges of numbers (interval arithmetic). A result holds whatever floating point
// would give for numbers within the ranges, since rounding keeps numbers in order.

import ./geometry { Bounds, Point, larger, smaller }

pub data Range { low: F64, high: F64 }

pub inline fn Range.plus(self, other: Range) -> Range {
  Range { low: @low + other.low, high: @high + other.high }
}

pub inline fn Range.minus(self, other: Range) -> Range {
  Range { low: @low - other.high, high: @high - other.low }
}

pub inline fn Range.scaled(self, factor: F64) -> Range {
  Range { low: smaller(@low * factor, @high * factor), high: larger(@low * factor, @high * factor) }
}

pub inline fn Range.join(self, other: Range) -> Range {
  Range { low: smaller(@low, other.low), high: larger(@high, other.high) }
}

pub inline fn Range.times(self, other: Range) -> Range {
  @scaled(other.low).join(@scaled(other.high))
}

pub inline fn Range.is_apart_from(self, other: Range) -> Bool {
  @low > other.high or @high < other.low
}

// A range for each axis.
pub data Ranges { x: Range, y: Range, z: Range }

// The ways from a point to everything within `room` of a box.
pub inline fn Ranges.toward(box: Bounds, room: F64, origin: Point) -> Ranges {
  Ranges {
    x: Range { low: box.low.x - origin.x - room, high: box.high.x - origin.x + room },
    y: Range { low: box.low.y - origin.y - room, high: box.high.y - origin.y + room },
    z: Range { low: box.low.z - origin.z - room, high: box.high.z - origin.z + room },
  }
}
