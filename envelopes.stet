// A rough shape around one obstacle or many, which lets a search skip all that's inside it.
//
// Rounding never makes an envelope seem harder to get to than one inside it. Each also has far more
// room to spare than an obstacle's own test needs, so it only rules out what that test would.

import ./geometry { Bounds, Segment, is_in_range, min_length, underflow }
import ./ranges { Range, Ranges }

// The room to spare, as a part of the size of the coordinates.
const spare = 1e-11

// What's inside is in `bounds`. It's also within `radius` of some straight line from the box
// `start` to the box `end`. That fits a large disc, or a bundle of long, thin shapes that lean,
// either of which leaves most of its `bounds` empty.
pub data Envelope { bounds: Bounds, start: Bounds, end: Bounds, radius: F64 }

pub fn Envelope.new(bounds: Bounds, start: Bounds, end: Bounds, radius: F64) -> Envelope {
  Envelope {
    bounds,
    start,
    end,
    radius: radius + spare * (start.join(end).magnitude() + radius + min_length),
  }
}

pub spec fn Envelope.holds(self, inner: Envelope) -> Bool {
  @bounds.holds(inner.bounds)
    and @start.holds(inner.start)
    and @end.holds(inner.end)
    and 0.0 <= inner.radius <= @radius
}

pub fn Envelope.join(self, other: Envelope) -> Envelope {
  claim if @holds(self) and other.holds(other) { result.holds(self) and result.holds(other) }

  Envelope {
    bounds: @bounds.join(other.bounds),
    start: @start.join(other.start),
    end: @end.join(other.end),
    radius: max(@radius, other.radius),
  }
}

// Whether it's likely to rule out enough more than `bounds` does to be worth the time.
pub fn Envelope.is_snug(self) -> Bool {
  width = (@start.high - @start.low).max(@end.high - @end.low).max_abs_component()
  @radius > width or (@end.center() - @start.center()).max_abs_component() > 2.0 * width
}

inline fn Envelope.room(self, box: Bounds) -> F64 { @radius + spare * box.magnitude() }

// Returns false only if nothing in the box can touch what's inside.
pub fn Envelope.may_meet(self, box: Bounds) -> Bool {
  if @bounds.is_apart_from(box) { return false }
  room = @room(box)
  not @start.join(@end).distance_squared_to(box) > room * room
}

// Returns false only if the segment can't touch what's inside.
pub fn Envelope.may_touch(self, segment: Segment) -> Bool {
  span = segment.span()
  if not @may_meet(span) or not @bounds.may_touch(segment) { return false }
  if not is_in_range(segment.from) or not is_in_range(segment.to) { return true }

  // From here on, everything is measured from the segment's end.
  u = Ranges.toward(@start, @room(span), segment.to)
  v = Ranges.toward(@end, @room(span), segment.to)
  way = segment.from - segment.to

  // Lines that follow an axis fit their box well enough.
  if Int(u.x.is_apart_from(v.x)) + Int(u.y.is_apart_from(v.y)) + Int(u.z.is_apart_from(v.z)) < 2 {
    return true
  }

  // This cross product is square to the plane through the segment's end and a line inside. Each of
  // its parts also says which side of the line the end is on, when they're seen along that axis.
  x = u.y.times(v.z).minus(u.z.times(v.y))
  y = u.z.times(v.x).minus(u.x.times(v.z))
  z = u.x.times(v.y).minus(u.y.times(v.x))

  // A segment that leaves all of those planes on the same side passes the lines by.
  if sign(x.scaled(way.x).plus(y.scaled(way.y)).plus(z.scaled(way.z))) != 0 { return false }

  // So does one whose start is on the same side as its end, seen along some axis.
  (ex, ey, ez) = (v.x.minus(u.x), v.y.minus(u.y), v.z.minus(u.z))
  not (same_side(x, ey.scaled(way.z).minus(ez.scaled(way.y)))
    or same_side(y, ez.scaled(way.x).minus(ex.scaled(way.z)))
    or same_side(z, ex.scaled(way.y).minus(ey.scaled(way.x))))
}

inline fn sign(range: Range) -> Int { Int(range.low > underflow) - Int(range.high < -underflow) }

inline fn same_side(side: Range, change: Range) -> Bool {
  sign(side) != 0 and sign(side.plus(change)) == sign(side)
}
