// A rough shape around one obstacle or many, which lets a search skip all that's inside it.
//
// Rounding never makes an envelope seem harder to get to than one inside it. Each also has far more
// room to spare than an obstacle's own test needs, so it only rules out what that test would.

import ./beams { Beam }
import ./geometry { Bounds, Segment, min_length, underflow }
import ./ranges { Range, Ranges }

// The room to spare, as a part of the size of the coordinates.
const spare = 1e-11

// What's inside is in `bounds`. It's also within `radius` of some straight line from the box
// `start` to the box `end`. That fits a large disc, or a bundle of long, thin shapes that lean,
// either of which leaves most of its `bounds` empty.
pub data Envelope { bounds: Bounds, start: Bounds, end: Bounds, radius: F64 }

pub fn Envelope.new(bounds: Bounds, start: Bounds, end: Bounds, radius: F64) -> Envelope {
  Envelope {
    bounds,
    start,
    end,
    radius: radius + spare * (start.join(end).magnitude() + radius + min_length),
  }
}

pub spec fn Envelope.holds(self, inner: Envelope) -> Bool {
  @bounds.holds(inner.bounds)
    and @start.holds(inner.start)
    and @end.holds(inner.end)
    and 0.0 <= inner.radius <= @radius
}

pub fn Envelope.join(self, other: Envelope) -> Envelope {
  claim if @holds(self) and other.holds(other) { result.holds(self) and result.holds(other) }

  Envelope {
    bounds: @bounds.join(other.bounds),
    start: @start.join(other.start),
    end: @end.join(other.end),
    radius: max(@radius, other.radius),
  }
}

// Whether it's likely to rule out enough more than `bounds` does to be worth the time.
pub fn Envelope.is_snug(self) -> Bool {
  width = (@start.high - @start.low).max(@end.high - @end.low).max_abs_component()
  @radius > width or (@end.center() - @start.center()).max_abs_component() > 2.0 * width
}

inline fn Envelope.room(self, box: Bounds) -> F64 { @radius + spare * box.magnitude() }

// Returns false only if nothing in the box can touch what's inside.
pub inline fn Envelope.may_meet(self, box: Bounds) -> Bool {
  not @bounds.is_apart_from(box) and (not box.is_in_range() or @is_within_radius(box))
}

// Returns false only if the segment can't touch what's inside.
pub fn Envelope.may_touch(self, segment: Segment) -> Bool { @may_touch_all(Beam.along(segment)) }

// Returns true only if `may_touch` would for each of the beam's segments, provided that it's in
// range.
pub inline fn Envelope.may_touch_all(self, beam: Beam) -> Bool {
  @may_touch_bounds(beam)
    and (not beam.is_in_range() or (@is_within_radius(beam.span()) and @meets_lines(beam)))
}

// The quick part of that test.
pub inline fn Envelope.may_touch_bounds(self, beam: Beam) -> Bool {
  if @bounds.is_apart_from(beam.span()) { return false }
  if not @bounds.is_apart_from(Bounds.at(beam.to)) or not beam.is_in_range() { return true }

  // Seen along each axis, the box has to have a corner on each side of the segment.
  sides = Ranges.toward(@bounds, spare * beam.span().magnitude(), beam.to).cross_each(beam.ways())
  not (sides.x.misses_zero() | sides.y.misses_zero() | sides.z.misses_zero())
}

inline fn Envelope.is_within_radius(self, box: Bounds) -> Bool {
  room = @room(box)
  @start.join(@end).distance_squared_to(box) <= room * room
}

// Whether the segments get to the lines from `start` to `end`.
inline fn Envelope.meets_lines(self, beam: Beam) -> Bool {
  u = Ranges.toward(@start, @room(beam.span()), beam.to)
  v = Ranges.toward(@end, @room(beam.span()), beam.to)

  // Lines that follow an axis fit their box well enough.
  if Int(u.x.is_apart_from(v.x)) + Int(u.y.is_apart_from(v.y)) + Int(u.z.is_apart_from(v.z)) < 2 {
    return true
  }

  // This is square to the plane through a line and the beam's point. A segment that leaves all of
  // those planes on the same side passes the lines by.
  normal = u.cross(v)
  if normal.dot_each(beam.ways()).misses_zero() { return false }

  // Each of its parts also says which side of the line the point is on, seen along that axis.
  change = v.minus(u).cross_each(beam.ways())
  not (keeps_sign(normal.x, change.x)
    or keeps_sign(normal.y, change.y)
    or keeps_sign(normal.z, change.z))
}

// Whether both ends of a segment are on one side, given the point's side and how the other's
// differs.
inline fn keeps_sign(side: Range, change: Range) -> Bool {
  other = side.plus(change)
  (side.low > underflow and other.low > underflow)
    or (side.high < -underflow and other.high < -underflow)
}
