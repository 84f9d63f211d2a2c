// A rough shape around one obstacle or many, which lets a search skip all that's inside it. It fits
// a large disc, or a bundle of long, thin shapes that lean, either of which leaves most of its box
// empty.

part proofs/envelopes

import ./beams { Beam }
import ./geometry { Bounds, outer_boxes_are_no_further, squares_keep_order }
import ./ranges {
  Range, Ranges, cross_each_covers, cross_holds, dot_each_covers, minus_holds, sum_covers,
  toward_holds,
}
import ./tolerances { max_extent, max_length, max_offset, min_length, search_rounding, underflow }

// A bundle of shapes counts as long and thin if it's this many times longer than its ends are wide.
// A stubbier one fills much of its box. The number only affects speed.
const long_bundle = 4.0

// Everything that's within `radius` of some straight line from the box `start` to the box `end`.
pub data Envelope { start: Bounds, end: Bounds, radius: F64 }

pub inline fn Envelope.new(start: Bounds, end: Bounds, radius: F64) -> Envelope {
  claim if start.fits(max_length) and end.fits(max_length) and 0.0 <= radius <= max_length {
    result.holds(result)
  }

  Envelope {
    start,
    end,
    radius: radius + search_rounding * (start.join(end).magnitude() + radius + min_length),
  }
}

// Whether this is around the other, and is small enough that no test of it can overflow.
pub spec fn Envelope.holds(self, inner: Envelope) -> Bool {
  @start.holds(inner.start)
    and @end.holds(inner.end)
    and 0.0 <= inner.radius <= @radius <= max_extent
    and @start.fits(max_length)
    and @end.fits(max_length)
}

pub fn Envelope.join(self, other: Envelope) -> Envelope {
  claim if @holds(self) and other.holds(other) { result.holds(self) and result.holds(other) }

  Envelope {
    start: @start.join(other.start),
    end: @end.join(other.end),
    radius: max(@radius, other.radius),
  }
}

// Whether it's likely to rule out enough more than its box does to be worth a search's time.
pub fn Envelope.is_snug(self) -> Bool {
  width = (@start.high - @start.low).max(@end.high - @end.low).max_abs_component()
  @radius > width or (@end.center() - @start.center()).max_abs_component() > long_bundle * width
}

// Returns false only if nothing in the box can touch what's inside.
pub fn Envelope.may_meet(self, box: Bounds) -> Bool {
  not box.is_in_range() or @is_within_radius(box)
}

inline fn Envelope.is_within_radius(self, box: Bounds) -> Bool {
  room = @radius + search_rounding * box.magnitude()
  @start.join(@end).distance_squared_to(box) <= room * room
}

// Returns false only if one of the beam's segments can't touch what's inside.
pub inline fn Envelope.may_touch(self, beam: Beam) -> Bool {
  if not beam.is_in_range { return true }
  room = @radius + beam.room
  @is_within_radius(beam.span)
    and meets_lines(Ranges.toward(@start, room, beam.to), Ranges.toward(@end, room, beam.to), beam)
}

// Whether the segments get to the lines from `u` to `v`, which are measured from the beam's point.
inline fn meets_lines(u: Ranges, v: Ranges, beam: Beam) -> Bool {
  (x, y, z) = (u.x.is_apart_from(v.x), u.y.is_apart_from(v.y), u.z.is_apart_from(v.z))

  // Lines that follow an axis fit their box well enough.
  if Int(x) + Int(y) + Int(z) < 2 { return true }
  if not z and beam.is_level {
    meets_flat_lines(u, v, beam.ways)
  } else {
    meets_leaning_lines(u, v, beam.ways)
  }
}

// The part of `meets_leaning_lines` that matters in a flat drawing.
inline fn meets_flat_lines(u: Ranges, v: Ranges, ways: Ranges) -> Bool {
  not keeps_sign(u.turn(v), v.minus(u).turn_each(ways))
}

fn meets_leaning_lines(u: Ranges, v: Ranges, ways: Ranges) -> Bool {
  // This is square to the plane through a line and the beam's point. A segment that leaves all of
  // those planes on the same side passes the lines by.
  normal = u.cross(v)
  if normal.dot_each(ways).misses_zero() { return false }

  // Each of its parts also says which side of the line the point is on, seen along that axis.
  change = v.minus(u).cross_each(ways)
  not (keeps_sign(normal.x, change.x)
    or keeps_sign(normal.y, change.y)
    or keeps_sign(normal.z, change.z))
}

// Whether both ends of a segment are on one side, given the point's side and how the other's
// differs.
inline fn keeps_sign(side: Range, change: Range) -> Bool {
  other = side.plus(change)
  (side.low > underflow and other.low > underflow)
    or (side.high < -underflow and other.high < -underflow)
}
