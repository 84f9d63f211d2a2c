// Many lines of sight to one point, taken together, so that the shortcuts in crossing.stet can
// settle them all at once.

part proofs/beams

import ./geometry { Bounds, Point, Segment, is_in_range, larger, point, smaller }
import ./ranges { Ranges, cross_each_covers, toward_holds }
import ./tolerances { max_extent, max_length, max_offset, search_rounding }

// Every segment from somewhere in a box to one point. The other fields follow from those two, and
// are kept because a search uses them many times.
pub data Beam {
  from: Bounds,
  to: Point,
  ways: Ranges,  // From the point back to the segments' starts.
  span: Bounds,  // What's common to the spans of all the segments.
  room: F64,     // To spare, for the size of the span's coordinates.
  is_in_range: Bool,
  is_level: Bool,  // Whether it's all at one z, as in a flat drawing.
}

pub inline fn Beam.new(from: Bounds, to: Point) -> Beam {
  span = Bounds {
    low: point(smaller(from.high.x, to.x), smaller(from.high.y, to.y), smaller(from.high.z, to.z)),
    high: point(larger(from.low.x, to.x), larger(from.low.y, to.y), larger(from.low.z, to.z)),
  }

  Beam {
    from,
    to,
    ways: Ranges.between(from.low - to, from.high - to),
    span,
    room: search_rounding * span.magnitude(),
    is_in_range: from.is_in_range() and is_in_range(to),
    is_level: from.low.z == from.high.z == to.z,
  }
}

pub inline fn Beam.along(segment: Segment) -> Beam { Beam(Bounds.at(segment.from), segment.to) }

// Whether the other beam is just one of this one's segments, and both are in range.
pub spec fn Beam.includes(self, one: Beam) -> Bool {
  @is_in_range
    and one.is_in_range
    and identical(@to, one.to)
    and is_in_range(@to)
    and @ways.holds(one.ways)
    and @ways.fits(max_offset)
    and one.ways.is_single()
    and one.span.holds(@span)
    and one.span.fits(max_length)
    and 0.0 <= @room <= one.room <= max_length
    and (one.is_level or not @is_level)
}

// Returns false only if one of the segments can't touch the box.
pub inline fn Beam.may_touch(self, box: Bounds) -> Bool {
  if box.is_apart_from(@span) { return false }
  if not @is_in_range or not box.is_apart_from(Bounds.at(@to)) { return true }

  // Seen along each axis, the box has to have a corner on each side of the segment.
  corners = Ranges.toward(box, @room, @to)
  if @is_level { return not corners.turn_each(@ways).misses_zero() }
  sides = corners.cross_each(@ways)
  not (sides.x.misses_zero() | sides.y.misses_zero() | sides.z.misses_zero())
}
