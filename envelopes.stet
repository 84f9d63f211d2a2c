// A rough shape around one obstacle or many, which lets a search skip all that's inside it.
//
// Rounding never makes an envelope seem harder to get to than one inside it. Each also has far more
// room to spare than an obstacle's own test needs, so it only rules out what that test would.

import ./geometry { Bounds, Segment }

// The room to spare, as a part of the size of the coordinates.
const spare = 1e-11

// What's inside is in `bounds`, and is also within `radius` of `core`. A large disc's box has wide
// empty corners, but its core is just its center.
pub data Envelope { bounds: Bounds, core: Bounds, radius: F64 }

pub fn Envelope.new(bounds: Bounds, core: Bounds, radius: F64) -> Envelope {
  Envelope { bounds, core, radius: radius + spare * bounds.magnitude() }
}

pub spec fn Envelope.holds(self, inner: Envelope) -> Bool {
  @bounds.holds(inner.bounds) and @core.holds(inner.core) and 0.0 <= inner.radius <= @radius
}

pub fn Envelope.join(self, other: Envelope) -> Envelope {
  claim if @holds(self) and other.holds(other) { result.holds(self) and result.holds(other) }

  Envelope {
    bounds: @bounds.join(other.bounds),
    core: @core.join(other.core),
    radius: max(@radius, other.radius),
  }
}

// Returns false only if nothing in the box can touch what's inside.
pub fn Envelope.may_meet(self, box: Bounds) -> Bool {
  if @bounds.is_apart_from(box) { return false }
  room = @radius + spare * box.magnitude()
  not @core.distance_squared_to(box) > room * room
}

// Returns false only if the segment can't touch what's inside.
pub fn Envelope.may_touch(self, segment: Segment) -> Bool {
  @may_meet(segment.span()) and @bounds.may_touch(segment)
}
