// The crossing test: whether an obstacle touches a segment. `touches` is the answer, and every
// claim about obstacles is stated with it. It asks up to three questions:
//
// 1. Is the segment too far away? Then it's clear. `may_touch` tries the obstacle's box, and then
//    its *envelope* (envelopes.stet), which is a closer fit for a large or leaning shape.
// 2. Is the segment plainly blocked? `casts_shadow_on` tries the shape's *shadow* (shadows.stet).
// 3. Otherwise, is there room between the two? `is_apart_from` is the full check, which looks for a
//    *plane* between them (planes.stet).
//
// The first two are shortcuts. They take a *beam* (beams.stet), which is every segment from a box
// to one point, and work on it with *ranges* of numbers (ranges.stet). One segment is the narrowest
// beam, and `touches` uses the same shortcuts on it. That's how proofs/crossing.stet can show that
// the three searches skip nothing that would change an answer:
//
// - obstacle_tree.stet tests one segment against many obstacles, and skips those whose shared box
//   or envelope is too far away.
// - obstacle_batch.stet tests many segments against new obstacles, and drops the envelopes that are
//   too far from a whole group of segments.
// - nearest.stet tests many nodes from one point, and skips a box of them that one obstacle
//   `surely_touches`.
//
// tolerances.stet has the room that each test leaves for rounding.

part of obstacles

// Returns true if the segment touches the obstacle, and also if rounding leaves that in doubt.
internal fn Obstacle.touches(self, segment: Segment) -> Bool {
  claim if @surely_touches(Beam.along(segment)) { result }

  beam = Beam.along(segment)
  @may_touch(beam) and @touches_nearby(segment, beam)
}

// The shortcut to no. If this is false of one segment's beam, then so is `touches`.
inline fn Obstacle.may_touch(self, beam: Beam) -> Bool {
  beam.may_touch(@bounds()) and @envelope().may_touch(beam)
}

// The shortcut to yes. If this is true, then so is `touches` of every one of the beam's segments.
internal fn Obstacle.surely_touches(self, beam: Beam) -> Bool {
  @casts_shadow_on(beam) and @may_touch(beam)
}

// The rest of `touches`, for a caller that has already found that the obstacle may touch the
// segment's beam. A segment that the planes doubt is still clear if it misses the obstacle's box.
internal fn Obstacle.touches_nearby(self, segment: Segment, beam: Beam) -> Bool {
  claim if @casts_shadow_on(beam) { result }

  @casts_shadow_on(beam) or (not @is_apart_from(segment) and @bounds().may_touch(segment))
}

// Whether the beam's whole box is well inside the shadow that a light at its point would cast.
inline fn Obstacle.casts_shadow_on(self, beam: Beam) -> Bool {
  beam.is_in_range and match self {
    :ball(center, radius) => ball_hides(center - beam.to, radius, beam.ways)
    :rod(a, b, radius) => rod_hides(a - beam.to, b - beam.to, radius, beam.ways)
    :box(a, b) => box_hides(Bounds.between(a, b), beam)
    :triangle(a, b, c) => triangle_hides(a - beam.to, b - beam.to, c - beam.to, beam.ways)
  }
}

// The full check, which is true if there's room between the two in spite of rounding. For a box, it
// clips the segment to the sides, and needs no planes.
fn Obstacle.is_apart_from(self, segment: Segment) -> Bool {
  match self {
    :ball(center, radius) => misses_ball(segment, center, radius)
    :rod(a, b, radius) => misses_rod(segment, Segment { from: a, to: b }, radius)
    :box(_, _) => not @bounds().may_touch(segment)
    :triangle(a, b, c) => misses_triangle(segment, a, b, c)
  }
}
