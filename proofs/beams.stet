// What a beam may touch, each of its segments may, and so may they touch any box around that.

part of beams

pub proof fn beam_includes(from: Bounds, segment: Segment) {
  require from.holds(Bounds.at(segment.from)), from.is_in_range(), is_in_range(segment.to)

  claim Beam(from, segment.to).includes(Beam.along(segment))

  (beam, one) = (Beam(from, segment.to), Beam.along(segment))
  ways_keep_order(from.low.x, segment.from.x, from.high.x, segment.to.x)
  ways_keep_order(from.low.y, segment.from.y, from.high.y, segment.to.y)
  ways_keep_order(from.low.z, segment.from.z, from.high.z, segment.to.z)
  prove beam.ways.holds(one.ways) and beam.ways.fits(max_offset) and one.ways.is_single()
  prove one.span.holds(beam.span) and one.span.fits(max_length)
  rooms_keep_order(beam.span.magnitude(), one.span.magnitude())
}

proof fn rooms_keep_order(less: F64, more: F64) {
  require 0.0 <= less <= more <= max_length

  claim 0.0 <= search_rounding * less <= search_rounding * more <= max_length
}

proof fn ways_keep_order(low: F64, from: F64, high: F64, to: F64) {
  require -max_length <= low <= from <= high <= max_length, to.abs() <= max_length

  claim -max_offset <= low - to <= from - to <= high - to <= max_offset
}

pub proof fn touches_outer_box(outer: Bounds, inner: Bounds, beam: Beam, one: Beam) {
  require outer.holds(inner), outer.fits(max_extent)
  require beam.includes(one) or (identical(beam, one) and not beam.is_in_range)

  claim if beam.may_touch(inner) { one.may_touch(outer) }

  if beam.is_in_range {
    toward_holds(outer, inner, one.room, beam.room, beam.to)
    cross_each_covers(
      Ranges.toward(outer, one.room, one.to),
      Ranges.toward(inner, beam.room, beam.to),
      beam.ways,
      one.ways,
    )
  }
}
