// Rounding never makes an envelope seem harder to get to than one inside it.

part of envelopes

pub proof fn meets_outer_box(envelope: Envelope, outer: Bounds, inner: Bounds) {
  require envelope.holds(envelope), outer.holds(inner)

  claim if envelope.may_meet(inner) { envelope.may_meet(outer) }

  if outer.is_in_range() { is_within_outer_radius(envelope, envelope, outer, inner) }
}

proof fn is_within_outer_radius(outer: Envelope, inner: Envelope, box: Bounds, inner_box: Bounds) {
  require outer.holds(inner), box.holds(inner_box), box.fits(max_length)

  claim if inner.is_within_radius(inner_box) { outer.is_within_radius(box) }

  outer_boxes_are_no_further(
    outer.start.join(outer.end),
    inner.start.join(inner.end),
    box,
    inner_box,
  )
  (more, less) = (box.magnitude(), inner_box.magnitude())
  prove 0.0 <= less <= more
  prove 0.0 <= search_rounding * less <= search_rounding * more
  prove 0.0
    <= inner.radius + search_rounding * less
    <= outer.radius + search_rounding * less
    <= outer.radius + search_rounding * more
  squares_keep_order(inner.radius + search_rounding * less, outer.radius + search_rounding * more)
}

pub proof fn touches_outer_envelope(outer: Envelope, inner: Envelope, beam: Beam, one: Beam) {
  require outer.holds(inner), beam.includes(one) or not one.is_in_range

  claim if inner.may_touch(beam) { outer.may_touch(one) }

  if one.is_in_range {
    is_within_outer_radius(outer, inner, one.span, beam.span)
    (more, less) = (outer.radius + one.room, inner.radius + beam.room)
    toward_holds(outer.start, inner.start, more, less, one.to)
    toward_holds(outer.end, inner.end, more, less, one.to)
    meets_outer_lines(
      Ranges.toward(outer.start, more, one.to),
      Ranges.toward(inner.start, less, one.to),
      Ranges.toward(outer.end, more, one.to),
      Ranges.toward(inner.end, less, one.to),
      beam,
      one,
    )
  }
}

proof fn meets_outer_lines(
  u: Ranges,
  inner_u: Ranges,
  v: Ranges,
  inner_v: Ranges,
  beam: Beam,
  one: Beam,
) {
  require u.holds(inner_u),
    v.holds(inner_v),
    u.fits(max_offset),
    v.fits(max_offset),
    beam.includes(one)

  claim if meets_lines(inner_u, inner_v, beam) { meets_lines(u, v, one) }

  passes_outer_tests(u, inner_u, v, inner_v, beam.ways, one.ways)
}

proof fn passes_outer_tests(
  u: Ranges,
  inner_u: Ranges,
  v: Ranges,
  inner_v: Ranges,
  ways: Ranges,
  one: Ranges,
) {
  require u.holds(inner_u), v.holds(inner_v), u.fits(max_offset), v.fits(max_offset)
  require ways.holds(one), one.is_single(), ways.fits(max_offset)

  claim if meets_leaning_lines(inner_u, inner_v, ways) { meets_leaning_lines(u, v, one) }
  claim if meets_flat_lines(inner_u, inner_v, ways) { meets_flat_lines(u, v, one) }

  (normal, inner_normal) = (u.cross(v), inner_u.cross(inner_v))
  (change, inner_change) = (v.minus(u).cross_each(one), inner_v.minus(inner_u).cross_each(ways))
  cross_holds(u, inner_u, v, inner_v)
  dot_each_covers(normal, inner_normal, ways, one)
  minus_holds(v, inner_v, u, inner_u)
  cross_each_covers(v.minus(u), inner_v.minus(inner_u), ways, one)
  sum_covers(normal.x, inner_normal.x, change.x, inner_change.x)
  sum_covers(normal.y, inner_normal.y, change.y, inner_change.y)
  sum_covers(normal.z, inner_normal.z, change.z, inner_change.z)
}
