// The ways in which a search may skip tests, without changing what `touches` would say.

part of obstacles

// An obstacle that surely touches a beam touches the line from anywhere in its box.
pub proof fn surely_touches_each(obstacle: Obstacle, from: Bounds, segment: Segment) {
  require obstacle.is_valid(), from.holds(Bounds.at(segment.from))

  claim if obstacle.surely_touches(Beam(from, segment.to)) { obstacle.touches(segment) }

  (beam, one) = (Beam(from, segment.to), Beam.along(segment))
  if from.is_in_range() and is_in_range(segment.to) {
    beam_includes(from, segment)
    may_touch_each(obstacle, beam, one)
    casts_shadow_on_each(obstacle, beam, one)
  } else {
    // Nothing casts a shadow on a beam that's out of range.
    prove not beam.is_in_range
    prove not obstacle.casts_shadow_on(beam)
  }
}

proof fn may_touch_each(obstacle: Obstacle, beam: Beam, one: Beam) {
  require obstacle.is_valid(), beam.includes(one)

  claim if obstacle.may_touch(beam) { obstacle.may_touch(one) }

  touches_outer_box(obstacle.bounds(), obstacle.bounds(), beam, one)
  touches_outer_envelope(obstacle.envelope(), obstacle.envelope(), beam, one)
}

proof fn casts_shadow_on_each(obstacle: Obstacle, beam: Beam, one: Beam) {
  require obstacle.is_valid(), beam.includes(one)

  claim if obstacle.casts_shadow_on(beam) { obstacle.casts_shadow_on(one) }

  match obstacle {
    :ball(center, radius) => ball_hides_each(center - beam.to, radius, beam.ways, one.ways)
    :rod(a, b, radius) => rod_hides_each(a - beam.to, b - beam.to, radius, beam.ways, one.ways)
    :box(a, b) => box_hides_each(Bounds.between(a, b), beam, one)
    :triangle(a, b, c) =>
      triangle_hides_each(a - beam.to, b - beam.to, c - beam.to, beam.ways, one.ways)
  }
}

// An obstacle only touches a segment that may touch each box around it.
pub proof fn touches_within_box(obstacle: Obstacle, box: Bounds, segment: Segment) {
  require box.holds(obstacle.bounds()), box.fits(max_extent)

  claim if obstacle.touches(segment) { Beam.along(segment).may_touch(box) }

  beam = Beam.along(segment)
  if beam.is_in_range { beam_includes(Bounds.at(segment.from), segment) }
  touches_outer_box(box, obstacle.bounds(), beam, beam)
}

// The same goes for each envelope around it.
pub proof fn touches_within_envelope(obstacle: Obstacle, envelope: Envelope, segment: Segment) {
  require envelope.holds(obstacle.envelope())

  claim if obstacle.touches(segment) { envelope.may_touch(Beam.along(segment)) }

  beam = Beam.along(segment)
  if beam.is_in_range { beam_includes(Bounds.at(segment.from), segment) }
  touches_outer_envelope(envelope, obstacle.envelope(), beam, beam)
}

// And its envelope may meet the box around that segment.
pub proof fn touches_within_span(obstacle: Obstacle, segment: Segment) {
  require segment.from.is_finite(), segment.to.is_finite()

  claim if obstacle.touches(segment) { obstacle.envelope().may_meet(segment.span()) }
}
