// What a gain says about a step, in spite of rounding. `before` and `after` are squared distances.

part of steering

proof fn gain_is_finite(before: F64, after: F64, settings: Settings) {
  require settings.is_valid()

  claim if settings.is_in_reach(after) { after < F64.infinity() }
  claim if before.sqrt() - after.sqrt() >= least_gain * settings.step { after < F64.infinity() }

  prove least_gain * settings.step > 0.0
  prove settings.reach * settings.reach <= settings.reach * max_length <= max_length * max_length
}

proof fn finite_distance_has_finite_end(from: Point, to: Point) {
  claim if distance_squared(from, to) < F64.infinity() { from.is_finite() }
}

proof fn gain_is_nearer(before: F64, after: F64, settings: Settings) {
  require settings.is_valid()

  claim if settings.is_in_reach(after) and not settings.is_in_reach(before) { not before <= after }
  claim if before.sqrt() - after.sqrt() >= least_gain * settings.step { after < before }

  prove if before.sqrt() - after.sqrt() > 0.0 { before.sqrt() > after.sqrt() }
}
