// Rounding never makes a box seem harder to get to than a box inside it. That's what lets a search
// skip all that a box holds.

part of geometry

pub proof fn box_is_no_further(outer: Bounds, inner: Point, target: Point) {
  require outer.holds(Bounds.at(inner)), target.is_finite()

  claim outer.distance_squared(target) <= distance_squared(inner, target)

  x = gap(target.x, outer.low.x, outer.high.x)
  y = gap(target.y, outer.low.y, outer.high.y)
  z = gap(target.z, outer.low.z, outer.high.z)
  way = target - inner
  gap_is_no_longer(target.x, outer.low.x, inner.x, outer.high.x)
  gap_is_no_longer(target.y, outer.low.y, inner.y, outer.high.y)
  gap_is_no_longer(target.z, outer.low.z, inner.z, outer.high.z)
  sums_keep_order(x * x, way.x * way.x, y * y, way.y * way.y)

  // Each sum is rounded, so the third square is added by itself.
  sums_keep_order(x * x + y * y, way.x * way.x + way.y * way.y, z * z, way.z * way.z)
}

proof fn gap_is_no_longer(x: F64, low: F64, inner: F64, high: F64) {
  require low <= inner <= high, x.is_finite()

  claim 0.0 <= gap(x, low, high) * gap(x, low, high) <= (x - inner) * (x - inner)

  prove if x <= low { x - inner <= x - low <= 0.0 }
  prove if x >= high { 0.0 <= x - high <= x - inner }

  squares_keep_order(gap(x, low, high), x - inner)
}

pub proof fn outer_boxes_are_no_further(a: Bounds, inner_a: Bounds, b: Bounds, inner_b: Bounds) {
  require a.holds(inner_a), a.fits(max_extent), b.holds(inner_b), b.fits(max_extent)

  claim a.distance_squared_to(b) <= inner_a.distance_squared_to(inner_b)

  gaps_keep_order(a.low.x, inner_a.low.x, inner_b.high.x, b.high.x)
  gaps_keep_order(a.low.y, inner_a.low.y, inner_b.high.y, b.high.y)
  gaps_keep_order(a.low.z, inner_a.low.z, inner_b.high.z, b.high.z)
  gaps_keep_order(b.low.x, inner_b.low.x, inner_a.high.x, a.high.x)
  gaps_keep_order(b.low.y, inner_b.low.y, inner_a.high.y, a.high.y)
  gaps_keep_order(b.low.z, inner_b.low.z, inner_a.high.z, a.high.z)
  lengths_keep_order(a.gaps_to(b), inner_a.gaps_to(inner_b))
}

proof fn gaps_keep_order(low: F64, inner_low: F64, inner_high: F64, high: F64) {
  require -max_extent <= low <= inner_low <= max_extent,
    -max_extent <= inner_high <= high <= max_extent

  claim low - high <= inner_low - inner_high
}

pub proof fn lengths_keep_order(short: Point, long: Point) {
  require 0.0 <= short.x <= long.x, 0.0 <= short.y <= long.y, 0.0 <= short.z <= long.z

  claim 0.0 <= short.length_squared() <= long.length_squared()

  // Each square keeps its order, and so does each sum of them.
  (a, b) = (short * short, long * long)
  squares_keep_order(short.x, long.x)
  squares_keep_order(short.y, long.y)
  squares_keep_order(short.z, long.z)
  sums_keep_order(a.x, b.x, a.y, b.y)
  sums_keep_order(a.x + a.y, b.x + b.y, a.z, b.z)
}

pub proof fn squares_keep_order(short: F64, long: F64) {
  require 0.0 <= short <= long or long <= short <= 0.0

  claim 0.0 <= short * short <= long * long

  prove if short > 0.0 { short * short <= short * long <= long * long }
  prove if short < 0.0 { short * short <= short * long <= long * long }
}

pub proof fn sums_keep_order(a: F64, more_a: F64, b: F64, more_b: F64) {
  require 0.0 <= a <= more_a, 0.0 <= b <= more_b

  claim 0.0 <= a + b <= more_a + more_b

  prove a + b <= more_a + b
}
