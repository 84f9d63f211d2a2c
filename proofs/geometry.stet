// Rounding never makes a box seem harder to get to than a box inside it. That's what lets a search
// skip all that a box holds.

part of geometry

pub proof fn touches_outer_box(outer: Bounds, inner: Bounds, segment: Segment) {
  require outer.holds(inner)

  claim if inner.may_touch(segment) { outer.may_touch(segment) }

  (from, to) = (segment.from, segment.to)
  whole = Stretch { enter: 0.0, leave: 1.0 }
  wide_x = whole.clipped(from.x, to.x, outer.low.x, outer.high.x)
  narrow_x = whole.clipped(from.x, to.x, inner.low.x, inner.high.x)
  wide_y = wide_x.clipped(from.y, to.y, outer.low.y, outer.high.y)
  narrow_y = narrow_x.clipped(from.y, to.y, inner.low.y, inner.high.y)
  clips_less(whole, whole, from.x, to.x, outer.low.x, inner.low.x, inner.high.x, outer.high.x)
  clips_less(wide_x, narrow_x, from.y, to.y, outer.low.y, inner.low.y, inner.high.y, outer.high.y)
  clips_less(wide_y, narrow_y, from.z, to.z, outer.low.z, inner.low.z, inner.high.z, outer.high.z)
  wide = wide_y.clipped(from.z, to.z, outer.low.z, outer.high.z)
  narrow = narrow_y.clipped(from.z, to.z, inner.low.z, inner.high.z)
  adding_keeps_order(narrow.leave, wide.leave, rounding)
}

proof fn adding_keeps_order(less: F64, more: F64, extra: F64) {
  claim if less <= more and extra.is_finite() { less + extra <= more + extra }
}

// A NaN counts as doubt, so a stretch that has one rules nothing out.
spec fn Stretch.holds(self, inner: Stretch) -> Bool {
  @enter.is_nan() or @leave.is_nan() or (@enter <= inner.enter and inner.leave <= @leave)
}

// The sides a and d are around b and c.
proof fn clips_less(
  wide: Stretch,
  narrow: Stretch,
  from: F64,
  to: F64,
  a: F64,
  b: F64,
  c: F64,
  d: F64,
) {
  require wide.holds(narrow), a <= b <= c <= d

  claim wide.clipped(from, to, a, d).holds(narrow.clipped(from, to, b, c))

  run = to - from
  if run != 0.0 and not ((a - from) / run).is_nan() and not ((d - from) / run).is_nan() {
    prove from.is_finite()
    prove a - from <= b - from <= c - from <= d - from
    prove if run > 0.0 {
      (a - from) / run <= (b - from) / run <= (c - from) / run <= (d - from) / run
    }

    prove if run < 0.0 {
      (a - from) / run >= (b - from) / run >= (c - from) / run >= (d - from) / run
    }
  }
}

pub proof fn box_is_no_further(outer: Bounds, inner: Point, target: Point) {
  require outer.holds(Bounds.at(inner)), target.is_finite()

  claim outer.distance_squared(target) <= distance_squared(inner, target)

  x = gap(target.x, outer.low.x, outer.high.x)
  y = gap(target.y, outer.low.y, outer.high.y)
  z = gap(target.z, outer.low.z, outer.high.z)
  way = target - inner
  gap_is_no_longer(target.x, outer.low.x, inner.x, outer.high.x)
  gap_is_no_longer(target.y, outer.low.y, inner.y, outer.high.y)
  gap_is_no_longer(target.z, outer.low.z, inner.z, outer.high.z)
  sums_keep_order(x * x, way.x * way.x, y * y, way.y * way.y)

  // Each sum is rounded, so the third square is added by itself.
  sums_keep_order(x * x + y * y, way.x * way.x + way.y * way.y, z * z, way.z * way.z)
}

proof fn gap_is_no_longer(x: F64, low: F64, inner: F64, high: F64) {
  require low <= inner <= high, x.is_finite()

  claim 0.0 <= gap(x, low, high) * gap(x, low, high) <= (x - inner) * (x - inner)

  prove if x <= low { x - inner <= x - low <= 0.0 }
  prove if x >= high { 0.0 <= x - high <= x - inner }

  squares_keep_order(gap(x, low, high), x - inner)
}

proof fn squares_keep_order(short: F64, long: F64) {
  require 0.0 <= short <= long or long <= short <= 0.0

  claim 0.0 <= short * short <= long * long

  prove if short > 0.0 { short * short <= short * long <= long * long }
  prove if short < 0.0 { short * short <= short * long <= long * long }
}

proof fn sums_keep_order(a: F64, more_a: F64, b: F64, more_b: F64) {
  require 0.0 <= a <= more_a, 0.0 <= b <= more_b

  claim 0.0 <= a + b <= more_a + more_b

  prove a + b <= more_a + b
}
