// Wider ranges give wider results, in spite of rounding. The limits only keep out infinities, which
// could make a NaN.

part of ranges

// Like `max_offset`, each of these is a power of ten that's safely over what it stands for.
const max_product = 1e107  // One offset times another.
const max_cross = 1e110    // The difference of two products, as in a cross product.
const max_triple = 1e164   // That times a third offset.
const max_result = 1e200   // The sum of a few of those, which is the most that a test works out.

proof fn products_keep_order(less: F64, more: F64, factor: F64) {
  require less <= more, less.is_finite(), more.is_finite(), factor.is_finite()

  claim if factor >= 0.0 { less * factor <= more * factor }
  claim if factor <= 0.0 { more * factor <= less * factor }
}

proof fn product_fits(a: F64, b: F64, most_a: F64, most_b: F64) {
  require -most_a <= a <= most_a, -most_b <= b <= most_b, most_a.is_finite(), most_b.is_finite()

  claim -(most_a * most_b) <= a * b <= most_a * most_b

  products_keep_order(a, most_a, b)
  products_keep_order(-most_a, a, b)
  products_keep_order(b, most_b, most_a)
  products_keep_order(-most_b, b, most_a)
}

pub proof fn sum_covers(a: Range, inner_a: Range, b: Range, inner_b: Range) {
  require a.covers(inner_a), b.covers(inner_b)
  require a.fits(max_result), inner_a.fits(max_result), b.fits(max_result), inner_b.fits(max_result)

  claim a.plus(b).covers(inner_a.plus(inner_b))
  claim a.minus(b).covers(inner_a.minus(inner_b))

  prove a.low + b.low <= inner_a.low + b.low <= inner_a.low + inner_b.low
  prove inner_a.high + inner_b.high <= a.high + inner_b.high <= a.high + b.high
  prove a.low - b.high <= inner_a.low - b.high <= inner_a.low - inner_b.high
  prove inner_a.high - inner_b.low <= a.high - inner_b.low <= a.high - b.low
}

proof fn sum_fits(a: Range, b: Range, most: F64, total: F64) {
  require a.fits(most), b.fits(most), most.is_finite()
  require -total <= -most + -most,
    most + most <= total,
    -total <= -most - most,
    most - -most <= total

  claim a.plus(b).fits(total) and a.minus(b).fits(total)

  sum_is_within(a.low, b.low, -most, most)
  sum_is_within(a.high, b.high, -most, most)
  sum_is_within(a.low, b.high, -most, most)
  sum_is_within(a.high, b.low, -most, most)
}

proof fn sum_is_within(a: F64, b: F64, low: F64, high: F64) {
  require low <= a <= high, low <= b <= high, low.is_finite(), high.is_finite()

  claim low + low <= a + b <= high + high and low - high <= a - b <= high - low

  prove low + low <= a + low <= a + b <= a + high <= high + high
  prove low - high <= a - high <= a - b <= a - low <= high - low
}

proof fn difference_holds(a: Range, inner_a: Range, b: Range, inner_b: Range) {
  require a.holds(inner_a), b.holds(inner_b), a.fits(max_result), b.fits(max_result)

  claim a.minus(b).holds(inner_a.minus(inner_b))

  sum_covers(a, inner_a, b, inner_b)
  prove inner_a.low - inner_b.high <= inner_a.high - inner_b.high <= inner_a.high - inner_b.low
}

proof fn scaled_holds(outer: Range, inner: Range, factor: F64) {
  require outer.holds(inner), outer.fits(max_result), factor.is_finite()

  claim outer.scaled(factor).holds(inner.scaled(factor))

  products_keep_order(outer.low, inner.low, factor)
  products_keep_order(inner.low, inner.high, factor)
  products_keep_order(inner.high, outer.high, factor)
}

proof fn scaled_fits(range: Range, factor: F64, most: F64, most_factor: F64) {
  require range.fits(most),
    -most_factor <= factor <= most_factor,
    most.is_finite(),
    most_factor.is_finite()

  claim range.scaled(factor).fits(most * most_factor)

  product_fits(range.low, factor, most, most_factor)
  product_fits(range.high, factor, most, most_factor)
}

// Multiplying by a factor that's in a range gives something between what its two ends give.
proof fn product_is_between(a: F64, factors: Range, factor: F64) {
  require a.is_finite(), factors.fits(max_result), factors.low <= factor <= factors.high

  claim if a >= 0.0 { a * factors.low <= a * factor <= a * factors.high }
  claim if a <= 0.0 { a * factors.high <= a * factor <= a * factors.low }

  products_keep_order(factors.low, factor, a)
  products_keep_order(factor, factors.high, a)
}

proof fn times_holds_scaled(range: Range, factors: Range, factor: F64) {
  require range.fits(max_result), factors.fits(max_result), factors.low <= factor <= factors.high

  claim range.times(factors).holds(range.scaled(factor))

  product_is_between(range.low, factors, factor)
  product_is_between(range.high, factors, factor)
}

proof fn times_holds(a: Range, inner_a: Range, b: Range, inner_b: Range) {
  require a.holds(inner_a), b.holds(inner_b), a.fits(max_offset), b.fits(max_offset)

  claim a.times(b).holds(inner_a.times(inner_b)) and a.times(b).fits(max_product)

  scaled_holds(a, inner_a, inner_b.low)
  scaled_holds(a, inner_a, inner_b.high)
  times_holds_scaled(a, b, inner_b.low)
  times_holds_scaled(a, b, inner_b.high)
  scaled_fits(a, b.low, max_offset, max_offset)
  scaled_fits(a, b.high, max_offset, max_offset)
}

proof fn scaled_covers_times_each(range: Range, factors: Range, factor: F64) {
  require range.holds(range),
    range.fits(max_result),
    factors.fits(max_result),
    factors.low <= factor <= factors.high

  claim range.scaled(factor).covers(range.times_each(factors))

  product_is_between(range.low, factors, factor)
  product_is_between(range.high, factors, factor)
  products_keep_order(range.low, range.high, factor)
  products_keep_order(range.low, range.high, factors.low)
  products_keep_order(range.low, range.high, factors.high)
  products_keep_order(min(range.low, 0.0), max(range.low, 0.0), factor)
  products_keep_order(min(range.high, 0.0), max(range.high, 0.0), factor)
}

proof fn times_each_covers(outer: Range, inner: Range, factors: Range, one: Range) {
  require outer.holds(inner),
    outer.fits(max_cross),
    factors.holds(one),
    one.low == one.high,
    factors.fits(max_offset)

  claim outer.times_each(one).covers(inner.times_each(factors))
  claim outer.times_each(one).fits(max_triple) and inner.times_each(factors).fits(max_triple)

  scaled_holds(outer, inner, one.low)
  scaled_covers_times_each(inner, factors, one.low)
  scaled_fits(outer, one.low, max_cross, max_offset)
  scaled_fits(inner, factors.low, max_cross, max_offset)
  scaled_fits(inner, factors.high, max_cross, max_offset)
}

pub proof fn minus_holds(a: Ranges, inner_a: Ranges, b: Ranges, inner_b: Ranges) {
  require a.holds(inner_a), b.holds(inner_b), a.fits(max_offset), b.fits(max_offset)

  claim a.minus(b).holds(inner_a.minus(inner_b)) and a.minus(b).fits(max_cross)

  difference_holds(a.x, inner_a.x, b.x, inner_b.x)
  difference_holds(a.y, inner_a.y, b.y, inner_b.y)
  difference_holds(a.z, inner_a.z, b.z, inner_b.z)
}

proof fn turn_holds(a: Ranges, inner_a: Ranges, b: Ranges, inner_b: Ranges) {
  require a.holds(inner_a), b.holds(inner_b), a.fits(max_offset), b.fits(max_offset)

  claim a.turn(b).holds(inner_a.turn(inner_b)) and a.turn(b).fits(max_cross)

  times_holds(a.x, inner_a.x, b.y, inner_b.y)
  times_holds(a.y, inner_a.y, b.x, inner_b.x)
  sum_fits(a.x.times(b.y), a.y.times(b.x), max_product, max_cross)
  difference_holds(
    a.x.times(b.y),
    inner_a.x.times(inner_b.y),
    a.y.times(b.x),
    inner_a.y.times(inner_b.x),
  )
}

pub proof fn cross_holds(a: Ranges, inner_a: Ranges, b: Ranges, inner_b: Ranges) {
  require a.holds(inner_a), b.holds(inner_b), a.fits(max_offset), b.fits(max_offset)

  claim a.cross(b).holds(inner_a.cross(inner_b)) and a.cross(b).fits(max_cross)

  turn_holds(a, inner_a, b, inner_b)
  turn_holds(a.rotated(), inner_a.rotated(), b.rotated(), inner_b.rotated())
  turn_holds(
    a.rotated().rotated(),
    inner_a.rotated().rotated(),
    b.rotated().rotated(),
    inner_b.rotated().rotated(),
  )
}

proof fn turn_each_covers(outer: Ranges, inner: Ranges, ways: Ranges, one: Ranges) {
  require outer.holds(inner),
    outer.fits(max_cross),
    ways.holds(one),
    one.is_single(),
    ways.fits(max_offset)

  claim outer.turn_each(one).covers(inner.turn_each(ways))
  claim outer.turn_each(one).fits(max_result) and inner.turn_each(ways).fits(max_result)

  times_each_covers(outer.x, inner.x, ways.y, one.y)
  times_each_covers(outer.y, inner.y, ways.x, one.x)
  sum_fits(outer.x.times_each(one.y), outer.y.times_each(one.x), max_triple, max_result)
  sum_fits(inner.x.times_each(ways.y), inner.y.times_each(ways.x), max_triple, max_result)
  sum_covers(
    outer.x.times_each(one.y),
    inner.x.times_each(ways.y),
    outer.y.times_each(one.x),
    inner.y.times_each(ways.x),
  )
}

pub proof fn cross_each_covers(outer: Ranges, inner: Ranges, ways: Ranges, one: Ranges) {
  require outer.holds(inner),
    outer.fits(max_cross),
    ways.holds(one),
    one.is_single(),
    ways.fits(max_offset)

  claim outer.cross_each(one).covers(inner.cross_each(ways))
  claim outer.cross_each(one).fits(max_result) and inner.cross_each(ways).fits(max_result)

  turn_each_covers(outer, inner, ways, one)
  turn_each_covers(outer.rotated(), inner.rotated(), ways.rotated(), one.rotated())
  turn_each_covers(
    outer.rotated().rotated(),
    inner.rotated().rotated(),
    ways.rotated().rotated(),
    one.rotated().rotated(),
  )
}

pub proof fn dot_each_covers(outer: Ranges, inner: Ranges, ways: Ranges, one: Ranges) {
  require outer.holds(inner),
    outer.fits(max_cross),
    ways.holds(one),
    one.is_single(),
    ways.fits(max_offset)

  claim outer.dot_each(one).covers(inner.dot_each(ways))

  times_each_covers(outer.x, inner.x, ways.x, one.x)
  times_each_covers(outer.y, inner.y, ways.y, one.y)
  times_each_covers(outer.z, inner.z, ways.z, one.z)
  (x, y, z) = (outer.x.times_each(one.x), outer.y.times_each(one.y), outer.z.times_each(one.z))
  (p, q, r) = (inner.x.times_each(ways.x), inner.y.times_each(ways.y), inner.z.times_each(ways.z))
  sum_fits(x, y, max_triple, max_result)
  sum_fits(p, q, max_triple, max_result)
  sum_covers(x, p, y, q)
  sum_covers(x.plus(y), p.plus(q), z, r)
}

pub proof fn toward_holds(outer: Bounds, inner: Bounds, more: F64, less: F64, origin: Point) {
  require outer.holds(inner),
    outer.fits(max_extent),
    0.0 <= less <= more <= max_room,
    is_in_range(origin)

  claim Ranges.toward(outer, more, origin).holds(Ranges.toward(inner, less, origin))
  claim Ranges.toward(outer, more, origin).fits(max_offset)

  sides_hold(outer.low.x, inner.low.x, inner.high.x, outer.high.x, more, less, origin.x)
  sides_hold(outer.low.y, inner.low.y, inner.high.y, outer.high.y, more, less, origin.y)
  sides_hold(outer.low.z, inner.low.z, inner.high.z, outer.high.z, more, less, origin.z)
}

// The sides a and d are around b and c.
proof fn sides_hold(a: F64, b: F64, c: F64, d: F64, more: F64, less: F64, origin: F64) {
  require -max_extent <= a <= b <= c <= d <= max_extent,
    0.0 <= less <= more <= max_room,
    origin.abs() <= max_length

  claim -max_offset
    <= a - origin - more
    <= b - origin - less
    <= c - origin + less
    <= d - origin + more
    <= max_offset
}

// A direction may be anything, so this allows for a sum that's a NaN or has overflowed.
spec fn is_least(least: F64, other: F64) -> Bool { not least > -F64.infinity() or least <= other }

proof fn least_times_grows(outer: Range, inner: Range, factor: F64) {
  require outer.holds(inner), outer.fits(max_offset)

  claim is_least(outer.least_times(factor), inner.least_times(factor))

  if factor.is_finite() {
    products_keep_order(outer.low, inner.low, factor)
    products_keep_order(inner.high, outer.high, factor)
  }
}

proof fn sum_is_least(a: F64, other_a: F64, b: F64, other_b: F64) {
  require is_least(a, other_a), is_least(b, other_b)

  claim is_least(a + b, other_a + other_b)

  if a + b > -F64.infinity() { prove a + b <= other_a + b <= other_a + other_b }
}

pub proof fn least_along_grows(outer: Ranges, inner: Ranges, direction: Point) {
  require outer.holds(inner), outer.fits(max_offset)

  claim if outer.least_along(direction) > -F64.infinity() {
    outer.least_along(direction) <= inner.least_along(direction)
  }

  least_times_grows(outer.x, inner.x, direction.x)
  least_times_grows(outer.y, inner.y, direction.y)
  least_times_grows(outer.z, inner.z, direction.z)
  (x, y, z) = (
    outer.x.least_times(direction.x),
    outer.y.least_times(direction.y),
    outer.z.least_times(direction.z),
  )
  (p, q, r) = (
    inner.x.least_times(direction.x),
    inner.y.least_times(direction.y),
    inner.z.least_times(direction.z),
  )

  // Each sum is rounded, so the third product is added by itself.
  sum_is_least(x, p, y, q)
  sum_is_least(x + y, p + q, z, r)
}
