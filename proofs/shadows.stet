// What hides a whole beam hides each of its segments, in spite of rounding.

part of shadows

pub proof fn ball_hides_each(center: Point, radius: F64, ways: Ranges, one: Ranges) {
  require ways.holds(one), ways.fits(max_offset), Ranges.between(center, center).fits(max_offset)

  claim if ball_hides(center, radius, ways) { ball_hides(center, radius, one) }

  inner = radius - shadow_rounding * (radius + center.max_abs_component())
  least_along_grows(ways, one, center)
  each_is_in_cone(ways, one, center, (center.length_squared() - inner * inner) / (inner * inner))
}

proof fn each_is_in_cone(ways: Ranges, one: Ranges, axis: Point, narrowness: F64) {
  require ways.holds(one), ways.fits(max_offset), Ranges.between(axis, axis).fits(max_offset)

  claim if is_in_cone(ways, axis, narrowness) { is_in_cone(one, axis, narrowness) }

  if is_in_cone(ways, axis, narrowness) {
    least_along_grows(ways, one, axis)
    squares_keep_order(ways.least_along(axis), one.least_along(axis))
    axes = Ranges.between(axis, axis)
    cross_holds(ways, one, axes, axes)
    (wide, narrow) = (ways.cross(axes).magnitudes(), one.cross(axes).magnitudes())
    lengths_keep_order(narrow, wide)
    sums_keep_order(
      narrow.length_squared(),
      wide.length_squared(),
      shadow_underflow,
      shadow_underflow,
    )
    product_shrinks(
      narrowness.abs(),
      narrow.length_squared() + shadow_underflow,
      wide.length_squared() + shadow_underflow,
    )
  }
}

pub proof fn rod_hides_each(a: Point, b: Point, radius: F64, ways: Ranges, one: Ranges) {
  require ways.holds(one), ways.fits(max_offset), Ranges.between(a, b).fits(max_offset)

  claim if rod_hides(a, b, radius, ways) { rod_hides(a, b, radius, one) }

  wall_hides_each(a, b, ways, one)
  shaft_hides_each(a, b, radius, ways, one)

  // The round ends.
  ball_hides_each(a, radius, ways, one)
  ball_hides_each(b, radius, ways, one)
}

pub proof fn triangle_hides_each(a: Point, b: Point, c: Point, ways: Ranges, one: Ranges) {
  require ways.holds(one), ways.fits(max_offset)

  claim if triangle_hides(a, b, c, ways) { triangle_hides(a, b, c, one) }

  polygon_hides_each(a, b, c, none, a.abs() + b.abs() + c.abs(), ways, one)
  wall_hides_each(widest_edge(a, b, c).0, widest_edge(a, b, c).1, ways, one)
}

pub proof fn box_hides_each(box: Bounds, beam: Beam, one: Beam) {
  require beam.includes(one), box.fits(max_length)

  claim if box_hides(box, beam) { box_hides(box, one) }

  corners = Ranges.toward(box, 0.0, beam.to)
  toward_holds(box, box, 0.0, 0.0, beam.to)
  cross_each_covers(corners, corners, beam.ways, one.ways)
}

proof fn shaft_hides_each(a: Point, b: Point, radius: F64, ways: Ranges, one: Ranges) {
  require ways.holds(one), ways.fits(max_offset)

  claim if shaft_hides(a, b, radius, ways) { shaft_hides(a, b, radius, one) }

  if outlines(a, b, radius) is some((left, right)) {
    size = a.abs() + b.abs() + point(radius, radius, radius)
    polygon_hides_each(a + left, b + left, b + right, a + right, size, ways, one)
  }
}

proof fn wall_hides_each(a: Point, b: Point, ways: Ranges, one: Ranges) {
  require ways.holds(one), ways.fits(max_offset)

  claim if wall_hides(a, b, ways) { wall_hides(a, b, one) }

  size = a.abs() + b.abs()
  error = point(size.y, size.x) * shadow_rounding
  turn = a.x * b.y - a.y * b.x
  facing = if turn < 0.0 { -1.0 } else { 1.0 }
  each_is_beyond(
    ways,
    one,
    point(b.y - a.y, a.x - b.x) * facing,
    turn.abs() + error.dot(size),
    error,
  )
  each_is_beyond(ways, one, point(-a.y, a.x) * facing, 0.0, error)
  each_is_beyond(ways, one, point(b.y, -b.x) * facing, 0.0, error)
}

proof fn polygon_hides_each(
  a: Point,
  b: Point,
  c: Point,
  d: Point?,
  size: Point,
  ways: Ranges,
  one: Ranges,
) {
  require ways.holds(one), ways.fits(max_offset)

  claim if polygon_hides(a, b, c, d, size, ways) { polygon_hides(a, b, c, d, size, one) }

  error = point(size.y * size.z, size.z * size.x, size.x * size.y) * shadow_rounding
  face = (b - a).cross(c - a)
  facing = if face.dot(a) < 0.0 { -1.0 } else { 1.0 }
  each_is_beyond(ways, one, face * facing, face.dot(a).abs() + error.dot(size), error)
  each_is_beyond(ways, one, a.cross(b) * facing, 0.0, error)
  each_is_beyond(ways, one, b.cross(c) * facing, 0.0, error)
  each_is_beyond(ways, one, c.cross(d else a) * facing, 0.0, error)
  each_is_beyond(ways, one, (d else a).cross(a) * facing, 0.0, error)
}

proof fn each_is_beyond(ways: Ranges, one: Ranges, normal: Point, depth: F64, error: Point) {
  require ways.holds(one), ways.fits(max_offset)

  claim if is_beyond(ways, normal, depth, error) { is_beyond(one, normal, depth, error) }

  if is_beyond(ways, normal, depth, error) {
    (wrong, less, more) = (error.abs(), one.magnitudes(), ways.magnitudes())
    prove wrong.dot(more) < F64.infinity()
    product_shrinks(wrong.x, less.x, more.x)
    product_shrinks(wrong.y, less.y, more.y)
    product_shrinks(wrong.z, less.z, more.z)
    (a, b) = (wrong * less, wrong * more)
    prove b.x < F64.infinity() and b.y < F64.infinity() and b.z < F64.infinity()

    // So the margin is no larger for the one way, a sum at a time.
    sums_keep_order(a.x, b.x, a.y, b.y)
    sums_keep_order(a.x + a.y, b.x + b.y, a.z, b.z)
    sums_keep_order(wrong.dot(less), wrong.dot(more), shadow_underflow, shadow_underflow)
    sums_keep_order(
      depth.abs(),
      depth.abs(),
      wrong.dot(less) + shadow_underflow,
      wrong.dot(more) + shadow_underflow,
    )
    least_along_grows(ways, one, normal)
  }
}

proof fn product_shrinks(factor: F64, less: F64, more: F64) {
  require not factor < 0.0, 0.0 <= less <= more

  claim if factor * more < F64.infinity() { 0.0 <= factor * less <= factor * more }
}
