import random { Rng }
import ./geometry { distance, point }

fn line(x1: F64, y1: F64, x2: F64, y2: F64) -> Segment {
  Segment { from: point(x1, y1), to: point(x2, y2) }
}

test "in a flat drawing, each shape blocks what crosses it, touches it or lies in it" {
  obstacle: Obstacle = each(
    Obstacle.ball(point(0.0, 0.0), 1.0),
    Obstacle.rod(point(0.0, -5.0), point(0.0, 0.5), 0.5),
    Obstacle.rod(point(0.0, -5.0), point(0.0, 1.0), 0.0),
    Obstacle.box(point(1.0, 1.0), point(-1.0, -1.0)),
    Obstacle.triangle(point(-1.0, -1.0), point(1.0, -1.0), point(0.0, 1.0)),
    Obstacle.triangle(point(0.0, -1.0), point(0.0, 0.0), point(0.0, 1.0)),
  )

  expect not obstacle.is_apart_from(line(-9.0, 0.0, 9.0, 0.0))
  expect not obstacle.is_apart_from(line(-9.0, 1.0, 9.0, 1.0))
  expect not obstacle.is_apart_from(line(0.0, 9.0, 0.0, 1.0))
  expect not obstacle.is_apart_from(line(0.0, 0.0, 0.0, 0.0))
  expect obstacle.is_apart_from(line(-9.0, 1.000001, 9.0, 1.000001))
  expect obstacle.is_apart_from(line(0.0, 9.0, 0.0, 1.000001))
  expect obstacle.is_apart_from(line(2.0, 0.0, 2.0, 0.0))
}

test "a vast floor doesn't block what's just above it" {
  floor: Obstacle = each(
    Obstacle.rod(point(-1e30, 0.0), point(3e30, 0.0), 0.0),
    Obstacle.box(point(-1e50, -1e50, -1e50), point(1e50, 0.0, 1e50)),
    Obstacle.triangle(point(-1e30, 0.0, -1e30), point(3e30, 0.0, -1e30), point(0.0, 0.0, 1e30)),
  )

  expect floor.is_apart_from(line(0.3, 0.001, 0.7, 1.0))
  expect not floor.is_apart_from(line(0.3, -0.001, 0.7, 1.0))
}

// Whole coordinates from -limit to limit.
fn whole_point(edit rng: Rng, limit: Int) -> Point {
  point(
    F64(rng.between(-limit, limit)),
    F64(rng.between(-limit, limit)),
    F64(rng.between(-limit, limit)),
  )
}

// The coordinates are whole numbers that an F64 holds exactly, so the segment and the shape truly
// share a point. They're large enough that every product of two is rounded.
test "rounding never lets through a segment that only just touches" (seed: u32) {
  var rng = random.new(seed)
  for _ in 0..50 {
    scale = F64(1.0).ldexp(rng.between(-200, 100))
    touch = whole_point(edit rng, 1 << 45) * scale
    [u, v, w] = [0, 1, 2].map(_ => whole_point(edit rng, 1 << 40) * scale) else panic("three")
    ahead = F64(rng.below(8))
    behind = F64(rng.below(8))
    segment = Segment { from: touch - u * behind, to: touch + u * ahead }
    expect Obstacle.rod(touch - v * 3.0, touch + v * 5.0, 0.0).touches(segment)
    expect Obstacle.triangle(touch - v * 3.0, touch + v * 5.0, touch + w).touches(segment)
    expect Obstacle.triangle(touch + v, touch, touch + w).touches(segment)
    expect Obstacle.box(touch, touch + v).touches(segment)

    // (2, 3, 6) has a length of 7, and both (3, -2, 0) and (0, 2, -1) are square to it.
    k = F64(rng.between(1, 1 << 40)) * scale
    center = touch + point(2.0, 3.0, 6.0) * k
    along = point(3.0, -2.0, 0.0) * u.x + point(0.0, 2.0, -1.0) * u.y
    tangent = Segment { from: touch - along * behind, to: touch + along * ahead }
    across = point(3.0, -2.0, 0.0) * v.x
    expect Obstacle.ball(center, 7.0 * k).touches(tangent)
    expect Obstacle.rod(center - across, center + across * 2.0, 7.0 * k).touches(tangent)
  }
}

// The least value from 0 to 1 of a convex function, by ternary search.
fn least(f: fn(F64) -> F64) -> F64 {
  var low = 0.0, high = 1.0
  for _ in 0..40 {
    third = (high - low) / 3.0
    if f(low + third) < f(high - third) { high -= third } else { low += third }
  }

  f(low)
}

fn distance_to_line(p: Point, a: Point, b: Point) -> F64 {
  if a == b { return distance(p, a) }
  distance(p, a.mix(b, ((p - a).dot(b - a) / (b - a).length_squared()).clamp(0.0, 1.0)))
}

// A slow measure of the space between a point and a shape, which is 0 or less inside it.
fn room(obstacle: Obstacle, p: Point) -> F64 {
  match obstacle {
    :ball(center, radius) => distance(p, center) - radius
    :rod(a, b, radius) => distance_to_line(p, a, b) - radius
    :box(a, b) => distance(p, p.max(a.min(b)).min(a.max(b)))
    :triangle(a, b, c) => least(t => distance_to_line(p, a.mix(c, t), b.mix(c, t)))
  }
}

// One of each kind of shape.
fn shapes(a: Point, b: Point, c: Point, radius: F64) -> List<Obstacle> {
  [:ball(a, radius), :rod(a, b, radius), :box(a, b), :triangle(a, b, c)]
}

// On so small a grid, things are often parallel, in one plane or of no size, and two that don't
// touch are well over 1e-4 apart.
test "a segment is blocked just when a search finds no room" (seed: u32, is_flat: Bool) {
  var rng = random.new(seed)
  depth = point(1.0, 1.0, if is_flat { 0.0 } else { 1.0 })
  for _ in 0..4 {
    p = List.filled_by(5, _ => whole_point(edit rng, 2) * depth)
    segment = Segment { from: p[0], to: p[1] }
    radius = F64(rng.below(3))
    for obstacle in shapes(p[2], p[3], p[4], radius) {
      is_touching = least(t => room(obstacle, p[0].mix(p[1], t))) < 1e-5
      expect if is_touching { obstacle.touches(segment) } else { obstacle.is_apart_from(segment) }
    }
  }
}

// A way to turn and move a scene. Its rounding leaves things nearly parallel, or nearly in one
// plane, where they were exactly so.
data Frame { origin: Point, x: Point, y: Point }

fn random_frame(edit rng: Rng) -> Frame {
  x = whole_point(edit rng, 1 << 40).normalize() else panic("a random vector isn't 0")
  y = x.cross(whole_point(edit rng, 1 << 40)).normalize() else panic("nor parallel to another")
  Frame { origin: whole_point(edit rng, 1 << rng.below(24)), x, y }
}

fn Frame.place(self, p: Point) -> Point { @origin + (@x * p.x + @y * p.y + @x.cross(@y) * p.z) }

test "a segment with plenty of room is clear, however the scene is turned and moved" (
  seed: u32,
  is_flat: Bool,
) {
  var rng = random.new(seed)
  depth = point(1.0, 1.0, if is_flat { 0.0 } else { 1.0 })
  for _ in 0..10 {
    frame = random_frame(edit rng)
    p = List.filled_by(5, _ => frame.place(whole_point(edit rng, 2) * depth))
    for obstacle in shapes(p[2], p[3], p[4], F64(rng.below(3))) {
      if not obstacle.is_apart_from(Segment { from: p[0], to: p[1] }) {
        expect least(t => room(obstacle, p[0].mix(p[1], t))) < 1e-4
      }
    }
  }
}

// The shape's corners are in a thin strip on one plane, and the segment is in the same strip on a
// plane above, so the room between them is known however they're drawn.
test "a segment is clear if its room is 1e-13 of its coordinates" (seed: u32) {
  var rng = random.new(seed)
  for _ in 0..50 {
    frame = random_frame(edit rng)
    scale = F64(1.0).ldexp(rng.between(-160, 130))
    width = F64(1.0).ldexp(-rng.below(60))
    radius = F64(rng.below(2))
    height = radius + 1e-13 * (frame.origin.length() + 1.0)
    p = [height, height, 0.0, 0.0, 0.0].map(z => {
      frame.place(point(rng.float(), width * rng.float(), z)) * scale
    })

    // A box follows the axes, so it can't be turned with the rest.
    for obstacle in shapes(p[2], p[3], p[4], radius * scale) {
      expect obstacle is :box(_, _) or obstacle.is_apart_from(Segment { from: p[0], to: p[1] })
    }
  }
}

// A shape and a segment on a small grid often just touch. Here they're then turned, moved,
// stretched and nudged by anything from the last bit upward.
fn close_call(edit rng: Rng, is_flat: Bool) -> (List<Obstacle>, Segment) {
  depth = point(1.0, 1.0, if is_flat { 0.0 } else { 1.0 })
  var frame = random_frame(edit rng)
  if rng.chance(0.3) {
    frame = Frame { ..frame, x: point(1.0, 0.0), y: point(0.0, 1.0) }
  }

  if is_flat {
    x = (frame.x * depth).normalize() else panic("a random vector isn't along z")
    frame = Frame { ..frame, x, y: point(-x.y, x.x) }
  }

  scale = F64(1.0).ldexp(rng.between(-160, 100))
  var p = List.filled_by(5, _ => whole_point(edit rng, 2) * depth)
  for (moved, fixed) in [(0, 1), (1, 0), (2, 3)] {
    if rng.chance(0.2) { p[moved] = p[fixed].mix(p[moved], F64(1 << rng.below(12))) }
  }

  nudge = F64(1.0).ldexp(-rng.between(10, 60))
  q = p.map(corner => frame.place(corner + whole_point(edit rng, 1) * depth * nudge) * scale)
  (shapes(q[2], q[3], q[4], F64(rng.below(3)) * scale), Segment { from: q[0], to: q[1] })
}

fn is_blocked(obstacle: Obstacle, segment: Segment) -> Bool {
  obstacle.bounds().may_touch(segment) and not obstacle.is_apart_from(segment)
}

test "the shortcuts never change what the full check says" (seed: u32, is_flat: Bool) {
  var rng = random.new(seed)
  for _ in 0..100 {
    (obstacles, segment) = close_call(edit rng, is_flat)
    for obstacle in obstacles {
      expect obstacle.touches(segment) == is_blocked(obstacle, segment)
    }
  }
}

test "a box is only hidden if the full check blocks each of its corners" (
  seed: u32,
  is_flat: Bool,
) {
  var rng = random.new(seed), hidden = 0
  for _ in 0..300 {
    (obstacles, segment) = close_call(edit rng, is_flat)
    size = distance(segment.from, segment.to) * F64(1.0).ldexp(-rng.below(50))
    other =
      segment.from + whole_point(edit rng, 1) * point(size, size, if is_flat { 0.0 } else { size })
    for obstacle in obstacles {
      if not obstacle.surely_touches(Beam(Bounds.between(segment.from, other), segment.to)) {
        continue
      }

      hidden += 1
      for corner in 0..8 {
        from = point(
          [segment.from.x, other.x][corner % 2],
          [segment.from.y, other.y][corner / 2 % 2],
          [segment.from.z, other.z][corner / 4],
        )
        expect is_blocked(obstacle, Segment { from, to: segment.to })
      }
    }
  }

  expect hidden > 0
}

test "a vast wall hides a box that's just behind it" {
  wall: Obstacle = each(
    Obstacle.rod(point(-1e30, 0.0), point(3e30, 0.0), 0.0),
    Obstacle.box(point(-1e50, -1e50, -1e50), point(1e50, 0.0, 1e50)),
    Obstacle.triangle(point(-1e30, 0.0, -1e30), point(3e30, 0.0, -1e30), point(0.0, 0.0, 1e30)),
  )

  (far_corner, eye) = (point(-9.0, -9.0), point(0.7, 1.0))
  expect wall.surely_touches(Beam(Bounds.between(far_corner, point(9.0, -0.001)), eye))
  expect not wall.surely_touches(Beam(Bounds.between(far_corner, point(9.0, 0.001)), eye))
}
