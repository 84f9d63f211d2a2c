// A closed mesh or outline has to keep branches on their own side, even where a line passes exactly
// through a seam between its pieces. Each shape here is convex, so a segment is inside it if both
// of its ends are.

import branches { BadInput, Growth, Obstacle, Point, Settings, Thickness, outline, point }
import math { pi, tau }
import random
import ./worlds { distance, distance_between_segments }

const origin = point(0.0, 0.0)
const far_away = point(1e6, -1e6)
const settings = Settings { step: 1.0, reach: 1.0 }
const thickness = Thickness { tip_radius: 1.0 }

// A cube has whole coordinates, so lines hit its seams exactly. The others' seams are rounded, and
// the sphere has triangles of no area at its poles.
type Shape = cube | sphere | circle

// Every piece is from 7.9 to 14 away from the center.
fn Shape.pieces(self, center: Point) -> List<Obstacle> {
  match self {
    :cube => [-8.0, 8.0].flat_map(side => {
      sheet(8, (u, v) => center + point(side, 16.0 * u - 8.0, 16.0 * v - 8.0))
        + sheet(8, (u, v) => center + point(16.0 * u - 8.0, side, 16.0 * v - 8.0))
        + sheet(8, (u, v) => center + point(16.0 * u - 8.0, 16.0 * v - 8.0, side))
    })
    :sphere => sheet(24, (u, v) => center + on_sphere(u, v) * 8.0)
    :circle => outline(List.filled_by(1000, at => center + on_circle(F64(at) / 1000.0) * 8.0))
  }
}

// Covers a surface with triangles. `place` takes two numbers from 0 to 1.
fn sheet(cuts: Size, place: fn(F64, F64) -> Point) -> List<Obstacle> {
  marks = List.filled_by(cuts + 1, at => F64(at) / F64(cuts))
  var faces = List<Obstacle>()
  for row in 0..cuts {
    for column in 0..cuts {
      a = place(marks[row], marks[column])
      c = place(marks[row + 1], marks[column + 1])
      faces.push(:triangle(a, place(marks[row + 1], marks[column]), c))
      faces.push(:triangle(a, place(marks[row], marks[column + 1]), c))
    }
  }

  faces
}

fn on_circle(turns: F64) -> Point {
  point((tau * (turns % 1.0)).cos(), (tau * (turns % 1.0)).sin())
}

fn on_sphere(down: F64, around: F64) -> Point {
  on_circle(around) * (pi * (down % 1.0)).sin() + point(0.0, 0.0, (pi * down).cos())
}

// The corners of the pieces, and the middles of their edges.
fn seams(pieces: [Obstacle]) -> List<Point> {
  var spots = List<Point>()
  for piece in pieces {
    if piece is :triangle(a, b, c) {
      spots.extend([a, b, c, a.mix(b, 0.5), b.mix(c, 0.5), c.mix(a, 0.5)])
    }

    if piece is :rod(a, b, _) { spots.extend([a, a.mix(b, 0.5)]) }
  }

  spots
}

// Points in random directions from the center, all at one distance.
fn Shape.scatter(self, center: Point, away: F64) -> List<Point> {
  var rng = random.new(1)
  List.filled_by(40, _ => {
    way = if self == :circle { on_circle(rng.float()) } else { on_sphere(rng.float(), rng.float()) }
    center + way * away
  })
}

test "no point sees a root through a seam" {
  center = each(origin, far_away)
  pieces = each(Shape.all).pieces(center)
  root = center + each(origin, point(0.1, -2.7))
  var growth = Growth([root], settings, pieces)
  growth.add_points(seams(pieces).map(seam => seam + (seam - root)))
  expect growth.unreached().count(listed => listed.reason == :unseen) == growth.point_count()
  expect not growth.grow_round()
}

test "a point on a seam is in an obstacle" {
  center = each(origin, far_away)
  pieces = each(Shape.all).pieces(center)
  var growth = Growth([center], settings, pieces)
  growth.add_points(seams(pieces))
  expect growth.unreached().count(listed => listed.reason == :in_obstacle) == growth.point_count()
}

test "branches inside a closed shape stay in, and reach just the points that are inside" {
  shape = each(Shape.all)
  center = each(origin, far_away)
  outside = shape.scatter(center, 15.0)
  var growth = Growth([center], settings, shape.pieces(center))
  growth.add_points(shape.scatter(center, 7.5) + outside)
  growth.grow()
  expect growth.unreached().map(listed => listed.position) == outside
  expect growth.nodes(thickness).all(node => distance(center, node.position) < 7.9)
}

test "branches outside a closed shape grow around it, and stay out" {
  shape = each(Shape.all)
  center = each(origin, far_away)
  inside = shape.scatter(center, 7.5)
  var growth = Growth([center + point(20.0, 0.0)], settings, shape.pieces(center))
  growth.add_points(inside + shape.scatter(center, 15.0))
  growth.grow()
  expect growth.unreached().map(listed => listed.position) == inside
  expect growth.nodes(thickness).all(node => distance(center, node.position) > 7.9)
}

const square = [point(-5.0, -5.0), point(5.0, -5.0), point(5.0, 5.0), point(-5.0, 5.0)]

test "an outline's walls are as thick as its radius, on every side" {
  near_wall = each(point(4.0, 0.0), point(-4.0, 0.0), point(0.0, 4.0), point(0.0, -4.0))
  expect Growth([near_wall], settings, outline(square, 1.0)) fails BadInput.root_in_obstacle(0)
  expect Growth([near_wall], settings, outline(square, 0.99)) succeeds
}

test "branches keep an outline's radius away from it" (seed: u32) {
  var rng = random.new(seed)
  radius = 2.0 * rng.float()
  var growth = Growth([origin, point(9.0, 0.0)], settings, outline(square, radius))
  growth.add_points(List.filled_by(80, _ => point(rng.float() - 0.5, rng.float() - 0.5) * 20.0))
  growth.grow()
  nodes = growth.nodes(thickness)
  expect nodes.size > 2
  for node in nodes {
    from = nodes[node.parent else continue].position
    for at, corner in square {
      expect distance_between_segments(corner, square[(at + 1) % 4], from, node.position) > radius
    }
  }
}
