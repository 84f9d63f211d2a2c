// Times several kinds of growth, finishing each, and adding obstacles to it. The arguments are how
// many points each gets, and their sight in steps.

import branches { Finish, Growth, Node, Obstacle, Point, Settings, Thickness, outline, point }
import math { pi, tau }
import random

const origin = point(0.0, 0.0)
const finish = Finish { cut_dead_ends: true, shortest_twig: 1.5, smoothing_passes: 4 }

// Points in a square or a cube around the origin, about two steps apart.
data Cloud { points: List<Point>, side: F64 }

fn cloud(count: Size, is_flat: Bool) -> Cloud {
  var rng = random.new(1)
  side = 2.0 * if is_flat { F64(count).sqrt() } else { F64(count).cbrt() }
  points = List.filled_by(count, _ => {
    point(rng.float() - 0.5, rng.float() - 0.5, if is_flat { 0.0 } else { rng.float() - 0.5 })
      * side
  })

  Cloud { points, side }
}

fn on_sphere(center: Point, radius: F64, row: Int, column: Int) -> Point {
  down = pi * F64(row) / 50.0
  around = tau * F64(column % 100) / 100.0
  center + point(down.sin() * around.cos(), down.sin() * around.sin(), down.cos()) * radius
}

// A closed mesh of 10,000 triangles. The points inside it stay hidden.
fn sphere_mesh(center: Point, radius: F64) -> List<Obstacle> {
  var faces = List<Obstacle>()
  for row in 0..50 {
    for column in 0..100 {
      a = on_sphere(center, radius, row, column)
      c = on_sphere(center, radius, row + 1, column + 1)
      faces.push(:triangle(a, on_sphere(center, radius, row + 1, column), c))
      faces.push(:triangle(a, on_sphere(center, radius, row, column + 1), c))
    }
  }

  faces
}

// The points outside it stay hidden.
fn circle(radius: F64) -> List<Point> {
  List.filled_by(100, at => {
    angle = tau * F64(at) / 100.0
    point(angle.cos(), angle.sin()) * radius
  })
}

fn stones(flat: Cloud) -> List<Obstacle> {
  centers = flat.points.first_items(200).filter(center => center.length() > flat.side / 40.0)
  centers.map(center => Obstacle.ball(center, flat.side / 80.0))
}

// Up to 1,000 small balls, each on a point that's clear of every branch.
fn pebbles(points: [Point], nodes: [Node]) -> List<Obstacle> {
  var found = List<Obstacle>()
  for center in points {
    if found.size == 1000 { break }

    // No part of a segment is over half a step from one of its ends.
    if nodes.all(node => (node.position - center).length_squared() > 0.7 * 0.7) {
      found.push(:ball(center, 0.15))
    }
  }

  found
}

// Adds the points in batches, grows after each, finishes a drawing, and then adds obstacles.
fn time(
  name: Str,
  points: [Point],
  settings: Settings,
  obstacles: [Obstacle] = [],
  batches: Size = 1,
) {
  start = Clock.monotonic()
  var growth = Growth([origin], settings, obstacles)
  for batch in points.chunks(max(1, points.size.ceil_div(batches))) {
    growth.add_points(batch)
    growth.grow()
  }

  nodes = growth.nodes(Thickness { tip_radius: 1.0 })
  counts = "{nodes.size} nodes, {growth.rounds} rounds, {growth.unreached().size} unreached"
  Console.print("{name.pad_end(18)} {(Clock.monotonic() - start).ms()} ms, {counts}")

  grown = Clock.monotonic()
  drawing = growth.drawing(Thickness { tip_radius: 1.0 }, finish)
  kept =
    "{drawing.nodes.size} nodes, {drawing.strokes.size} strokes, {drawing.unreached.size} unreached"
  Console.print("{"  finishing".pad_end(18)} {(Clock.monotonic() - grown).ms()} ms, {kept}")

  later = pebbles(points, nodes)
  chosen = Clock.monotonic()
  growth.add_obstacles(later)
  took = Clock.monotonic() - chosen
  listed = "{later.size} added, {growth.unreached().size} unreached"
  Console.print("{"  obstacles".pad_end(18)} {took.ms()} ms, {listed}")
}

fn usage() -> u8 {
  Log.line("usage: bench POINTS [SIGHT]")
  2
}

fn main() -> u8 {
  args = Env.args()
  count = Size.of(args.first()?.to_int() else -1) else return usage()
  var settings = Settings { step: 1.0, reach: 1.0 }
  if args.get(1) is some(sight) { settings.sight = sight.to_float() else return usage() }

  flat = cloud(count, true)
  solid = cloud(count, false)
  time("2D", flat.points, settings)
  time("3D", solid.points, settings)
  time("2D in batches", flat.points, settings, batches: 1000)
  time("2D among stones", flat.points, settings, stones(flat))
  time("2D in an outline", flat.points, settings, outline(circle(flat.side / 2.0)))
  time(
    "3D around a mesh",
    solid.points,
    settings,
    sphere_mesh(point(solid.side / 4.0, 0.0), solid.side / 6.0),
  )
  0
}
