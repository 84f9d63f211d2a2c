// Prints an SVG picture of a leaf, a tree or some roots.

import branches { Finish, Growth, Obstacle, Point, Settings, Thickness, outline, point }
import math { pi }
import random { Rng }
import ./picture { Picture }

// Throws darts at the box between two corners, and keeps those that land in a shape.
fn scatter(
  edit rng: Rng,
  darts: Size,
  low: Point,
  high: Point,
  is_inside: fn(Point) -> Bool,
) -> List<Point> {
  points =
    List.filled_by(darts, _ => low + (high - low) * point(rng.float(), rng.float(), rng.float()))
  points.filter(is_inside)
}

fn leaf_half_width(y: F64) -> F64 {
  along = (y - 60.0) / 700.0
  if 0.0 < along < 1.0 { 290.0 * (pi * along.pow(0.7)).sin() * (1.0 - 0.3 * along) } else { 0.0 }
}

// Veins inside an outline. The first points lay down the main veins, and later batches fill in
// between.
fn leaf(edit rng: Rng) -> Picture {
  heights = List.filled_by(71, i => 60.0 + 10.0 * F64(i))
  edge = heights.map(y => point(leaf_half_width(y), y))
    + heights.reversed().map(y => point(-leaf_half_width(y), y))
  var growth = Growth([point(0.0, 64.0)], Settings { step: 3.0, reach: 4.0 }, outline(edge))

  for darts in [700, 2000, 6000] {
    growth.add_points(
      scatter(
        edit rng,
        darts,
        point(-300.0, 60.0),
        point(300.0, 760.0),
        p => p.x.abs() < leaf_half_width(p.y) - 4.0,
      )
    )
    growth.grow()
  }

  drawing = growth.drawing(
    Thickness { tip_radius: 0.35, exponent: 2.7 },
    Finish { cut_dead_ends: true, shortest_twig: 4.0, smoothing_passes: 2 },
  )

  var picture = Picture()
  picture.polygon(edge, "#3f7d3a")
  picture.strokes(drawing, "#e2f0b6")
  picture
}

// A crown in three dimensions, seen from the side.
fn tree(edit rng: Rng) -> Picture {
  center = point(0.0, 440.0)
  radii = point(340.0, 310.0, 340.0)
  crown = scatter(edit rng, 7000, center - radii, center + radii, p => {
    ((p - center) / radii).length() < 1.0 and p.y > 190.0 + 0.35 * p.x.hypot(p.z)
  })

  var growth = Growth([point(0.0, 30.0)], Settings { step: 6.0, reach: 22.0 })
  growth.add_points(crown)
  growth.grow()

  drawing = growth.drawing(
    Thickness { tip_radius: 0.5, exponent: 2.1 },
    Finish { cut_dead_ends: true, shortest_twig: 8.0, smoothing_passes: 3 },
  )

  var picture = Picture()
  for node in drawing.nodes {
    if node.tips == 1 and rng.chance(0.6) { picture.disc(node.position, 7.0, "#c9dda0") }
  }

  picture.strokes(drawing, "#4a3626")
  picture
}

// Three plants compete for soil that's full of stones. The points that they miss are marked in red.
fn roots(edit rng: Rng) -> Picture {
  centers = scatter(edit rng, 26, point(-360.0, 60.0), point(360.0, 660.0), _ => true)
  stones = centers.map(center => (center, 15.0 + 35.0 * rng.float()))
  var growth = Growth(
    [point(-230.0, 770.0), point(10.0, 770.0), point(240.0, 770.0)],
    Settings { step: 3.0, reach: 6.0, sight: 70.0 },
    stones.map(((center, radius)) => Obstacle.ball(center, radius)),
  )

  growth.add_points(scatter(edit rng, 5000, point(-390.0, 20.0), point(390.0, 750.0), p => {
    p.y > 20.0 + p.x * p.x / 500.0
  }))

  growth.grow()
  drawing = growth.drawing(
    Thickness { tip_radius: 0.4, exponent: 2.4 },
    Finish { cut_dead_ends: true, shortest_twig: 5.0, smoothing_passes: 4 },
  )

  var picture = Picture()
  picture.polygon(
    [point(-400.0, 0.0), point(400.0, 0.0), point(400.0, 770.0), point(-400.0, 770.0)],
    "#33261c",
  )
  for (center, radius) in stones { picture.disc(center, radius, "#77726b") }
  picture.strokes(drawing, "#f0dfbd")
  for missed in drawing.unreached { picture.disc(missed.position, 1.2, "#b5402f") }
  picture
}

type Subject = leaf | tree | roots

fn draw(subject: Subject) -> Picture {
  var rng = random.new(7)
  match subject {
    :leaf => leaf(edit rng)
    :tree => tree(edit rng)
    :roots => roots(edit rng)
  }
}

fn main() -> u8 {
  if Env.args() is [name] and Subject.from_name(name) is some(subject) {
    Console.print(draw(subject).svg())
    return 0
  }

  Log.line("usage: demo leaf|tree|roots > picture.svg")
  2
}
