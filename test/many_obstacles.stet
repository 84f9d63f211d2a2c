// Grows toward 100,000 points among 10,000 discs, and checks that every disc is avoided, by the
// growth and by a finished drawing.

import branches { Drawing, Finish, Growth, Obstacle, Point, Settings, Thickness, point }
import random
import ./helpers/checks { check }
import ./helpers/space { distance_to_segment }

// The discs' centers are on a square grid, with this many in each row.
const row = 100
const spacing = 6.0
const radius = 1.5

// The least distance from a segment to the nine centers around its start. A segment that's no
// longer than their spacing can't touch any other disc.
fn clearance(from: Point, to: Point) -> F64 {
  nearest = from.map(x => (x / spacing).round() * spacing)
  var least = F64.infinity()
  for at in 0..9 {
    center = nearest + point(F64(at % 3 - 1), F64(at / 3 - 1)) * spacing
    least = min(least, distance_to_segment(center, from, to))
  }

  least
}

fn check_drawing(drawing: Drawing, points: [Point]) {
  nodes = drawing.nodes
  for node in nodes {
    from = nodes[node.parent else continue].position
    check((node.position - from).length() <= spacing, "no segment is too long to check")
    check(clearance(from, node.position) > radius, "no smoothed segment enters a disc")
  }

  check(drawing.strokes.size == nodes[0].tips, "there's a stroke for each tip")
  segments = drawing.strokes.sum(stroke => stroke.nodes.size - 1)
  check(segments == nodes.size - 1, "the strokes have as many segments as the drawing")

  var missed = List<Size>()
  for index, target in points {
    if drawing.reached_by[index] is some(node) {
      from = nodes[node].position
      check((target - from).length() <= 1.0, "a point that's reached is in reach")
      check(clearance(from, target) > radius, "the drawing reaches no point through a disc")
    } else {
      missed.push(index)
    }
  }

  check(drawing.unreached.map(listed => listed.index) == missed, "the other points are listed")
}

fn main() {
  var rng = random.new(1)
  points = List.filled_by(100_000, _ => point(rng.float(), rng.float()) * spacing * F64(row - 1))
  discs = List.filled_by(
    row * row,
    at => Obstacle.ball(point(F64(at % row), F64(at / row)) * spacing, radius),
  )

  start = Clock.monotonic()
  var growth = Growth([point(297.0, 297.0)], Settings { step: 1.0, reach: 1.0, sight: 10.0 }, discs)
  growth.add_points(points)
  growth.grow()
  grown = Clock.monotonic()
  finish = Finish { cut_dead_ends: true, shortest_twig: 1.5, smoothing_passes: 4 }
  drawing = growth.drawing(Thickness { tip_radius: 0.1 }, finish)
  check(Clock.monotonic() - grown <= grown - start, "finishing takes no longer than growing")
  check_drawing(drawing, points)

  nodes = growth.nodes(Thickness { tip_radius: 0.1 })
  for node in nodes {
    from = nodes[node.parent else continue].position
    check(clearance(from, node.position) > radius, "no segment enters a disc")
  }

  for index, target in points {
    from = nodes[growth.reached_by(index) else continue].position
    check(clearance(from, target) > radius, "no point is reached through a disc")
  }

  listed = growth.unreached().map(missed => missed.position)
  check(
    listed == points.filter(p => clearance(p, p) <= radius),
    "just the points in discs are listed",
  )
}
